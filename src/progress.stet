// A child's own view of a book, with their pace and their forecast. Only their family sees it.
import server/backend { User }
import ../share/book_details { BookDetails }
import ../share/study_days { DaysAWeek, Outcome }
import ./access
import ./forecast { Estimate, Leg, Pace }
import ./medians { Figures, Grade }
import ./rows { Chapter }
import ./state { State }

// One chapter. `others` and `grade` leave this child out.
pub data Stage {
  key id: Text,
  number: Int,
  title: Text,
  outcome: Outcome?,
  others: Figures,
  grade: Grade?,
  estimate: Estimate?,
}

pub data Progress {
  child_id: Text,
  label: Text,
  book_id: Text,
  book: BookDetails,
  days_a_week: DaysAWeek,
  is_set_aside: Bool,
  stages: List<Stage>,
  pace: Pace?,
  days_left: Int?,
}

export query one(user: User, db: State, child_id: Text, book_id: Text) -> Progress {
  climb = access.climb(db, user, child_id, book_id)
  book = access.book(db, book_id)
  others = book.chapters.map(chapter => access.figures(db, chapter.id, :all_but(child_id)))
  legs = List.filled_by(book.chapters.size, index => Leg {
    outcome: access.outcome(db, user, (child_id, book_id, book.chapters[index].id)),
    others: others[index].median,
  })

  Progress {
    child_id,
    label: access.child(db, user, child_id).label,
    book_id,
    book: book.details,
    days_a_week: climb.days_a_week,
    is_set_aside: climb.is_set_aside,
    stages: stages(book.chapters, others, legs),
    pace: forecast.pace_of(legs),
    days_left: forecast.days_left(legs),
  }
}

// Has every book of each of the family's children.
export query all(user: User, db: State) -> List<Progress> {
  climbs = access.child_ids(db, user).flat_map(id => db.climbs.all().under(id).keys())
  climbs.map(((child_id, book_id)) => one(user, db, child_id, book_id))
}

fn stages(chapters: [Chapter], others: [Figures], legs: [Leg]) -> List<Stage> {
  (grades, expected) = (medians.grades(others.map(it => it.median)), forecast.estimates(legs))
  List.filled_by(chapters.size, index => Stage {
    id: chapters[index].id,
    number: index + 1,
    title: chapters[index].title,
    outcome: legs[index].outcome,
    others: others[index],
    grade: grades[index],
    estimate: expected[index],
  })
}
