// A child's own view of a book, with their pace and their forecast. Only their family sees it.
import server/backend { User }
import ../share/book_details { BookDetails }
import ../share/calendar { CalendarDate, Weekdays }
import ../share/study_days { Outcome, StudyDays }
import ./access
import ./forecast { Days, Estimate, Leg, Pace }
import ./medians { Figures, Grade }
import ./rows { Chapter, ClimbKey }
import ./state { State }

// One chapter. `others` and `grade` leave this child out. If it has an outcome, it has no
// `days_so_far`.
pub data Stage {
  key id: Text,
  number: Int,
  title: Text,
  outcome: Outcome?,
  days_so_far: StudyDays?,
  others: Figures,
  grade: Grade?,
  estimate: Estimate?,
}

// What a parent is sent about one climb: what's saved of it, and all that's worked out from that.
pub data Progress {
  child_id: Text,
  label: Text,
  book_id: Text,
  book: BookDetails,
  weekdays: Weekdays,
  target: CalendarDate?,
  is_set_aside: Bool,
  stages: List<Stage>,
  pace: Pace?,
  days_left: Days?,
}

export query one(user: User, db: State, child_id: Text, book_id: Text) -> Progress {
  claim succeeds == may_see(user, db, child_id, book_id)
  claim if succeeds { result.child_id == child_id and result.book_id == book_id }
  claim if succeeds and db.is_valid() { is_right(result, db) }

  climb = access.climb(db, user, child_id, book_id)
  book = access.book(db, book_id)
  others = book.chapters.map(chapter => access.figures(db, chapter.id, :all_but(child_id)))
  legs = List.filled_by(book.chapters.size, index => {
    chapter_id = book.chapters[index].id
    outcome = access.outcome(db, user, (child_id, book_id, chapter_id))
    Leg {
      outcome,
      others: others[index].median,
      days_so_far: if outcome is none { climb.days_so_far.get(chapter_id) } else { none },
    }
  })

  Progress {
    child_id,
    label: access.child(db, user, child_id).label,
    book_id,
    book: book.details,
    weekdays: climb.weekdays,
    target: climb.target,
    is_set_aside: climb.is_set_aside,
    stages: stages(book.chapters, others, legs),
    pace: forecast.pace_of(legs),
    days_left: forecast.days_left(legs),
  }
}

// Has every book of each of the family's children.
export query all(user: User, db: State) -> List<Progress> {
  claim if db.is_valid() { succeeds }
  claim if succeeds and db.is_valid() { result.all(it => is_right(it, db)) }
  claim if succeeds { result.all(it => may_see(user, db, it.child_id, it.book_id)) }
  claim if succeeds {
    every key: ClimbKey {
      if may_see(user, db, key.0, key.1) { result.any(it => (it.child_id, it.book_id) == key) }
    }
  }

  keys = access.child_ids(db, user).flat_map(id => db.climb_keys(id))
  prove every key: ClimbKey {
    if may_see(user, db, key.0, key.1) { keys.has(key) }
  }

  prove every key in keys {
    if db.is_valid() { may_see(user, db, key.0, key.1) }
  }

  var found = List<Progress>()
  for done, (child_id, book_id) in keys {
    invariant found.map(it => (it.child_id, it.book_id)) == keys[..done]
    invariant found.all(it => may_see(user, db, it.child_id, it.book_id))
    invariant if db.is_valid() { found.all(it => is_right(it, db)) }

    found.push(one(user, db, child_id, book_id))
  }

  found
}

fn stages(chapters: [Chapter], others: [Figures], legs: [Leg]) -> List<Stage> {
  proved require chapters.size == others.size
  proved require legs.map(it => it.others) == others.map(it => it.median)
  claim result.map(it => it.id) == chapters.map(it => it.id)
  claim result.map(it => it.others) == others and legs_of(result) == legs
  claim result.map(it => it.estimate) == forecast.estimates(legs)
  claim medians.are_grades_of(result.map(it => it.grade), legs.map(it => it.others))

  (grades, expected) = (medians.grades(others.map(it => it.median)), forecast.estimates(legs))
  List.filled_by(chapters.size, index => Stage {
    id: chapters[index].id,
    number: index + 1,
    title: chapters[index].title,
    outcome: legs[index].outcome,
    days_so_far: legs[index].days_so_far,
    others: others[index],
    grade: grades[index],
    estimate: expected[index],
  })
}

// ## What the claims mean

spec fn may_see(user: User, db: State, child_id: Text, book_id: Text) -> Bool {
  parent = db.parents.row(user.id) else return false
  db.children.row(child_id)?.owner == parent.family_id
    and db.climbs.row((child_id, book_id))?.owner == parent.family_id
    and db.books.row(book_id) is not none
}

spec fn is_right(served: Progress, db: State) -> Bool {
  has_own_climb(served, db) and has_saved_reports(served, db) and follows_from_stages(served)
}

spec fn has_own_climb(served: Progress, db: State) -> Bool {
  child = db.children.row(served.child_id) else return false
  climb = db.climbs.row((served.child_id, served.book_id)) else return false
  served.label == access.inside(child).label
    and served.weekdays == access.inside(climb).weekdays
    and served.target == access.inside(climb).target
    and served.is_set_aside == access.inside(climb).is_set_aside
    and every stage in served.stages {
      saved = access.inside(climb).days_so_far.get(stage.id)
      if stage.outcome is none { stage.days_so_far == saved } else { stage.days_so_far is none }
    }
}

// Whether it has the book's chapters in order, each with this child's report and the figures of
// everyone else's.
spec fn has_saved_reports(served: Progress, db: State) -> Bool {
  book = db.books.row(served.book_id) else return false
  served.stages.map(it => it.id) == book.chapters.map(it => it.id)
    and every stage in served.stages {
      own = access.saved_outcome(db, (served.child_id, served.book_id, stage.id))
      others = access.saved_reports(db, stage.id, :all_but(served.child_id))
      stage.outcome == own and medians.are_figures_of(stage.others, others)
    }
}

spec fn follows_from_stages(served: Progress) -> Bool {
  legs = legs_of(served.stages)
  served.pace == forecast.pace_of(legs)
    and served.days_left == forecast.days_left(legs)
    and served.stages.map(it => it.estimate) == forecast.estimates(legs)
    and medians.are_grades_of(served.stages.map(it => it.grade), legs.map(it => it.others))
}

spec fn legs_of(served: [Stage]) -> List<Leg> {
  served.map(it => Leg {
    outcome: it.outcome,
    others: it.others.median,
    days_so_far: it.days_so_far,
  })
}
