// Who may see and do what. Queries and mutations get their rows from these functions, and don't
// test the user themselves.
import calls
import server/backend { User }
import server/private_rows { Private }
import ../share/study_days { Outcome }
import ./medians { Figures, Report }
import ./rows { Book, Child, Climb, ReportKey }
import ./state { State }

// ## Books
// Every member may read every book.

pub fn book(db: State, id: Str) -> Book {
  db.books.get(id) else fail calls.not_found("That book isn't on the shelf.")
}

pub fn all_books(db: State) -> List<(Text, Book)> { db.books.all().to_list() }

pub fn chapter_index(chapters: [rows.Chapter], id: Str) -> Size {
  chapters.find_where(it => it.id == id)
    else fail calls.not_found("That chapter is no longer in the book.")
}

// ## Children
// A role makes no difference here.

// Returns none if the row is another family's.
pub fn own<T: Copy + Owned>(db: State, user: User, stored: Private<T>?) -> T? {
  claim (result is not none)
    == (stored is some(kept) and db.parents.row(user.id)?.family_id == kept.owner)

  row = try stored
  copy try row.read(private_rows.read_as(try db.family_of(user.id)))
}

pub fn family_id(db: State, user: User) -> Text {
  db.family_of(user.id) else fail calls.not_found("You aren't in a family.")
}

pub fn child_ids(db: State, user: User) -> List<Text> {
  family = db.family_of(user.id) else return []
  db.children.all_with_key(it => it.family, family).keys()
}

// Another family's child gets the same answer as one who doesn't exist.
pub fn child(db: State, user: User, id: Str) -> Child {
  own(db, user, db.children.get(id)) else fail calls.not_found("That child isn't in your family.")
}

pub fn climb(db: State, user: User, child_id: Str, book_id: Str) -> Climb {
  label = child(db, user, child_id).label
  own(db, user, db.climbs.get((child_id, book_id)))
    else fail calls.not_found("That isn't one of {label}'s books.")
}

pub fn outcome(db: State, user: User, key: ReportKey) -> Outcome? {
  own(db, user, db.reports.get(key))
}

// ## The group's figures

// This reads every family's reports of a chapter, and lets out only their median and their counts.
pub fn figures(db: State, chapter_id: Str, without_child: Str? = none) -> Figures {
  reports = db.reports.all_with_key(it => it.chapter, chapter_id).map(row => {
    stored = row.value()
    reported = stored.read(private_rows.read_as(stored.owner)) else panic("its owner can read it")
    Report { child_id: row.key().0, outcome: reported }
  })

  match without_child {
    some(child_id) => medians.figures_without(reports, child_id)
    none => medians.figures(reports)
  }
}
