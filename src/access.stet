// Who may see and do what. Queries and mutations get their rows from these functions, and don't
// test the user themselves.
import calls
import server/backend { User }
import server/private_rows { Private }
import ./rows { Book, Child }
import ./state { State }

// ## Books
// Every member may read every book.

pub fn book(db: State, id: Str) -> Book {
  db.books.get(id) else fail calls.not_found("That book isn't on the shelf.")
}

pub fn all_books(db: State) -> List<(Text, Book)> { db.books.all().to_list() }

pub fn chapter_index(chapters: [rows.Chapter], id: Str) -> Size {
  chapters.find_where(it => it.id == id)
    else fail calls.not_found("That chapter is no longer in the book.")
}

// ## Children
// A role makes no difference here.

// Returns none if the row is another family's.
pub fn own<T: Copy + Owned>(db: State, user: User, stored: Private<T>?) -> T? {
  claim (result is not none)
    == (stored is some(kept) and db.parents.row(user.id)?.family_id == kept.owner)

  row = try stored
  copy try row.read(private_rows.read_as(try db.family_of(user.id)))
}

pub fn family_id(db: State, user: User) -> Text {
  db.family_of(user.id) else fail calls.not_found("You aren't in a family.")
}

pub fn child_ids(db: State, user: User) -> List<Text> {
  family = db.family_of(user.id) else return []
  db.children.all_with_key(it => it.family, family).keys()
}

// Another family's child gets the same answer as one who doesn't exist.
pub fn child(db: State, user: User, id: Str) -> Child {
  own(db, user, db.children.get(id)) else fail calls.not_found("That child isn't in your family.")
}
