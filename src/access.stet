// Who may see and do what. Queries and mutations get their rows from these functions, and don't
// test the user themselves.
import calls
import ./rows { Book }
import ./state { State }

// Every member may read every book.
pub fn book(db: State, id: Str) -> Book {
  db.books.get(id) else fail calls.not_found("That book isn't on the shelf.")
}

pub fn all_books(db: State) -> List<(Text, Book)> { db.books.all().to_list() }

pub fn chapter_index(chapters: [rows.Chapter], id: Str) -> Size {
  chapters.find_where(it => it.id == id)
    else fail calls.not_found("That chapter is no longer in the book.")
}
