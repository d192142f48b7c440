// What a coordinator does to the books and their chapters.
import calls
import unicode
import server/backend { Staff, Tx }
import ../share/book_details { BookDetails, max_chapters, Title }
import ./access
import ./rows { Book, Chapter }
import ./state { State }

// `contents` has one chapter's title on each line. Returns the book's id.
export mutation add_book(
  _: Staff,
  edit db: State,
  edit tx: Tx,
  details: BookDetails,
  contents: Text,
) -> Text {
  id = tx.new_id()
  check_not_listed(db, id, details)
  db.books.insert(id, Book {
    details,
    chapters: new_chapters(edit tx, contents, room: max_chapters),
  })

  id
}

// A book that was listed twice would split its reports between two hills.
fn check_not_listed(db: State, id: Str, details: BookDetails) {
  wanted = identity(details)
  if access.all_books(db)
      .any(((other_id, other)) => other_id != id and identity(other.details) == wanted) {
    fail calls.invalid("That book is already on the shelf.", field: "title")
  }
}

fn identity(details: BookDetails) -> (Text, Text) {
  (unicode.name_key(details.title), unicode.name_key(details.edition))
}

fn new_chapters(edit tx: Tx, contents: Str, room: Int) -> List<Chapter> {
  var chapters = List<Chapter>()
  for index, line in contents.lines() {
    trimmed = unicode.trim(line)
    if trimmed.is_empty() { continue }
    if chapters.size >= room {
      fail calls.invalid("A book can have up to {max_chapters} chapters.", field: "contents")
    }

    title = Title.of(trimmed)
      else fail calls.invalid("Line {index + 1} is too long for a title.", field: "contents")
    chapters.push(Chapter { id: tx.new_id(), title })
  }

  if chapters.is_empty() {
    fail calls.invalid("List at least one chapter.", field: "contents")
  }

  chapters
}
