// What a coordinator does to the books and their chapters.
import calls { Edit, Seen }
import unicode
import server/backend { Staff, Tx }
import ../share/book_details { BookDetails, max_chapters, Title }
import ./access
import ./books
import ./rows { Book, Chapter }
import ./state { State }

export query book_to_edit(_: Staff, db: State, id: Text) -> books.Book {
  books.shown(db, id, access.book(db, id))
}

// `contents` has one chapter's title on each line. Returns the book's id.
export mutation add_book(
  _: Staff,
  edit db: State,
  edit tx: Tx,
  details: BookDetails,
  contents: Text,
) -> Text {
  id = tx.new_id()
  check_not_listed(db, id, details)
  db.books.insert(id, Book {
    details,
    chapters: new_chapters(edit tx, contents, room: max_chapters),
  })

  id
}

export mutation change_details(
  _: Staff,
  edit db: State,
  id: Text,
  change: Edit<BookDetails>,
) -> BookDetails {
  book = access.book(db, id)
  details = change.over(book.details)
  check_not_listed(db, id, details)
  db.books.put(id, Book { ..book, details })
  details
}

export mutation set_retired(_: Staff, edit db: State, id: Text, is_retired: Bool) {
  db.books.put(id, Book { ..access.book(db, id), is_retired })
}

export mutation delete_book(_: Staff, edit db: State, id: Text, seen: Seen<BookDetails>) {
  seen.check_unchanged(access.book(db, id).details)
  if db.climber_count(id) > 0 {
    fail calls.invalid("A child has started that book, so it can only be retired.")
  }

  db.books.remove(id)
}

export mutation add_chapters(_: Staff, edit db: State, edit tx: Tx, id: Text, contents: Text) {
  var book = access.book(db, id)
  book.chapters.append(new_chapters(edit tx, contents, room: max_chapters - book.chapters.size))
  db.books.put(id, book)
}

export mutation rename_chapter(
  _: Staff,
  edit db: State,
  id: Text,
  chapter_id: Text,
  change: Edit<Title>,
) -> Title {
  var book = access.book(db, id)
  index = access.chapter_index(book.chapters, chapter_id)
  title = change.over(book.chapters[index].title)
  book.chapters[index].title = title
  db.books.put(id, book)
  title
}

// Puts the chapter just ahead of the one whose id is `before`, or else last.
export mutation move_chapter(_: Staff, edit db: State, id: Text, chapter_id: Text, before: Text?) {
  book = access.book(db, id)
  var chapters = book.chapters
  moved = chapters.remove(access.chapter_index(chapters, chapter_id))
  place = if before is some(next_id) {
    access.chapter_index(chapters, next_id)
  } else {
    chapters.size
  }

  chapters.insert(place, moved)
  db.books.put(id, Book { ..book, chapters })
}

export mutation remove_chapter(
  _: Staff,
  edit db: State,
  id: Text,
  chapter_id: Text,
  seen: Seen<Title>,
) {
  var book = access.book(db, id)
  index = access.chapter_index(book.chapters, chapter_id)
  seen.check_unchanged(book.chapters[index].title)
  if db.report_count(chapter_id) > 0 {
    fail calls.invalid(
      "That chapter has been reported, so it can be renamed or moved, but not removed."
    )
  }

  if book.chapters.size == 1 { fail calls.invalid("A book needs at least one chapter.") }
  _ = book.chapters.remove(index)
  db.books.put(id, book)
}

// A book that was listed twice would split its reports between two hills.
fn check_not_listed(db: State, id: Str, details: BookDetails) {
  wanted = identity(details)

  // An earlier release may have given this book a twin, which mustn't stop it from being edited.
  if db.books.get(id) is some(saved) and identity(saved.details) == wanted { return }

  if access.all_books(db)
      .any(((other_id, other)) => other_id != id and identity(other.details) == wanted) {
    fail calls.invalid("That book is already on the shelf.", field: "title")
  }
}

fn identity(details: BookDetails) -> (Text, Text) {
  (rows.name_key(details.title), rows.name_key(details.edition))
}

fn new_chapters(edit tx: Tx, contents: Str, room: Int) -> List<Chapter> {
  var chapters = List<Chapter>()
  for index, line in contents.lines() {
    trimmed = unicode.trim(line)
    if trimmed.is_empty() { continue }
    if chapters.size >= room {
      fail calls.invalid("A book can have up to {max_chapters} chapters.", field: "contents")
    }

    title = Title.of(trimmed)
      else fail calls.invalid("Line {index + 1} is too long for a title.", field: "contents")
    chapters.push(Chapter { id: tx.new_id(), title })
  }

  if chapters.is_empty() {
    fail calls.invalid("List at least one chapter.", field: "contents")
  }

  chapters
}
