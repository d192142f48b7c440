// The shelf, as every member sees it.
import extra/text_order
import server/backend { User }
import ../share/book_details { BookDetails, Title }
import ./access
import ./rows
import ./state { State }

pub data Chapter { key id: Text, number: Int, title: Title }
pub data Book { key id: Text, details: BookDetails, chapters: List<Chapter> }

export query shelf(_user: User, db: State) -> List<Book> {
  var books = access.all_books(db).map(((id, book)) => shown(id, book))
  text_order.sort_by(edit books, book => book.details.title)
  books
}

pub fn shown(id: Str, book: rows.Book) -> Book {
  var chapters = List<Chapter>()
  for index, chapter in book.chapters {
    chapters.push(Chapter { id: chapter.id, number: index + 1, title: chapter.title })
  }

  Book { id, details: book.details, chapters }
}
