// The shelf, as every member sees it.
import extra/text_order
import server/backend { User }
import ../share/book_details { BookDetails, Title }
import ./access
import ./medians { Figures, Grade }
import ./rows
import ./state { State }

pub data Chapter { key id: Text, number: Int, title: Title, figures: Figures, grade: Grade? }

pub data Book {
  key id: Text,
  details: BookDetails,
  chapters: List<Chapter>,
  climbers: Int,
  is_retired: Bool,
}

// Gives the books by title, with the retired ones last.
export query shelf(_user: User, db: State) -> List<Book> {
  claim succeeds and result.size == db.books.entries().size
  claim succeeds and every hill in result {
    db.books.row(hill.id) is some(book) and is_hill_of(hill, db, book)
  }

  var books = access.all_books(db).map(((id, book)) => shown(db, id, book))
  text_order.sort_by(edit books, book => book.details.title)
  books.sorted_by(book => book.is_retired)
}

export query one(_user: User, db: State, id: Text) -> Book {
  claim succeeds == (db.books.row(id) is not none)
  claim if succeeds and db.books.row(id) is some(book) { is_hill_of(result, db, book) }

  shown(db, id, access.book(db, id))
}

pub fn shown(db: State, id: Str, book: rows.Book) -> Book {
  claim result.id == id and is_hill_of(result, db, book)

  figures = book.chapters.map(chapter => access.figures(db, chapter.id, :everyone))
  grades = medians.grades(figures.map(it => it.median))
  chapters = List.filled_by(book.chapters.size, index => Chapter {
    id: book.chapters[index].id,
    number: index + 1,
    title: book.chapters[index].title,
    figures: figures[index],
    grade: grades[index],
  })

  Book {
    id,
    details: book.details,
    chapters,
    climbers: db.climber_count(id),
    is_retired: book.is_retired,
  }
}

// Whether it has the book's chapters in order, each with the figures of all its saved reports.
spec fn is_hill_of(hill: Book, db: State, book: rows.Book) -> Bool {
  chapters = hill.chapters
  chapters.map(it => it.id) == book.chapters.map(it => it.id)
    and chapters.all(
      it => medians.are_figures_of(it.figures, access.saved_reports(db, it.id, :everyone))
    )
    and medians.are_grades_of(chapters.map(it => it.grade), chapters.map(it => it.figures.median))
}
