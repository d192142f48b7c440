// A book's shape for the whole group.
import ../../src/books { Book, Chapter }
import ./hill { Strip }
import ./words

pub fn strips(book: Book) -> List<Strip> {
  summit_id = steep_chapters(book).first()?.id
  book.chapters.map(chapter => Strip {
    height: chapter.figures.median,
    ground: match chapter.grade {
      none => :unknown
      some(:steep) => :steep
      else => :usual
    },
    tip: "{chapter.number}. {chapter.title}: {chapter.figures.median.map(it => words.days(it)) else "no median yet"}",
    flag: if chapter.id == summit_id { chapter.title } else { none },
  })
}

// The steep chapters, with the slowest first.
pub fn steep_chapters(book: Book) -> List<Chapter> {
  book.chapters.filter(it => it.grade == :steep).sorted_by(it => -(it.figures.median else never))
}

// The sum of the medians. A chapter that has none still takes time, so the sum is then only a
// floor.
pub fn length(book: Book) -> Text {
  known = book.chapters.filter_map(it => it.figures.median)
  if known.is_empty() { return "Not mapped yet" }
  if known.size < book.chapters.size {
    "Over {words.days(known.sum())}"
  } else {
    words.days(known.sum())
  }
}
