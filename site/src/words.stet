// How the screens word their figures, and name a book.
import locale
import time
import unicode
import ../../share/book_details { BookDetails }
import ../../share/calendar { Weekday }
import ../../src/medians { Figures }

// Gives "Saxon Math (6/5)", since two books can share a title.
pub fn book(details: BookDetails) -> Text {
  if unicode.trim(details.edition).is_empty() {
    details.title
  } else {
    "{details.title} ({details.edition})"
  }
}

// Gives "1 day", "7 days" or "12.5 days".
pub fn days(tenths: Int) -> Text {
  if tenths % 10 == 0 {
    (tenths / 10).with_noun("day", "days")
  } else {
    "{(tenths / 10).with_commas()}.{tenths % 10} days"
  }
}

pub fn study_days(count: Int) -> Text { count.with_noun("study day", "study days") }

pub fn chapters(count: Int) -> Text { count.with_noun("chapter", "chapters") }

pub fn children(count: Int) -> Text { count.with_noun("child", "children") }

pub fn dates(first: time.Date, last: time.Date?) -> Text {
  end = last else return "From {locale.date(first)}"
  if first == end { locale.date(first) } else { "{locale.date(first)} to {locale.date(end)}" }
}

// Gives "Mon, Wed, Fri", in whatever order they were chosen.
pub fn short_weekdays(chosen: [Weekday]) -> Text {
  Weekday.all.filter(it => chosen.has(it)).map(it => it.label.first_bytes(3)).join(", ")
}

pub fn evidence(figures: Figures) -> Text {
  match (figures.finished, figures.skipped) {
    (0, 0) => "No reports"
    (finished, 0) => "{finished} finished"
    (0, skipped) => "{skipped} skipped"
    (finished, skipped) => "{finished} finished, {skipped} skipped"
  }
}
