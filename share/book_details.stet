// What a coordinator says about a book. A form shows the message that follows each `where`.
import unicode

// This leaves room for a book that has a lesson for each day of a school year.
pub const max_chapters = 200

pub type Title = Text
  where not unicode.trim(it).is_empty() and it.char_count() <= 120,
    "Enter a title of up to 120 characters."

pub type Edition = Text where it.char_count() <= 80, "Keep this to 80 characters."

pub table Subject | label: Str {
  math            | "Math"
  science         | "Science"
  history         | "History"
  english         | "English"
  languages       | "Languages"
  other           | "Other"
}

pub data BookDetails { title: Title, subject: Subject, edition: Edition = "" }
