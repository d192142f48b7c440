// The rows that the server saves. state.stet has their tables and their rules.
import ../share/book_details { BookDetails, max_chapters, Title }

// A report names its chapter by id, so it follows the chapter through a move or a new title.
pub data Chapter { id: Text, title: Title }

pub data Book { details: BookDetails, chapters: List<Chapter> }
  where 1 <= chapters.size <= max_chapters
