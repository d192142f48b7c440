// The rows that the server saves. state.stet has their tables and their rules.
import unicode
import server/private_rows { Private }
import server/store
import ../share/book_details { BookDetails, max_chapters, Title }

// A report names its chapter by id, so it follows the chapter through a move or a new title.
pub data Chapter { id: Text, title: Title }

pub data Book { details: BookDetails, chapters: List<Chapter> }
  where 1 <= chapters.size <= max_chapters

// An account's place in a family. A family is only an id, which owns its children's rows.
pub data Parent { family_id: Text, joined: Moment }

pub data ParentIndexes { family: store.Index<Text> }

pub ParentIndexes is store.Indexes<Text, Parent> {
  fn add_keys(edit self, _id: Text, parent: Parent) { @family.add(parent.family_id) }
}

pub type Label = Text
  where not unicode.trim(it).is_empty() and it.char_count() <= 40,
    "Enter a label of up to 40 characters."

pub data Child { label: Label }

pub data ChildIndexes { family: store.Index<Text> }

pub ChildIndexes is store.Indexes<Text, Private<Child>> {
  fn add_keys(edit self, _id: Text, child: Private<Child>) { @family.add(child.owner) }
}
