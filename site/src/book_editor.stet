// Where a coordinator corrects a book and puts its chapters in order.
import calls
import icons { Icon }
import router
import extra/sortable { Sortable }
import widgets/dialog
import ../../src/books { Book, Chapter }
import ../../src/catalog
import ./book_forms { ChapterTitleForm, DetailsForm, MoreChaptersForm }
import ./layout { BackLink, Shell }

view BookEditor(id: Text) at "/books/{id}/edit" in Shell {
  live book = await Server.catalog.book_to_edit(id)

  <title>"Edit {@book.details.title}"</title>
  <BackLink href="/books/{id}">"Back to the book"</BackLink>
  <h1>"Edit {@book.details.title}"</h1>
  <div class="columns">
    <section class="wide">
      <hgroup>
        <h2>"Chapters"</h2>
        <p>
          "Reports follow their chapter when it's renamed or moved. One that has reports can't be removed."
        </p>
      </hgroup>
      <ChapterList book={@book}/>
      <MoreChaptersForm book_id={id}/>
    </section>
    <section>
      <h2>"Details"</h2>
      <DetailsForm book={@book}/>
      <Retirement book={@book}/>
    </section>
  </div>
}

view Retirement(book: Book) {
  live decision = calls.deciding_on(book.details)

  action delete() {
    skip if running

    if await dialog.confirm(
      "Delete {book.details.title}?",
      accept: "Delete",
      is_destructive: true,
    ) {
      await Server.catalog.delete_book(book.id, @decision.seen)
      router.push("/books")
    }
  }

  <div class="stack retirement">
    <h2>"No longer using it?"</h2>
    <p class="muted">
      "Nobody can start a retired book, but children who have started it carry on."
    </p>
    <div class="row">
      <button on.click={await Server.catalog.set_retired(book.id, not book.is_retired)}>
        if book.is_retired { "Bring it back" } else { "Retire book" }
      </button>
      if book.climbers == 0 {
        <button class="ghost danger" on.click={delete()}>"Delete book"</button>
      }
    </div>
  </div>
}

view ChapterList(book: Book) {
  // A dropped chapter stays where it was put while the move is being saved.
  live moves =
    Server.catalog.move_chapter.pending.map(call => (call.args.chapter_id, call.args.before))
  live chapters = with_moves(book.chapters, @moves)

  <Sortable
    class="chapter-list"
    items={@chapters}
    id={chapter => chapter.id}
    name={chapter => chapter.title}
    label="Chapters"
    by_handle_only
    on.move={Server.catalog.move_chapter(book.id, value.id, value.before)}
  >
    view row(chapter) { <ChapterRow book_id={book.id} chapter={chapter}/> }
  </Sortable>
}

fn with_moves(take chapters: List<Chapter>, moves: [(Text, Text?)]) -> List<Chapter> {
  for (id, before) in moves {
    from = chapters.find_where(it => it.id == id) else continue
    moved = chapters.remove(from)
    chapters.insert(chapters.find_where(it => it.id == before) else chapters.size, moved)
  }

  chapters
}

view ChapterRow(book_id: Text, chapter: Chapter) {
  live decision = calls.deciding_on(chapter.title)
  var is_renaming = false

  <div class="chapter-row">
    <span class="muted number">"{chapter.number}"</span>
    if @is_renaming {
      <ChapterTitleForm book_id={book_id} chapter={chapter} on.close={@is_renaming = false}/>
    } else {
      <span class="chapter-title">{chapter.title}</span>
      <button
        class="ghost icon small"
        aria-label="Rename {chapter.title}"
        on.click={@is_renaming = true}
      >
        <Icon name={icons.pencil}/>
      </button>
      <button
        class="ghost icon small"
        aria-label="Remove {chapter.title}"
        disabled={chapter.figures.finished + chapter.figures.skipped > 0}
        on.click={
          if await dialog.confirm(
            "Remove “{chapter.title}”?",
            accept: "Remove",
            is_destructive: true,
          ) {
            await Server.catalog.remove_chapter(book_id, chapter.id, @decision.seen)
          }
        }
      >
        <Icon name={icons.trash_2}/>
      </button>
    }
  </div>
}
