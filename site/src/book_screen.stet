// One book, as the whole group has found it.
import fields
import icons { Icon }
import extra/data_table
import ../../src/account
import ../../src/books { Book }
import ../../src/children
import ../../src/medians { Grade }
import ../../src/progress
import ./badges { GradeBadge, SubjectBadge }
import ./book_profile
import ./hill { Hill }
import ./layout { BackLink, Shell }
import ./start_form { StartDialog }
import ./words

view BookScreen(id: Text) at "/books/{id}" in Shell {
  live book = await Server.books.one(id)
  live is_coordinator = await Server.account.is_coordinator()

  <title>{@book.details.title}</title>
  <BackLink href="/books">"The shelf"</BackLink>
  <header>
    <hgroup>
      <h1>{@book.details.title}</h1>
      <p class="with-icon">
        <SubjectBadge subject={@book.details.subject}/>
        if @book.is_retired { <span class="badge">"Retired"</span> }
        {@book.details.edition}
      </p>
    </hgroup>
    if @is_coordinator {
      <a class="button" href="/books/{id}/edit"><Icon name={icons.pencil}/>"Edit book"</a>
    }
    <OurChildren book={@book}/>
  </header>
  <Totals book={@book}/>
  <Hill
    strips={book_profile.strips(@book)}
    label="The median days for each chapter, as hills. The table below has the same figures."
    legend={[
      (:usual, "Median days for a chapter"),
      (:steep, "Steep"),
      (:unknown, "Nobody has finished it"),
    ]}
  />
  <section>
    <hgroup>
      <h2>"Chapter by chapter"</h2>
      <p>
        "A steep chapter takes at least 1½ times as long as the book's middle one. Skips are left out of the medians."
      </p>
    </hgroup>
    <ChapterTable book={@book}/>
  </section>
}

// Links to the forecasts of the family's children who use this book, and offers it to the rest.
view OurChildren(book: Book) {
  live our_children = Server.children.list()
  live all_progress = Server.progress.all()
  var is_starting = false

  started = (@all_progress else return).filter(it => it.book_id == book.id)
  others = (@our_children else return).filter(child => started.all(it => it.child_id != child.id))

  for progress in started key progress.child_id {
    <a class="button" href="/children/{progress.child_id}/books/{book.id}">
      "{progress.label}'s forecast"
    </a>
  }
  if not others.is_empty() and not book.is_retired {
    <button class="primary" on.click={@is_starting = true}>"Start this book"</button>
    if @is_starting {
      <StartDialog who={others} choices={[book]} on.close={@is_starting = false}/>
    }
  }
}

view Totals(book: Book) {
  live mapped = book.chapters.count(it => it.figures.median is not none)
  live steep = book_profile.steep_chapters(book)

  <dl class="stats">
    <div>
      <dt>"The whole book"</dt>
      <dd>{book_profile.length(book)}</dd>
      <dd>"{@mapped} of {words.chapters(book.chapters.size)} mapped"</dd>
    </div>
    <div>
      <dt>"Steep chapters"</dt>
      <dd>"{@steep.size}"</dd>
      if @steep.first() is some(summit) { <dd>"The slowest is {summit.title}"</dd> }
    </div>
    <div><dt>"Started by"</dt><dd>{words.children(book.climbers)}</dd></div>
  </dl>
}

data Line { id: Text, number: Int, title: Text, grade: Grade?, median: Int?, evidence: Text }

Line is fields.Fields

view ChapterTable(book: Book) {
  live lines = book.chapters.map(chapter => Line {
    id: chapter.id,
    number: chapter.number,
    title: chapter.title,
    grade: chapter.grade,
    median: chapter.figures.median,
    evidence: words.evidence(chapter.figures),
  })

  live columns = [
    data_table.column("number", "Chapter", cell_class: "wrap"),
    data_table.column("median", "Median"),
    data_table.column("evidence", "Reports", sortable: false, numeric: true),
  ]
  live table = data_table.table(@lines, line => line.id, @columns, is_paged: false)

  <data_table.Table table={@table} label="Chapters" class="chapters">
    view cell(line, field) {
      match field {
        "number" => <span>"{line.number}. {line.title} " <GradeBadge grade={line.grade}/></span>
        "median" => "{line.median.map(it => words.days(it)) else "–"}"
        else => <span class="muted">{line.evidence}</span>
      }
    }
  </data_table.Table>
}
