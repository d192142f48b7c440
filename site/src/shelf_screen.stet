// Every book that the cooperative shares.
import icons { Icon }
import text_search
import ../../src/account
import ../../src/books { Book }
import ./badges { SubjectBadge }
import ./book_forms { NewBookDialog }
import ./book_profile
import ./hill { SmallHill }
import ./layout { Shell }
import ./words

view ShelfScreen(edit search: Text = "") at "/books" in Shell {
  live shelf = await Server.books.shelf()
  live is_coordinator = await Server.account.is_coordinator()
  live found = @shelf.filter(book => matches(book, @search))
  var is_adding = false

  <title>"Books"</title>
  <header>
    <hgroup>
      <h1>"The shelf"</h1>
      <p>"Each book is a range of hills. The higher a chapter, the longer it took."</p>
    </hgroup>
    if @is_coordinator {
      <button class="primary" on.click={@is_adding = true}>
        <Icon name={icons.plus}/>"Add a book"
      </button>
    }
  </header>
  if @shelf.is_empty() {
    <p class="empty">"There are no books yet. A coordinator adds them."</p>
  } else {
    <input
      class="shelf-search"
      type="search"
      aria-label="Search"
      placeholder="Search by title or subject"
      value={edit @search}
    />
    if @found.is_empty() { <p class="empty">"No book matches that."</p> }
  }
  <ul class="cards">
    for book in @found { <BookCard book={book}/> }
  </ul>
  if @is_adding { <NewBookDialog on.close={@is_adding = false}/> }
}

fn matches(book: Book, search: Str) -> Bool {
  details = book.details
  text_search.contains("{details.title} {details.edition} {details.subject.label}", search.trim())
}

view BookCard(book: Book) {
  <li class="card book-card" class.resting={book.is_retired}>
    <div class="card-title">
      <h2><a href="/books/{book.id}">{book.details.title}</a></h2>
      if book.is_retired {
        <span class="badge">"Retired"</span>
      } else {
        <SubjectBadge subject={book.details.subject}/>
      }
    </div>
    <p class="muted">{book.details.edition}</p>
    <SmallHill strips={book_profile.strips(book)}/>
    <p class="summary">
      <strong>{book_profile.length(book)}</strong>
      <span class="muted">
        "{words.chapters(book.chapters.size)} · {words.children(book.climbers)}"
      </span>
    </p>
  </li>
}
