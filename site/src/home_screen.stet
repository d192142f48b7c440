// The first screen has the family's children, and how far each is through their books.
import calls
import icons { Icon }
import time
import widgets/dialog
import widgets/menus
import ../../share/calendar { Break }
import ../../src/books
import ../../src/breaks
import ../../src/children { Child }
import ../../src/progress { Progress }
import ./child_forms { NewChildDialog, RenameChildDialog }
import ./climb_card { ClimbCard }
import ./family_invitations { FamilyInvitations }
import ./layout { Shell }
import ./start_form { StartDialog }
import ./today { device_clock }

view HomeScreen() at "/" in Shell {
  live our_children = await Server.children.list()
  live all_progress = await Server.progress.all()
  live family_breaks = await Server.breaks.list()
  live clock = device_clock()
  var is_adding = false

  <title>"Our children"</title>
  <header>
    <hgroup>
      <h1>"Our children"</h1>
      <p class="with-icon"><Icon name={icons.lock}/>"Only your family can see this page."</p>
    </hgroup>
    <button class="primary" on.click={@is_adding = true}>
      <Icon name={icons.plus}/>"Add a child"
    </button>
  </header>
  <FamilyInvitations/>
  if @our_children.is_empty() { <FirstSteps/> }
  for child in @our_children {
    <ChildSection
      child={child}
      own_progress={@all_progress.filter(it => it.child_id == child.id)}
      family_breaks={@family_breaks}
      today={@clock.today}
    />
  }
  if @is_adding { <NewChildDialog on.close={@is_adding = false}/> }
}

view FirstSteps() {
  <ol class="cards first-steps">
    <li class="card">
      <h2>"Add a child"</h2>
      <p>"Give them any label you like, and pick the books that they're working through."</p>
    </li>
    <li class="card">
      <h2>"Report each chapter"</h2>
      <p>"Say how many study days it took, or that you skipped it."</p>
    </li>
    <li class="card">
      <h2>"See the climbs ahead"</h2>
      <p>"Other families' reports show where the book gets steep, at your child's own pace."</p>
    </li>
  </ol>
}

view ChildSection(
  child: Child,
  own_progress: List<Progress>,
  family_breaks: List<Break>,
  today: time.Date?,
) {
  live current_first = own_progress.sorted_by(it => it.is_set_aside or it.days_left == 0)
  var is_starting = false

  <section class="child">
    <header>
      <h2>{child.label}</h2>
      <button aria-label="Start a book for {child.label}" on.click={@is_starting = true}>
        "Start a book"
      </button>
      <ChildMenu child={child}/>
    </header>
    if own_progress.is_empty() {
      <p class="muted">"{child.label} hasn't started a book yet."</p>
    }
    <ul class="cards">
      for progress in @current_first key progress.book_id {
        <ClimbCard progress={progress} family_breaks={family_breaks} today={today}/>
      }
    </ul>
    if @is_starting {
      <BookPicker child={child} own_progress={own_progress} on.close={@is_starting = false}/>
    }
  </section>
}

// This is a view of its own, so that the shelf is only fetched when it's needed.
view BookPicker(child: Child, own_progress: List<Progress>, on.close) {
  live shelf = Server.books.shelf()

  if @shelf is some(shelf) {
    choices =
      shelf.filter(book => not book.is_retired and own_progress.all(it => it.book_id != book.id))
    <StartDialog who={[child]} choices={choices} on.close={on.close()}/>
  }
}

view ChildMenu(child: Child) {
  live decision = calls.deciding_on(child)
  var is_renaming = false

  action remove() {
    skip if running

    detail = "All of their reports will be deleted, and will leave the group's medians. Any breaks that are theirs alone go too."
    if await dialog.confirm(
      "Remove {child.label}?",
      detail: detail,
      accept: "Remove",
      is_destructive: true,
    ) {
      await Server.children.remove(@decision.seen)
    }
  }

  <menus.Menu class="ghost icon" aria-label="More for {child.label}">
    view label() { <Icon name={icons.ellipsis}/> }
    <menus.MenuItem on.click={@is_renaming = true}>"Change label"</menus.MenuItem>
    <menus.MenuItem on.click={remove()}>"Remove child"</menus.MenuItem>
  </menus.Menu>
  if @is_renaming {
    <RenameChildDialog child={child} on.close={@is_renaming = false}/>
  }
}
