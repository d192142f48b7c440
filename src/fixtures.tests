// What the scenes share.
import calls { Edit, Seen }
import test_tabs { BrowserTab, css }
import time
import server/scenarios { TestClient }
import ../share/book_details { BookDetails, Title }
import ../share/calendar { BreakDetails, BreakName, PlanDate, usual_weekdays }
import ../share/study_days { Outcome, StudyDays }
import ./account { joined, signed_in }
import ./books { Book }
import ./breaks
import ./catalog
import ./children
import ./climbs
import ./progress
import ./reports { Entry }

pub data Coop { admin: TestClient, ann: TestClient, bo: TestClient, book: Book, wren: Climber }

// Wren is Ann's child, and Kit and Pip are Bo's.
//
//                   Sets  Lines  Slopes  Powers  Factoring  Review
//     Kit              3      6       5       2         11    skip
//     Pip              5      8       7       4         14
//     Wren             6   skip       9
//     Median           5      7       7       3       12.5
//     Without Wren     4      7       6       3       12.5
//
// Wren's pace is (6 + 9) / (4 + 6) = 1.5. Review is guessed at the middle chapter's 6 days, so Wren
// needs 1.5 × (3 + 12.5 + 6) = 32.25 days, which rounds up to 33.
pub fn small_coop() -> Coop {
  (admin, ann, bo) = (signed_in("admin"), joined("ann"), joined("bo"))
  book = list_book(admin, "Algebra", ["Sets", "Lines", "Slopes", "Powers", "Factoring", "Review"])
  _ = climber(bo, "Kit", book, "3 6 5 2 11 skip")
  _ = climber(bo, "Pip", book, "5 8 7 4 14")
  wren = climber(ann, "Wren", book, "6 skip 9")
  Coop { admin, ann, bo, book, wren }
}

pub fn list_book(coordinator: TestClient, title: Title, chapters: [Str]) -> Book {
  id = coordinator.send(
    Server.catalog.add_book(BookDetails { title, subject: :math }, chapters.join("\n"))
  )
  coordinator.send(Server.catalog.book_to_edit(id))
}

pub data Climber { child_id: Text, book: Book }

// Adds a child who studies `book` Monday to Thursday. `days` has a word for each chapter that
// they've been through, as in "4 skip 12".
pub fn climber(parent: TestClient, label: children.Label, book: Book, days: Str) -> Climber {
  start_book(parent, parent.send(Server.children.add(label)), book, days)
}

pub fn start_book(parent: TestClient, child_id: Str, book: Book, days: Str) -> Climber {
  child = Climber { child_id, book }
  parent.send(Server.climbs.start(child_id, book.id, usual_weekdays))
  for index, word in days.words().list() {
    match word.to_int() {
      some(count) => parent.send(Server.reports.finish(child.seen(index), count))
      none => parent.send(Server.reports.skip(child.seen(index)))
    }
  }

  child
}

pub fn Climber.address(self) -> Text { "/children/{@child_id}/books/{@book.id}" }

pub fn Climber.seen(self, index: Int, outcome: Outcome? = none) -> Seen<Entry> {
  Seen.of(Entry {
    child_id: @child_id,
    book_id: @book.id,
    chapter_id: @book.chapters[index].id,
    outcome,
  })
}

pub fn set_days_so_far(parent: TestClient, child: Climber, index: Int, days: StudyDays?) {
  id = child.book.chapters[index].id
  stages = parent.send(Server.progress.one(child.child_id, child.book.id)).stages
  change = Edit.of(stages.first_where(it => it.id == id)?.days_so_far, days)
  _ = parent.send(Server.climbs.set_days_so_far(child.child_id, child.book.id, id, change))
}

// What can come between two words: nothing, or any one or two of Unicode's white space characters.
pub fn gaps() -> List<Text> {
  spaces = List.filled_by(0x3001, code => Char(code)).filter(it => it.is_space()).map(it => "{it}")
  expect spaces.size == 25
  [""] + spaces + spaces.flat_map(first => spaces.map(second => first + second))
}

// ## Breaks and targets

// Scenes begin on Monday 1 March 2027, and `day` is in that year, as in "03-22".
pub fn in_2027(day: Str) -> PlanDate { time.Date.parse("2027-{day}") else never }

pub fn away(name: BreakName, first: Str, last: Str, child_id: Text? = none) -> BreakDetails {
  BreakDetails { name, first_day: in_2027(first), last_day: in_2027(last), child_id }
}

pub fn spring() -> BreakDetails { away("Spring", "03-22", "04-02") }

pub fn set_target(parent: TestClient, child: Climber, target: PlanDate?) {
  was = parent.send(Server.progress.one(child.child_id, child.book.id)).target
  _ = parent.send(Server.climbs.set_target(child.child_id, child.book.id, Edit.of(was, target)))
}

pub fn break_names(parent: TestClient) -> List<Text> {
  parent.send(Server.breaks.list()).map(it => it.details.name)
}

// ## Reading a hill

// How far up the drawing each dot is, in whole percents.
pub fn dot_percents(tab: BrowserTab) -> List<Int> {
  dots = List.filled_by(tab.count(css(".strip")), i => css(".strip:nth-child({i + 1}) .dot"))
  dots.filter(dot => tab.count(dot) == 1).map(dot => {
    style = tab.attribute(dot, "style") else never
    (style.cut(':').1 else never).cut('%').0.cut('.').0.trim().to_int() else never
  })
}

pub fn grounds(tab: BrowserTab) -> List<Text> {
  List.filled_by(
    tab.count(css(".hill rect")),
    i => tab.attribute(css(".hill rect:nth-child({i + 1})"), "class") else never,
  )
}
