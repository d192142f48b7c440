// The helpers that scenes share. One that only a single file needs stays in that file.
//
// `Server.FILE.NAME(…)` makes the call that the page would. A client's `send` sends it and returns
// the result, or fails as it would on the page. `post_call` returns the whole reply.
import calls { Edit, Seen }
import email { Email }
import test_tabs { BrowserTab, css }
import time
import server/scenarios { anonymous, as_user, Checkpoint, checkpoint, last_as_reply, TestClient }
import ../share/book_details { BookDetails, Edition, Title }
import ../share/calendar { BreakDetails, BreakName, CalendarDate, usual_weekdays }
import ../share/study_days { Outcome, StudyDays }
import ./account
import ./books { Book }
import ./breaks
import ./catalog
import ./children
import ./climbs
import ./family
import ./people
import ./progress
import ./reports { Entry }
import ./reset
import ./roles { Role }

pub data Coop { admin: TestClient, ann: TestClient, bo: TestClient, book: Book, wren: Climber }

// Wren is Ann's child, and Kit and Pip are Bo's.
//
//                   Sets  Lines  Slopes  Powers  Factoring  Review
//     Kit              3      6       5       2         11    skip
//     Pip              5      8       7       4         14
//     Wren             6   skip       9
//     Median           5      7       7       3       12.5
//     Without Wren     4      7       6       3       12.5
//
// Wren's pace is (6 + 9) / (4 + 6) = 1.5. Review is guessed at the middle chapter's 6 days, so Wren
// needs 1.5 × (3 + 12.5 + 6) = 32.25 days, which rounds up to 33.
pub fn small_coop() -> Coop {
  (admin, ann, bo) = (signed_in("admin"), joined("ann"), joined("bo"))
  book = list_book(admin, "Algebra", ["Sets", "Lines", "Slopes", "Powers", "Factoring", "Review"])
  _ = climber(bo, "Kit", book, "3 6 5 2 11 skip")
  _ = climber(bo, "Pip", book, "5 8 7 4 14")
  wren = climber(ann, "Wren", book, "6 skip 9")
  Coop { admin, ann, bo, book, wren }
}

pub fn restart() {
  scenarios.kill()
  scenarios.start([])
}

// ## Accounts

// The settings in `play` add an admin, who is `signed_in("admin")`.
pub fn signed_in(name: Str) -> TestClient {
  signing_in = Server.account.sign_in("{name}@example.com", "a-password")
  as_user(name).with_login(anonymous().post_call(signing_in))
}

pub fn sign_in_by_form(tab: BrowserTab, name: Str, password: Str) {
  tab.type("Email", "{name}@example.com")
  tab.type("Password", password)
  tab.click("Sign in")
}

// Returns a new member, who is in no family.
pub fn joined(name: Str) -> TestClient { invited_to_account(name).0 }

// Returns someone who has accepted the admin's account invitation, and their account's id.
pub fn invited_to_account(name: Str, role: Role = :parent) -> (TestClient, Text) {
  admin = signed_in("admin")
  code = send_account_invitation(admin, name, role)
  anonymous().send(Server.reset.set_password(code, "a-password"))
  (signed_in(name), id_of(admin, name))
}

// Returns the code in their link.
pub fn send_account_invitation(sender: TestClient, name: Str, role: Role = :parent) -> Text {
  since = checkpoint()
  sender.send(Server.people.invite(name, "{name}@example.com", role))
  mailed_code(name, since)
}

// Returns the code in the newest mail to them, which starts with a link that ends in it.
pub fn mailed_code(name: Str, since: Checkpoint) -> Text {
  to_them: Text = "MAIL {name.lower_ascii()}@example.com"
  expect scenarios.becomes_true(20s, () => not since.outgoing_calls(to_them).is_empty())
  line = copy last_as_reply(since.outgoing_calls(to_them)).body.lines()[0]
  Text(line.cut('#').1 else never)
}

pub fn id_of(staff: TestClient, name: Str) -> Text {
  everyone = staff.send(Server.people.list())
  copy (everyone.first_where(it => it.email == "{name}@example.com") else panic("not listed")).id
}

// ## Families

pub fn address(name: Str) -> Email { Email.read("{name}@example.com") else never }

// Returns the family's id.
pub fn send_family_invitation(sender: TestClient, name: Str, invitee: TestClient) -> Text {
  sender.send(Server.family.invite(address(name)))
  (invitee.send(Server.family.invitations()).last() else never).family_id
}

// Returns a new member who has joined the sender's family.
pub fn other_parent(sender: TestClient, name: Str) -> TestClient {
  invitee = joined(name)
  invitee.send(Server.family.accept(send_family_invitation(sender, name, invitee), Seen.of(0)))
  invitee
}

pub fn own_id(parent: TestClient) -> Text {
  (parent.send(Server.family.ours()).parents.first_where(it => it.is_you) else never).id
}

// ## Books and children

pub fn list_book(
  coordinator: TestClient,
  title: Title,
  chapters: [Str],
  edition: Edition = "",
) -> Book {
  details = BookDetails { title, subject: :math, edition }
  id = coordinator.send(Server.catalog.add_book(details, chapters.join("\n")))
  coordinator.send(Server.catalog.book_to_edit(id))
}

pub data Climber { child_id: Text, book: Book }

// Adds a child who studies `book` Monday to Thursday. `days` has a word for each chapter that
// they've been through, as in "4 skip 12".
pub fn climber(parent: TestClient, label: children.Label, book: Book, days: Str) -> Climber {
  start_book(parent, parent.send(Server.children.add(label)), book, days)
}

pub fn start_book(parent: TestClient, child_id: Str, book: Book, days: Str) -> Climber {
  child = Climber { child_id, book }
  parent.send(Server.climbs.start(child_id, book.id, usual_weekdays))
  for index, word in days.words().list() {
    match word.to_int() {
      some(count) => parent.send(Server.reports.finish(child.seen(index), count))
      none => parent.send(Server.reports.skip(child.seen(index)))
    }
  }

  child
}

pub fn Climber.address(self) -> Text { "/children/{@child_id}/books/{@book.id}" }

pub fn Climber.seen(self, index: Int, outcome: Outcome? = none) -> Seen<Entry> {
  Seen.of(Entry {
    child_id: @child_id,
    book_id: @book.id,
    chapter_id: @book.chapters[index].id,
    outcome,
  })
}

pub fn set_days_so_far(parent: TestClient, child: Climber, index: Int, days: StudyDays?) {
  id = child.book.chapters[index].id
  stages = parent.send(Server.progress.one(child.child_id, child.book.id)).stages
  change = Edit.of(stages.first_where(it => it.id == id)?.days_so_far, days)
  _ = parent.send(Server.climbs.set_days_so_far(child.child_id, child.book.id, id, change))
}

// What can come between two words: nothing, or any one or two of Unicode's white space characters.
pub fn gaps() -> List<Text> {
  spaces = List.filled_by(0x3001, code => Char(code)).filter(it => it.is_space()).map(it => "{it}")
  expect spaces.size == 25
  [""] + spaces + spaces.flat_map(first => spaces.map(second => first + second))
}

// ## Breaks and targets

// Scenes begin on Monday 1 March 2027, and `day` is in that year, as in "03-22".
pub fn in_2027(day: Str) -> CalendarDate { time.Date.parse("2027-{day}") else never }

pub fn away(name: BreakName, first: Str, last: Str, child_id: Text? = none) -> BreakDetails {
  BreakDetails { name, first_day: in_2027(first), last_day: in_2027(last), child_id }
}

pub fn spring() -> BreakDetails { away("Spring", "03-22", "04-02") }

pub fn set_target(parent: TestClient, child: Climber, target: CalendarDate?) {
  was = parent.send(Server.progress.one(child.child_id, child.book.id)).target
  _ = parent.send(Server.climbs.set_target(child.child_id, child.book.id, Edit.of(was, target)))
}

pub fn break_names(parent: TestClient) -> List<Text> {
  parent.send(Server.breaks.list()).map(it => it.details.name)
}

// ## Reading a forecast
// None of these waits, so after someone else's change, give the page three seconds to follow it.

// The days to go, the finish date and the target's verdict, on a child's book or on each card.
pub fn forecast(tab: BrowserTab) -> List<Text> {
  tab.texts(css(".stats > :first-child dd, .summary > *, .target .badge"))
}

pub fn targets(tab: BrowserTab) -> List<Text> { tab.texts(css(".target span:not(.badge)")) }
pub fn advice(tab: BrowserTab) -> List<Text> { tab.texts(css(".advice")) }
pub fn chapter_dates(tab: BrowserTab) -> List<Text> { tab.texts(css(".chapters .dates")) }

// ## Reading a hill

// How far up the drawing each dot is, in whole percents.
pub fn dot_percents(tab: BrowserTab) -> List<Int> {
  dots = List.filled_by(tab.count(css(".strip")), i => css(".strip:nth-child({i + 1}) .dot"))
  dots.filter(dot => tab.count(dot) == 1).map(dot => {
    style = tab.attribute(dot, "style") else never
    (style.cut(':').1 else never).cut('%').0.cut('.').0.trim().to_int() else never
  })
}

pub fn grounds(tab: BrowserTab) -> List<Text> {
  List.filled_by(
    tab.count(css(".hill rect")),
    i => tab.attribute(css(".hill rect:nth-child({i + 1})"), "class") else never,
  )
}
