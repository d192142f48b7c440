// What the server saves, and the rules that it follows. Rows are held in memory, and each change is
// synced to a log on disk before the reply is sent.
import server/members
import server/private_rows { Private }
import server/saved_state
import server/store
import ../share/study_days { Outcome }
import ./roles { Role }
import ./rows {
  Book, Child, ChildIndexes, Climb, ClimbIndexes, ClimbKey, Parent, ParentIndexes, ReportIndexes,
  ReportKey,
}

// A form shows the message that follows each `where`.
pub type UserName = Text
  where not it.is_blank() and it.char_count() <= 100, "Enter a name of up to 100 characters."

pub type State {
  // By user id. Show these to others, and not email addresses.
  pub names: store.Table<Text, UserName> = store.Table(),
  pub books: store.Table<Text, Book> = store.Table(),  // by id

  // By user id.
  pub parents: store.Table<Text, Parent, store.InMemory, ParentIndexes> = store.Table(),

  // The owner of each of these rows is a family. Children are by id.
  pub children: store.Table<Text, Private<Child>, store.InMemory, ChildIndexes> = store.Table(),
  pub climbs: store.Table<ClimbKey, Private<Climb>, store.InMemory, ClimbIndexes> = store.Table(),
  pub reports: store.Table<ReportKey, Private<Outcome>, store.InMemory, ReportIndexes> =
    store.Table(),
}

pub State is store.Tables

pub const database = saved_state.Database<State>.new()

// Users sign in with an email address that they've shown is theirs. Their session is in a cookie.
pub const store_options: saved_state.Options = saved_state.Options {
  members: members.Options {
    token_transport: :cookie,
    names: :confirmed_emails,
    // So that an admin who leaves can be removed by another. Any admin can then demote or disable
    // the rest, so say that in your README.
    top_role: Role.admin.rank(),
  },
}

pub State is saved_state.Stored {
  keeps_members = true
  keeps_jobs = true
  staff_role = Role.coordinator.rank()  // The lowest rank for an export that takes `Staff`.

  // This runs after every change, whichever mutation, job or sign-up made it. If a rule is broken,
  // nothing is saved. To add a rule, copy one of these, and test it in state.tests.
  fn rules(before: State, after: State, edit tx: saved_state.Tx) {
    // A new table won't compile until it's listed here. Give it a rule, or write `name: _`.
    State { names, books, parents, children, climbs, reports } = after

    is_coordinator = tx.role >= Role.coordinator.rank()

    only_own_name = names.all_changes(before.names, (member_id, _, _) => member_id == tx.user_id)
    tx.guard_rule("only a coordinator can set someone else's name", only_own_name or is_coordinator)

    same_books = books.all_changes(before.books, (_, _, _) => false)
    kept_books = tx.keeps_rule("only a coordinator can change a book", same_books or is_coordinator)
    proved require kept_books

    family = after.family_of(tx.user_id)
    only_own_children = children.all_old_rows(before.children, row => row.owner == family)
      and children.all_new_values(before.children, row => row.owner, owner => owner == family)
    kept_children = tx.keeps_rule("only its family can change a child", only_own_children)
    proved require kept_children

    only_own_climbs = climbs.all_old_rows(before.climbs, row => row.owner == family)
      and climbs.all_new_values(before.climbs, row => row.owner, owner => owner == family)
    kept_climbs = tx.keeps_rule("only its family can change a child's books", only_own_climbs)
    proved require kept_climbs

    only_own_reports = reports.all_old_rows(before.reports, row => row.owner == family)
      and reports.all_new_values(before.reports, row => row.owner, owner => owner == family)
    kept_reports = tx.keeps_rule("only its family can report for a child", only_own_reports)
    proved require kept_reports

    only_welcome = parents.all_changes(before.parents, (id, _, parent) => {
      joined = parent else return true
      id == tx.user_id and before.parent_count(joined.family_id) == 0
    })

    kept_families = tx.keeps_rule("nobody gets into a family uninvited", only_welcome)
    proved require kept_families
  }

  // A reference takes two rules, since it can be broken from either end.
  fn invariants(before: State, after: State, edit checks: saved_state.Checks) {
    State { books, children, climbs, reports, .. } = after

    climbs_belong = climbs.all_changes(before.climbs, ((child_id, book_id), _, climb) => {
      climb is none or (books.has(book_id) and children.get(child_id)?.owner == climb?.owner)
    })

    checks.guard_rule("a climb is of a listed book, by one of the family's children", climbs_belong)

    reports_belong = reports.all_changes(
      before.reports,
      ((child_id, book_id, chapter_id), _, report) => {
        report is none
          or (after.has_chapter(book_id, chapter_id)
            and climbs.get((child_id, book_id))?.owner == report?.owner)
      },
    )
    checks.guard_rule("a report is of a chapter in one of the family's climbs", reports_belong)

    books_keep_reports = books.all_changes(before.books, (id, old_book, _) => {
      previous = old_book else return true
      (books.has(id) or after.climber_count(id) == 0)
        and previous.chapters.all(
          it => after.report_count(it.id) == 0 or after.has_chapter(id, it.id)
        )
    })

    checks.guard_rule("no change to a book loses a climb or a report", books_keep_reports)

    nothing_left_behind = children.all_changes(
      before.children,
      (id, _, _) => children.has(id) or climbs.count_under(id) == 0,
    )
      and climbs.all_changes(
        before.climbs,
        (key, _, _) => climbs.has(key) or reports.count_under(key) == 0,
      )
    checks.guard_rule("a removed child or climb leaves nothing behind", nothing_left_behind)
  }
}

fn State.has_chapter(self, book_id: Str, chapter_id: Str) -> Bool {
  @books.read(book_id, book => book.chapters.any(it => it.id == chapter_id)) == true
}

pub fn State.climber_count(self, book_id: Str) -> Int { @climbs.count_by(it => it.book, book_id) }

pub fn State.report_count(self, chapter_id: Str) -> Int {
  @reports.count_by(it => it.chapter, chapter_id)
}

// Someone has no family until they first need one.
pub fn State.family_of(self, user_id: Str) -> Text? { @parents.get(user_id)?.family_id }

pub fn State.parent_count(self, family_id: Str) -> Int {
  @parents.count_by(it => it.family, family_id)
}

// Returns the family of whoever is making this change, and starts one if they have none.
pub fn State.family_or_new(edit self, edit tx: saved_state.Tx) -> Text {
  if @family_of(tx.user_id) is some(existing) { return existing }
  family_id = tx.new_id()
  if @parent_count(family_id) != 0 { panic("a new id is never in use") }
  @parents.put(tx.user_id, Parent { family_id, joined: tx.now })
  family_id
}

// Removes one of this family's climbs, along with its reports.
pub fn State.remove_climb(edit self, family_id: Str, child_id: Str, book_id: Str) {
  for key in @reports.all().under((child_id, book_id)).keys() {
    if @reports.get(key)?.owner != family_id { panic("a report belongs to its child's family") }
    @reports.remove(key)
  }

  if @climbs.get((child_id, book_id))?.owner != family_id {
    panic("a climb belongs to its child's family")
  }

  @climbs.remove((child_id, book_id))
}
