// What the server saves, and the rules that it follows. Rows are held in memory, and each change is
// synced to a log on disk before the reply is sent.
part relations

import server/members
import server/private_rows { Private }
import server/saved_state
import server/store
import ../share/study_days { Outcome }
import ./roles { Role }
import ./rows {
  Book, Child, ChildIndexes, Climb, ClimbIndexes, ClimbKey, Invitation, InvitationIndexes,
  InvitationKey, Parent, ParentIndexes, Profile, ReportIndexes, ReportKey,
}

pub type State {
  pub books: store.Table<Text, Book> = store.Table(),  // by id

  // These two are by user id.
  pub profiles: store.Table<Text, Profile> = store.Table(),
  pub parents: store.Table<Text, Parent, store.InMemory, ParentIndexes> = store.Table(),

  pub invitations: store.Table<InvitationKey, Invitation, store.InMemory, InvitationIndexes> =
    store.Table(),

  // The owner of each of these rows is a family. Children are by id.
  pub children: store.Table<Text, Private<Child>, store.InMemory, ChildIndexes> = store.Table(),
  pub climbs: store.Table<ClimbKey, Private<Climb>, store.InMemory, ClimbIndexes> = store.Table(),
  pub reports: store.Table<ReportKey, Private<Outcome>, store.InMemory, ReportIndexes> =
    store.Table(),
}

pub State is store.Tables

pub const database = saved_state.Database<State>.new()

// Users sign in with an email address that they've shown is theirs. Their session is in a cookie.
pub const store_options: saved_state.Options = saved_state.Options {
  members: members.Options {
    token_transport: :cookie,
    names: :confirmed_emails,
    // So that an admin who leaves can be removed by another. Any admin can then demote or disable
    // the rest, so say that in your README.
    top_role: Role.admin.rank(),
  },
}

pub State is saved_state.Stored {
  keeps_members = true
  keeps_jobs = true
  staff_role = Role.coordinator.rank()  // The lowest rank for an export that takes `Staff`.

  // This runs after every change, whichever mutation, job or sign-up made it. If a rule is broken,
  // nothing is saved. To add a rule, copy one of these, and test it in state.tests.
  fn rules(before: State, after: State, edit tx: saved_state.Tx) {
    // A new table won't compile until it's listed here. Give it a rule, or write `name: _`.
    State { books, profiles, parents, invitations, children, climbs, reports } = after

    is_coordinator = tx.role >= Role.coordinator.rank()

    only_own_name = profiles.all_changes(before.profiles, (id, _, _) => id == tx.user_id)
    tx.guard_rule("only a coordinator can set someone else's name", only_own_name or is_coordinator)

    // Otherwise someone could take over an invitation to a family.
    same_addresses = profiles.all_changes(
      before.profiles,
      (_, was, now) => was is none or now is none or was?.address == now?.address,
    )
    tx.guard_rule("an account's address never changes", same_addresses)

    same_books = books.all_changes(before.books, (_, _, _) => false)
    kept_books = tx.keeps_rule("only a coordinator can change a book", same_books or is_coordinator)
    proved require kept_books

    family = after.family_of(tx.user_id)
    only_own_children = children.all_old_rows(before.children, row => row.owner == family)
      and children.all_new_values(before.children, row => row.owner, owner => owner == family)
    kept_children = tx.keeps_rule("only its family can change a child", only_own_children)
    proved require kept_children

    only_own_climbs = climbs.all_old_rows(before.climbs, row => row.owner == family)
      and climbs.all_new_values(before.climbs, row => row.owner, owner => owner == family)
    kept_climbs = tx.keeps_rule("only its family can change a child's books", only_own_climbs)
    proved require kept_climbs

    only_own_reports = reports.all_old_rows(before.reports, row => row.owner == family)
      and reports.all_new_values(before.reports, row => row.owner, owner => owner == family)
    kept_reports = tx.keeps_rule("only its family can report for a child", only_own_reports)
    proved require kept_reports

    only_welcome = parents.all_changes(before.parents, (id, _, parent) => {
      joined = parent else return true
      id == tx.user_id
        and (before.parent_count(joined.family_id) == 0 or before.is_invited(id, joined.family_id))
    })

    kept_families = tx.keeps_rule("nobody gets into a family uninvited", only_welcome)
    proved require kept_families

    only_own_invitations = invitations.all_changes(
      before.invitations,
      ((_, family_id), _, sent) => sent is none or family_id == family,
    )
    kept_invitations =
      tx.keeps_rule("only its parents can invite to a family", only_own_invitations)
    proved require kept_invitations

    only_own_parents =
      parents.all_old_rows(before.parents, it => it.family_id == before.family_of(tx.user_id))
    kept_parents = tx.keeps_rule("only their family can remove a parent", only_own_parents)
    proved require kept_parents
  }

  // A reference takes two rules, since it can be broken from either end.
  fn invariants(before: State, after: State, edit checks: saved_state.Checks) {
    State { books, parents, children, climbs, reports, .. } = after

    no_orphans = children.all_new_values(
      before.children,
      it => it.owner,
      id => after.parent_count(id) > 0,
    )
      and parents.all_old_rows(before.parents, it => {
        after.parent_count(it.family_id) > 0 or after.child_count(it.family_id) == 0
      })

    kept_no_orphans = checks.keeps_rule("a family that has children has a parent", no_orphans)
    proved require kept_no_orphans

    climbs_belong = climbs.all_changes(before.climbs, ((child_id, book_id), _, climb) => {
      climb is none or (books.has(book_id) and children.get(child_id)?.owner == climb?.owner)
    })

    checks.guard_rule("a climb is of a listed book, by one of the family's children", climbs_belong)

    reports_belong = reports.all_changes(
      before.reports,
      ((child_id, book_id, chapter_id), _, report) => {
        report is none
          or (after.has_chapter(book_id, chapter_id)
            and climbs.get((child_id, book_id))?.owner == report?.owner)
      },
    )
    checks.guard_rule("a report is of a chapter in one of the family's climbs", reports_belong)

    books_keep_reports = books.all_changes(before.books, (id, old_book, _) => {
      previous = old_book else return true
      (books.has(id) or after.climber_count(id) == 0)
        and previous.chapters.all(
          it => after.report_count(it.id) == 0 or after.has_chapter(id, it.id)
        )
    })

    checks.guard_rule("no change to a book loses a climb or a report", books_keep_reports)

    nothing_left_behind = children.all_changes(
      before.children,
      (id, _, _) => children.has(id) or climbs.count_under(id) == 0,
    )
      and climbs.all_changes(
        before.climbs,
        (key, _, _) => climbs.has(key) or reports.count_under(key) == 0,
      )
    checks.guard_rule("a removed child or climb leaves nothing behind", nothing_left_behind)
  }
}
