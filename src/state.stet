// What the server saves, and the rules that it follows. Rows are held in memory, and each change is
// synced to a log on disk before the reply is sent.
part relations
part state_invariants
part state_rules
part valid_state

import server/members
import server/private_rows { Private }
import server/saved_state
import server/store
import ../share/study_days { Outcome }
import ./roles { Role }
import ./rows {
  Book, Calendar, Child, ChildIndexes, Climb, ClimbIndexes, ClimbKey, FamilyInvitation,
  FamilyInvitationIndexes, FamilyInvitationKey, Parent, ParentIndexes, Profile, ProfileIndexes,
  ReportIndexes, ReportKey,
}

pub type State {
  pub books: store.Table<Text, Book> = store.Table(),  // by id

  // These two are by user id.
  pub profiles: store.Table<Text, Profile, store.InMemory, ProfileIndexes> = store.Table(),
  pub parents: store.Table<Text, Parent, store.InMemory, ParentIndexes> = store.Table(),

  pub family_invitations: FamilyInvitations = store.Table(),

  // The owner of each of these rows is a family. Children are by id.
  pub children: store.Table<Text, Private<Child>, store.InMemory, ChildIndexes> = store.Table(),
  pub climbs: store.Table<ClimbKey, Private<Climb>, store.InMemory, ClimbIndexes> = store.Table(),
  pub reports: store.Table<ReportKey, Private<Outcome>, store.InMemory, ReportIndexes> =
    store.Table(),
  pub calendars: store.Table<Text, Private<Calendar>> = store.Table(),  // by family id
}

type FamilyInvitations =
  store.Table<FamilyInvitationKey, FamilyInvitation, store.InMemory, FamilyInvitationIndexes>

// A table has to keep the name that it was first saved under.
pub State is store.Tables { family_invitations as "invitations" }

pub const database = saved_state.Database<State>.new()

// Users sign in with an email address that they've shown is theirs. Their session is in a cookie.
pub const store_options: saved_state.Options = saved_state.Options {
  members: members.Options {
    token_transport: :cookie,
    names: :confirmed_emails,
    // So that an admin who leaves can be removed by another.
    top_role: Role.admin.rank(),
  },
}

pub State is saved_state.Stored {
  keeps_members = true
  keeps_jobs = true
  staff_role = Role.coordinator.rank()  // The lowest rank for an export that takes `Staff`.

  // This runs after every change, whichever mutation or job made it. If a rule is broken,
  // nothing is saved. The rules themselves are in state_rules.stet.
  fn rules(before: State, after: State, edit tx: saved_state.Tx) {
    // A new table won't compile until it's listed here, as a reminder to give it a rule.
    State {
      books: _,
      profiles: _,
      parents: _,
      family_invitations: _,
      children: _,
      climbs: _,
      reports: _,
      calendars: _,
    } = after

    account_rules(before, after, edit tx)
    book_rules(before, after, edit tx)
    private_row_rules(before, after, edit tx)
    family_invitation_rules(before, after, edit tx)
    joining_rules(before, after, edit tx)
    removal_rules(before, after, edit tx)

    // Every mutation leaves the rows valid, without a guard's help.
    if not tx.skips_proof {
      proved require if before.is_valid() { after.is_valid() }
    }
  }

  // These are also tested on the rows that a new release starts with.
  fn invariants(before: State, after: State, edit checks: saved_state.Checks) {
    kept_parent_for_children =
      checks.keeps_rule("children have a parent", children_have_parents(before, after))
    proved require kept_parent_for_children

    kept_parent_for_breaks =
      checks.keeps_rule("breaks have a parent", calendars_have_parents(before, after))
    proved require kept_parent_for_breaks

    checks.guard_rule("a climb's book and child exist", climbs_belong(before, after))
    checks.guard_rule("a report's chapter and climb exist", reports_belong(before, after))
    checks.guard_rule("a book keeps its climbs and reports", books_keep_reports(before, after))
    checks.guard_rule("a removed child leaves no climbs", no_climbs_left(before, after))
    checks.guard_rule("a removed climb leaves no reports", no_reports_left(before, after))

    // Invalid rows can't come from an earlier release or a backup either. At a start `before` is
    // empty, so the guards above test every row, but the prover can only see that from a walk.
    starts_valid = before.children.size() > 0 or after.all_rows_fit()
    checks.guard_rule("its first rows are valid", starts_valid)
    proved require if before.is_valid() and checks.have_passed() and starts_valid {
      after.is_valid()
    }
  }
}
