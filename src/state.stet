// What the server saves, and the rules that it follows. Rows are held in memory, and each change is
// synced to a log on disk before the reply is sent.
part relations
part state_rules
part valid_state

import server/members
import server/private_rows { Private }
import server/saved_state
import server/store
import ../share/study_days { Outcome }
import ./roles { Role }
import ./rows {
  Book, Calendar, Child, ChildIndexes, Climb, ClimbIndexes, ClimbKey, FamilyInvitation,
  FamilyInvitationIndexes, FamilyInvitationKey, Parent, ParentIndexes, Profile, ProfileIndexes,
  ReportIndexes, ReportKey,
}

pub type State {
  pub books: store.Table<Text, Book> = store.Table(),  // by id

  // These two are by user id.
  pub profiles: store.Table<Text, Profile, store.InMemory, ProfileIndexes> = store.Table(),
  pub parents: store.Table<Text, Parent, store.InMemory, ParentIndexes> = store.Table(),

  pub family_invitations: FamilyInvitations = store.Table(),

  // The owner of each of these rows is a family. Children are by id.
  pub children: store.Table<Text, Private<Child>, store.InMemory, ChildIndexes> = store.Table(),
  pub climbs: store.Table<ClimbKey, Private<Climb>, store.InMemory, ClimbIndexes> = store.Table(),
  pub reports: store.Table<ReportKey, Private<Outcome>, store.InMemory, ReportIndexes> =
    store.Table(),
  pub calendars: store.Table<Text, Private<Calendar>> = store.Table(),  // by family id
}

type FamilyInvitations =
  store.Table<FamilyInvitationKey, FamilyInvitation, store.InMemory, FamilyInvitationIndexes>

// A table has to keep the name that it was first saved under.
pub State is store.Tables { family_invitations as "invitations" }

pub const database = saved_state.Database<State>.new()

// Users sign in with an email address that they've shown is theirs. Their session is in a cookie.
pub const store_options: saved_state.Options = saved_state.Options {
  members: members.Options {
    token_transport: :cookie,
    names: :confirmed_emails,
    // So that an admin who leaves can be removed by another.
    top_role: Role.admin.rank(),
  },
}

pub State is saved_state.Stored {
  keeps_members = true
  keeps_jobs = true
  staff_role = Role.coordinator.rank()  // The lowest rank for an export that takes `Staff`.

  // This runs after every change, whichever mutation or job made it. If a rule is broken,
  // nothing is saved. Each `proved require` is also proved for every mutation.
  fn rules(before: State, after: State, edit tx: saved_state.Tx) {
    // A new table won't compile until it's listed here, as a reminder to give it a rule.
    State {
      books: _,
      profiles: _,
      parents: _,
      family_invitations: _,
      children: _,
      climbs: _,
      reports: _,
      calendars: _,
    } = after

    is_coordinator = tx.role >= Role.coordinator.rank()
    family = after.family_of(tx.user_id)

    kept_names = tx.keeps_rule(
      "only a coordinator can set someone else's name",
      only_own_profile(before, after, tx.user_id) or is_coordinator,
    )
    proved require kept_names

    kept_addresses =
      tx.keeps_rule("an account's address never changes", same_addresses(before, after))
    proved require kept_addresses

    kept_books = tx.keeps_rule(
      "only a coordinator can change a book",
      same_books(before, after) or is_coordinator,
    )
    proved require kept_books

    kept_apart = tx.keeps_rule(
      "a change to a book leaves every report alone",
      same_books(before, after) or same_reports(before, after),
    )
    proved require kept_apart

    kept_children =
      tx.keeps_rule("only its family can change a child", only_own_children(before, after, family))
    proved require kept_children

    kept_calendars = tx.keeps_rule(
      "only its family can change a break",
      only_own_calendar(before, after, tx.user_id),
    )
    proved require kept_calendars

    kept_joining =
      tx.keeps_rule("nobody joins a family uninvited", only_invited_join(before, after, tx.user_id))
    proved require kept_joining

    kept_inviting = tx.keeps_rule(
      "only its parents invite to a family",
      only_own_family_invitations(before, after, family),
    )
    proved require kept_inviting

    kept_first_inviting = tx.keeps_rule(
      "only its first parent invites to a family",
      only_first_parent_invites(before, after, tx.user_id, tx.members),
    )
    proved require kept_first_inviting

    kept_parents = tx.keeps_rule(
      "only their family removes a parent",
      only_own_parents(before, after, tx.user_id),
    )
    proved require kept_parents

    kept_seniority = tx.keeps_rule(
      "a newer parent can't take a family over",
      only_later_parents(before, after, tx.user_id) and newcomers_come_last(before, after),
    )
    proved require kept_seniority

    kept_reachable = tx.keeps_rule(
      "a parent goes only if the children keep one who can sign in",
      children_stay_reachable(before, after, tx.members),
    )
    proved require kept_reachable

    kept_few_children =
      tx.keeps_rule("a family's children are limited", few_children(before, after))
    proved require kept_few_children

    kept_few_invitations =
      tx.keeps_rule("a family's invitations are limited", few_family_invitations(before, after))
    proved require kept_few_invitations

    tx.guard_rule("an invitation goes with its sender", senders_are_parents(before, after))

    // Disabling someone withdraws their invitations, but an earlier release may have left some.
    tx.guard_rule(
      "a disabled parent lets nobody in",
      only_active_senders(before, after, tx.members),
      message: "Whoever sent that invitation is no longer a member.",
    )

    own_climbs = only_own_climbs(before, after, family)
    tx.guard_rule("only its family can change a climb", own_climbs)
    own_reports = only_own_reports(before, after, family)
    tx.guard_rule("only its family can report for a child", own_reports)

    // Those two are proved from valid rows, which every mutation leaves without a guard's help.
    if not tx.skips_proof {
      proved require if before.is_valid() { own_climbs and own_reports }
      proved require if before.is_valid() { after.is_valid() }
    }
  }

  // These are also tested on the rows that a new release starts with.
  fn invariants(before: State, after: State, edit checks: saved_state.Checks) {
    kept_parents = checks.keeps_rule("children have a parent", children_have_parents(before, after))
    proved require kept_parents

    kept_owners = checks.keeps_rule("breaks have a parent", calendars_have_parents(before, after))
    proved require kept_owners

    checks.guard_rule("a climb's book and child exist", climbs_belong(before, after))
    checks.guard_rule("a report's chapter and climb exist", reports_belong(before, after))
    checks.guard_rule("a book keeps its climbs and reports", books_keep_reports(before, after))
    checks.guard_rule("a removed child leaves no climbs", no_climbs_left(before, after))
    checks.guard_rule("a removed climb leaves no reports", no_reports_left(before, after))

    // Invalid rows can't come from an earlier release or a backup either. At a start `before` is
    // empty, so the guards above test every row, but the prover can only see that from a walk.
    starts_valid = before.children.size() > 0 or after.all_rows_fit()
    checks.guard_rule("its first rows are valid", starts_valid)
    proved require if before.is_valid() and checks.have_passed() and starts_valid {
      after.is_valid()
    }
  }
}
