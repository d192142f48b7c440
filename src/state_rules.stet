// The rules that every change has to pass, by subject. Each group is followed by what its rules
// mean, in the same order, as functions that compare the State before a change with the one after.
//
// A rule that has a `proved require` is also proved for every mutation.
part of state

// ## Accounts

fn account_rules(before: State, after: State, edit tx: saved_state.Tx) {
  kept_names = tx.keeps_rule(
    "only a coordinator can set someone else's name",
    only_own_profile(before, after, tx.user_id) or is_coordinator(tx),
  )
  proved require kept_names

  kept_addresses =
    tx.keeps_rule("an account's address never changes", same_addresses(before, after))
  proved require kept_addresses
}

fn is_coordinator(tx: saved_state.Tx) -> Bool { tx.role >= Role.coordinator.rank() }

fn only_own_profile(before: State, after: State, user_id: Str) -> Bool {
  after.profiles.all_changes(before.profiles, (id, _, _) => id == user_id)
}

// If an address could change, someone could take over an invitation to a family.
fn same_addresses(before: State, after: State) -> Bool {
  after.profiles.all_changes(
    before.profiles,
    (_, was, now) => was is none or now is none or was?.address == now?.address,
  )
}

// ## Books

fn book_rules(before: State, after: State, edit tx: saved_state.Tx) {
  kept_books = tx.keeps_rule(
    "only a coordinator can change a book",
    same_books(before, after) or is_coordinator(tx),
  )
  proved require kept_books

  kept_reports = tx.keeps_rule(
    "a change to a book leaves every report alone",
    same_books(before, after) or same_reports(before, after),
  )
  proved require kept_reports
}

fn same_books(before: State, after: State) -> Bool {
  after.books.all_changes(before.books, (_, _, _) => false)
}

fn same_reports(before: State, after: State) -> Bool {
  after.reports.all_changes(before.reports, (_, _, _) => false)
}

// ## A family's children, climbs, reports and breaks

fn private_row_rules(before: State, after: State, edit tx: saved_state.Tx) {
  family = after.family_of(tx.user_id)

  kept_children = tx.keeps_rule(
    "only its family can change a child",
    only_own_rows(before.children, after.children, family),
  )
  proved require kept_children

  own_climbs = only_own_rows(before.climbs, after.climbs, family)
  tx.guard_rule("only its family can change a climb", own_climbs)
  own_reports = only_own_rows(before.reports, after.reports, family)
  tx.guard_rule("only its family can report for a child", own_reports)

  // Those two are proved from valid rows.
  if not tx.skips_proof {
    proved require if before.is_valid() { own_climbs and own_reports }
  }

  kept_calendars = tx.keeps_rule(
    "only its family can change a break",
    only_own_calendar(before, after, tx.user_id),
  )
  proved require kept_calendars

  kept_few_children = tx.keeps_rule("a family's children are limited", few_children(before, after))
  proved require kept_few_children
}

// Whether each row that was added, edited or removed is this family's, both before and after.
fn only_own_rows<K: store.SavedKey, T: Copy + Owned + Equal, I: store.Indexes<K, Private<T>>>(
  before: store.Table<K, Private<T>, store.InMemory, I>,
  after: store.Table<K, Private<T>, store.InMemory, I>,
  family: Text?,
) -> Bool {
  after.all_old_rows(before, row => row.owner == family)
    and after.all_new_values(before, row => row.owner, owner => owner == family)
}

// A parent who goes can't touch the breaks, except to delete those of a family that's left empty.
fn only_own_calendar(before: State, after: State, user_id: Str) -> Bool {
  after.calendars.all_changes(before.calendars, (family_id, _, calendar) => match calendar {
    some(saved) => saved.owner == family_id and after.family_of(user_id) == family_id
    none => before.family_of(user_id) == family_id and after.parent_count(family_id) == 0
  })
}

// This tests only a new row, so a family that's already over the limit can edit what it has.
fn few_children(before: State, after: State) -> Bool {
  after.children.all_new_values(
    before.children,
    child => child.owner,
    family_id => after.child_count(family_id) <= rows.max_children,
  )
}

// ## Inviting to a family

fn family_invitation_rules(before: State, after: State, edit tx: saved_state.Tx) {
  kept_inviting = tx.keeps_rule(
    "only its parents invite to a family",
    only_own_family_invitations(before, after, after.family_of(tx.user_id)),
  )
  proved require kept_inviting

  kept_first_inviting = tx.keeps_rule(
    "only its first parent invites to a family",
    only_first_parent_invites(before, after, tx.user_id, tx.members),
  )
  proved require kept_first_inviting

  kept_few_invitations =
    tx.keeps_rule("a family's invitations are limited", few_family_invitations(before, after))
  proved require kept_few_invitations

  tx.guard_rule("an invitation goes with its sender", senders_are_parents(before, after))
}

fn only_own_family_invitations(before: State, after: State, family: Text?) -> Bool {
  after.family_invitations.all_changes(
    before.family_invitations,
    ((_, family_id), _, sent) => sent is none or family_id == family,
  )
}

// This tests only an invitation that's being sent, so one stays open when its sender stops being
// first.
fn only_first_parent_invites(
  before: State,
  after: State,
  user_id: Str,
  accounts: members.Members,
) -> Bool {
  after.family_invitations.all_changes(before.family_invitations, ((_, family_id), _, sent) => {
    if sent is none { return true }
    sender = after.parents.get(user_id) else return false
    accounts.get(user_id)?.disabled != true
      and after.parents.all_with_key(it => it.family, family_id).to_list().all(((id, other)) => {
        sender.joined <= other.joined or accounts.get(id)?.disabled == true
      })
  })
}

// As with children, this tests only a new row.
fn few_family_invitations(before: State, after: State) -> Bool {
  after.family_invitations.all_changes(before.family_invitations, ((_, family_id), was, now) => {
    now is none
      or was is not none
      or after.family_invitation_count(family_id) <= rows.max_family_invitations
  })
}

// If an invitation outlasted its sender, they could get back in through whoever accepted it.
fn senders_are_parents(before: State, after: State) -> Bool {
  sent_by_parents = after.family_invitations.all_changes(
    before.family_invitations,
    ((_, family_id), _, sent) => {
      after.family_of((sent else return true).sender_id) == family_id
    },
  )

  none_left_behind = after.parents.all_changes(before.parents, (id, was, _) => {
    was is none or after.family_invitations.count_by(it => it.sender, id) == 0
  })

  sent_by_parents and none_left_behind
}

// ## Joining a family

fn joining_rules(before: State, after: State, edit tx: saved_state.Tx) {
  kept_joining =
    tx.keeps_rule("nobody joins a family uninvited", only_invited_join(before, after, tx.user_id))
  proved require kept_joining

  // Disabling someone withdraws their invitations, but an earlier release may have left some.
  tx.guard_rule(
    "a disabled parent lets nobody in",
    only_active_senders(before, after, tx.members),
    message: "Whoever sent that invitation is no longer a member.",
  )
}

// A family that had no parents is a new one, which needs no invitation.
fn only_invited_join(before: State, after: State, user_id: Str) -> Bool {
  after.parents.all_changes(before.parents, (id, _, parent) => {
    joined = parent else return true
    id == user_id
      and (before.parent_count(joined.family_id) == 0
        or before.is_invited_to_family(id, joined.family_id))
  })
}

fn only_active_senders(before: State, after: State, accounts: members.Members) -> Bool {
  after.parents.all_changes(before.parents, (id, _, parent) => {
    newcomer = parent else return true
    address = before.address_of(id) else return true
    invitation = before.family_invitations.get((address, newcomer.family_id)) else return true
    accounts.get(invitation.sender_id)?.disabled != true
  })
}

// ## Leaving a family, or being removed

fn removal_rules(before: State, after: State, edit tx: saved_state.Tx) {
  kept_removal_in_family = tx.keeps_rule(
    "only their family removes a parent",
    removes_only_own_parents(before, after, tx.user_id),
  )
  proved require kept_removal_in_family

  kept_seniority = tx.keeps_rule(
    "a newer parent can't take a family over",
    removes_only_self_or_later_parents(before, after, tx.user_id)
      and newcomers_come_last(before, after),
  )
  proved require kept_seniority

  kept_reachable = tx.keeps_rule(
    "a parent goes only if the children keep one who can sign in",
    children_stay_reachable(before, after, tx.members),
  )
  proved require kept_reachable
}

fn removes_only_own_parents(before: State, after: State, user_id: Str) -> Bool {
  after.parents.all_old_rows(before.parents, it => it.family_id == before.family_of(user_id))
}

fn removes_only_self_or_later_parents(before: State, after: State, user_id: Str) -> Bool {
  after.parents.all_changes(before.parents, (id, was, _) => {
    gone = was else return true
    id == user_id or (before.parents.get(user_id) is some(remover) and remover.joined < gone.joined)
  })
}

fn newcomers_come_last(before: State, after: State) -> Bool {
  after.parents.all_changes(before.parents, (_, _, parent) => {
    newcomer = parent else return true
    after.comes_last(newcomer)
  })
}

fn State.comes_last(self, newcomer: Parent) -> Bool {
  claim result == every id: Text {
    if @parents.row(id) is some(other) and other.family_id == newcomer.family_id {
      other.joined <= newcomer.joined
    }
  }

  @parents_of(newcomer.family_id).all(it => it.joined <= newcomer.joined)
}

// This tests only a family that a parent goes from, so a coordinator can disable its last one.
fn children_stay_reachable(before: State, after: State, accounts: members.Members) -> Bool {
  after.parents.all_old_rows(before.parents, gone => {
    staying = after.parents.all_with_key(it => it.family, gone.family_id).keys()
    after.child_count(gone.family_id) == 0 or staying.any(id => accounts.get(id)?.disabled != true)
  })
}
