// What each rule in state.stet means. Each function compares the State before a change with the
// one after it.
part of state

fn only_own_profile(before: State, after: State, user_id: Str) -> Bool {
  after.profiles.all_changes(before.profiles, (id, _, _) => id == user_id)
}

// If an address could change, someone could take over an invitation to a family.
fn same_addresses(before: State, after: State) -> Bool {
  after.profiles.all_changes(
    before.profiles,
    (_, was, now) => was is none or now is none or was?.address == now?.address,
  )
}

fn same_books(before: State, after: State) -> Bool {
  after.books.all_changes(before.books, (_, _, _) => false)
}

fn same_reports(before: State, after: State) -> Bool {
  after.reports.all_changes(before.reports, (_, _, _) => false)
}

fn only_own_children(before: State, after: State, family: Text?) -> Bool {
  after.children.all_old_rows(before.children, row => row.owner == family)
    and after.children.all_new_values(before.children, row => row.owner, owner => owner == family)
}

fn only_own_climbs(before: State, after: State, family: Text?) -> Bool {
  after.climbs.all_old_rows(before.climbs, row => row.owner == family)
    and after.climbs.all_new_values(before.climbs, row => row.owner, owner => owner == family)
}

fn only_own_reports(before: State, after: State, family: Text?) -> Bool {
  after.reports.all_old_rows(before.reports, row => row.owner == family)
    and after.reports.all_new_values(before.reports, row => row.owner, owner => owner == family)
}

// A parent who goes can't touch the breaks, except to delete those of a family that's left empty.
fn only_own_calendar(before: State, after: State, user_id: Str) -> Bool {
  after.calendars.all_changes(before.calendars, (family_id, _, calendar) => match calendar {
    some(saved) => saved.owner == family_id and after.family_of(user_id) == family_id
    none => before.family_of(user_id) == family_id and after.parent_count(family_id) == 0
  })
}

// A family that had no parents is a new one, which needs no invitation.
fn only_invited_join(before: State, after: State, user_id: Str) -> Bool {
  after.parents.all_changes(before.parents, (id, _, parent) => {
    joined = parent else return true
    id == user_id
      and (before.parent_count(joined.family_id) == 0
        or before.is_invited_to_family(id, joined.family_id))
  })
}

fn only_own_family_invitations(before: State, after: State, family: Text?) -> Bool {
  after.family_invitations.all_changes(
    before.family_invitations,
    ((_, family_id), _, sent) => sent is none or family_id == family,
  )
}

// This tests only an invitation that's being sent, so one stays open when its sender stops being
// first.
fn only_first_parent_invites(
  before: State,
  after: State,
  user_id: Str,
  accounts: members.Members,
) -> Bool {
  after.family_invitations.all_changes(before.family_invitations, ((_, family_id), _, sent) => {
    if sent is none { return true }
    sender = after.parents.get(user_id) else return false
    accounts.get(user_id)?.disabled != true
      and after.parents.all_with_key(it => it.family, family_id).to_list().all(((id, other)) => {
        sender.joined <= other.joined or accounts.get(id)?.disabled == true
      })
  })
}

// If an invitation outlasted its sender, they could get back in through whoever accepted it.
fn senders_are_parents(before: State, after: State) -> Bool {
  sent_by_parents = after.family_invitations.all_changes(
    before.family_invitations,
    ((_, family_id), _, sent) => {
      after.family_of((sent else return true).sender_id) == family_id
    },
  )

  none_left_behind = after.parents.all_changes(before.parents, (id, was, _) => {
    was is none or after.family_invitations.count_by(it => it.sender, id) == 0
  })

  sent_by_parents and none_left_behind
}

fn only_active_senders(before: State, after: State, accounts: members.Members) -> Bool {
  after.parents.all_changes(before.parents, (id, _, parent) => {
    newcomer = parent else return true
    address = before.address_of(id) else return true
    invitation = before.family_invitations.get((address, newcomer.family_id)) else return true
    accounts.get(invitation.sender_id)?.disabled != true
  })
}

fn only_own_parents(before: State, after: State, user_id: Str) -> Bool {
  after.parents.all_old_rows(before.parents, it => it.family_id == before.family_of(user_id))
}

fn only_later_parents(before: State, after: State, user_id: Str) -> Bool {
  after.parents.all_changes(before.parents, (id, was, _) => {
    gone = was else return true
    id == user_id or (before.parents.get(user_id) is some(remover) and remover.joined < gone.joined)
  })
}

fn newcomers_come_last(before: State, after: State) -> Bool {
  after.parents.all_changes(before.parents, (_, _, parent) => {
    newcomer = parent else return true
    after.comes_last(newcomer)
  })
}

fn State.comes_last(self, newcomer: Parent) -> Bool {
  claim result == every id: Text {
    if @parents.row(id) is some(other) and other.family_id == newcomer.family_id {
      other.joined <= newcomer.joined
    }
  }

  @parents_of(newcomer.family_id).all(it => it.joined <= newcomer.joined)
}

// This tests only a family that a parent goes from, so a coordinator can disable its last one.
fn children_stay_reachable(before: State, after: State, accounts: members.Members) -> Bool {
  after.parents.all_old_rows(before.parents, gone => {
    staying = after.parents.all_with_key(it => it.family, gone.family_id).keys()
    after.child_count(gone.family_id) == 0 or staying.any(id => accounts.get(id)?.disabled != true)
  })
}

// These two test only a new row, so a family that's already over a limit can edit what it has.
fn few_children(before: State, after: State) -> Bool {
  after.children.all_new_values(
    before.children,
    child => child.owner,
    family_id => after.child_count(family_id) <= rows.max_children,
  )
}

fn few_family_invitations(before: State, after: State) -> Bool {
  after.family_invitations.all_changes(before.family_invitations, ((_, family_id), was, now) => {
    now is none
      or was is not none
      or after.family_invitation_count(family_id) <= rows.max_family_invitations
  })
}

// ## Invariants

fn children_have_parents(before: State, after: State) -> Bool {
  added_to_family =
    after.children.all_new_values(before.children, it => it.owner, id => after.parent_count(id) > 0)
  none_abandoned = after.parents.all_old_rows(before.parents, it => {
    after.parent_count(it.family_id) > 0 or after.child_count(it.family_id) == 0
  })

  added_to_family and none_abandoned
}

fn calendars_have_parents(before: State, after: State) -> Bool {
  added_to_family = after.calendars.all_changes(
    before.calendars,
    (family_id, _, calendar) => calendar is none or after.parent_count(family_id) > 0,
  )
  none_abandoned = after.parents.all_old_rows(before.parents, it => {
    after.parent_count(it.family_id) > 0 or not after.calendars.has(it.family_id)
  })

  added_to_family and none_abandoned
}

fn climbs_belong(before: State, after: State) -> Bool {
  after.climbs.all_changes(
    before.climbs,
    (key, _, climb) => after.fits_climb(key, climb else return true),
  )
}

fn reports_belong(before: State, after: State) -> Bool {
  after.reports.all_changes(
    before.reports,
    (key, _, report) => after.fits_report(key, report else return true),
  )
}

fn State.all_rows_fit(self) -> Bool {
  claim if result { @is_valid() }

  @climbs.all().to_list().all(((key, climb)) => @fits_climb(key, climb))
    and @reports.all().to_list().all(((key, report)) => @fits_report(key, report))
}

fn State.fits_climb(self, key: ClimbKey, climb: Private<Climb>) -> Bool {
  (child_id, book_id) = key
  @books.has(book_id) and @children.get(child_id)?.owner == climb.owner
}

fn State.fits_report(self, key: ReportKey, report: Private<Outcome>) -> Bool {
  (child_id, book_id, chapter_id) = key
  @has_chapter(book_id, chapter_id) and @climbs.get((child_id, book_id))?.owner == report.owner
}

fn books_keep_reports(before: State, after: State) -> Bool {
  after.books.all_changes(before.books, (id, old_book, _) => {
    previous = old_book else return true
    (after.books.has(id) or after.climber_count(id) == 0)
      and previous.chapters.all(
        it => after.report_count(it.id) == 0 or after.has_chapter(id, it.id)
      )
  })
}

fn no_climbs_left(before: State, after: State) -> Bool {
  after.children.all_changes(
    before.children,
    (id, _, child) => child is not none or after.climbs.count_under(id) == 0,
  )
}

fn no_reports_left(before: State, after: State) -> Bool {
  after.climbs.all_changes(
    before.climbs,
    (key, _, climb) => climb is not none or after.reports.count_under(key) == 0,
  )
}
