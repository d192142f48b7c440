// How the rows refer to one another, and the changes that take several tables.
part of state

fn State.has_chapter(self, book_id: Str, chapter_id: Str) -> Bool {
  claim result
    == (@books.row(book_id) is some(book) and book.chapters.any(it => it.id == chapter_id))

  @books.read(book_id, book => book.chapters.any(it => it.id == chapter_id)) == true
}

pub fn State.climber_count(self, book_id: Str) -> Int { @climbs.count_by(it => it.book, book_id) }

pub fn State.climb_keys(self, child_id: Str) -> List<ClimbKey> {
  claim every key: ClimbKey {
    result.has(key) == (key.0 == child_id and @climbs.row(key) is not none)
  }

  @climbs.all().under(child_id).keys()
}

pub fn State.report_count(self, chapter_id: Str) -> Int {
  @reports.count_by(it => it.chapter, chapter_id)
}

// Someone has no family until they first need one.
pub fn State.family_of(self, user_id: Str) -> Text? {
  // The rules and the mutations both call this, so only its own claim would notice a slip in it.
  claim if @parents.row(user_id) is some(parent) {
    result == parent.family_id
  } else {
    result is none
  }

  @parents.get(user_id)?.family_id
}

pub fn State.parent_count(self, family_id: Str) -> Int {
  claim (result == 0) == every id: Text { @parents.row(id)?.family_id != family_id }

  @parents.count_by(it => it.family, family_id)
}

pub fn State.child_count(self, family_id: Str) -> Int {
  claim (result == 0) == every id: Text { @children.row(id)?.owner != family_id }

  @children.count_by(it => it.family, family_id)
}

pub fn State.family_invitation_count(self, family_id: Str) -> Int {
  @family_invitations.count_by(it => it.family, family_id)
}

pub fn State.address_of(self, user_id: Str) -> Text? {
  claim result == @profiles.row(user_id)?.address

  @profiles.get(user_id)?.address
}

fn State.is_invited_to_family(self, user_id: Str, family_id: Str) -> Bool {
  @address_of(user_id) is some(address) and @family_invitations.has((address, family_id))
}

// A parent can remove those who joined later, so a newcomer has to come last even if the clock has
// been put back.
pub fn State.joining_time(self, family_id: Str, now: Moment) -> Moment {
  claim every id: Text {
    if @parents.row(id) is some(parent) and parent.family_id == family_id {
      parent.joined <= result
    }
  }

  latest = @parents_of(family_id).map(it => it.joined).max() else return now
  max(now, latest + 1ms)
}

fn State.parents_of(self, family_id: Str) -> List<Parent> {
  @parents.all_with_key(it => it.family, family_id).values()
}

// Whoever loses their access could otherwise get back in through someone whom they had invited.
pub fn State.withdraw_family_invitations_from(edit self, user_id: Str) {
  claim every key: FamilyInvitationKey {
    was = (old @family_invitations).row(key)
    @family_invitations.row(key) == if was?.sender_id == user_id { none } else { was }
  }

  sent = @family_invitations.all_with_key(it => it.sender, user_id).keys()
  for done, withdrawn in sent {
    invariant every key: FamilyInvitationKey {
      @family_invitations.row(key)
        == if sent[..done].has(key) { none } else { (old @family_invitations).row(key) }
    }

    @family_invitations.remove(withdrawn)
  }
}

pub fn State.remove_parent(edit self, user_id: Str) {
  @withdraw_family_invitations_from(user_id)
  @parents.remove(user_id)
}

// Returns the family of whoever is making this change, and starts one if they have none.
pub fn State.family_or_new(edit self, edit tx: saved_state.Tx) -> Text {
  if @family_of(tx.user_id) is some(existing) { return existing }
  family_id = tx.new_id()
  if @parent_count(family_id) != 0 { panic("a new id is never in use") }
  @parents.put(tx.user_id, Parent { family_id, joined: tx.now })
  family_id
}

// Removes a climb, along with its reports.
pub fn State.remove_climb(edit self, child_id: Str, book_id: Str) {
  _ = @reports.remove_range(:under((child_id, book_id)))
  @climbs.remove((child_id, book_id))
}

// Removes a child, along with their climbs and reports.
pub fn State.remove_child(edit self, child_id: Str) {
  _ = @reports.remove_range(:under(child_id))
  _ = @climbs.remove_range(:under(child_id))
  @children.remove(child_id)
}
