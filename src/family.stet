// The parents who share a family's children, and how one joins or leaves.
//
// A *family invitation* asks a member to become one of those parents, and waits on their screen.
// The other kind, an account invitation, is in people.stet.
import calls { Seen }
import email { Email }
import server/backend { Tx, User }
import server/members { Members }
import ./access
import ./account
import ./state { database, State }
import ./rows

// Anyone can take any name, so it's the address that shows who a parent or a sender is.
pub data Parent {
  key id: Text,
  name: Text,
  address: Text,
  is_you: Bool,
  is_disabled: Bool,
  may_invite: Bool,
  may_remove: Bool,
}

// `invited` has the addresses of those who haven't answered yet.
pub data Family { parents: List<Parent>, invited: List<Text> }

// `breaks_lost` is how many of the user's own breaks would be deleted if they accepted.
pub data ReceivedFamilyInvitation {
  key family_id: Text,
  sender: Text,
  sender_address: Text,
  breaks_lost: Int,
}

// A query that takes `db` can't read the accounts, which say who is disabled.
export query ours(user: User) -> Family { shown(user, database.state(), database.members()) }

pub fn shown(user: User, db: State, accounts: Members) -> Family {
  first_id = access.first_parent(db, accounts, user)
  parents = access.parent_ids(db, user).map(id => Parent {
    id,
    name: account.name_of(db, id),
    address: db.address_of(id) else panic("a parent has a profile"),
    is_you: id == user.id,
    is_disabled: access.is_disabled(accounts, id),
    may_invite: id == first_id,
    may_remove: access.removal_refusal(db, user, id) is none,
  })

  Family { parents, invited: access.addresses_invited_to_family(db, user) }
}

export query invitations(user: User, db: State) -> List<ReceivedFamilyInvitation> {
  access.family_invitations_to(db, user).map(((key, invitation)) => {
    ReceivedFamilyInvitation {
      family_id: key.1,
      sender: account.name_of(db, invitation.sender_id),
      sender_address: db.address_of(invitation.sender_id) else panic("a sender has a profile"),
      breaks_lost: access.breaks_at_stake(db, user),
    }
  })
}

// This works whether or not the address has an account, so it can't be used to look for members.
export mutation invite(user: User, edit db: State, edit tx: Tx, to: Email) {
  if access.first_parent(db, tx.members, user) != user.id {
    fail calls.forbidden("Only your family's first parent can invite someone.")
  }

  address = rows.address_key("{to}")
  if access.parent_ids(db, user).any(id => db.address_of(id) == address) {
    fail calls.invalid("They're already in your family.", field: "to")
  }

  family_id = db.family_or_new(edit tx)
  key: rows.FamilyInvitationKey = (address, family_id)
  if not db.family_invitations.has(key)
      and db.family_invitation_count(family_id) >= rows.max_family_invitations {
    fail calls.invalid("A family can have up to {rows.max_family_invitations} open invitations.")
  }

  db.family_invitations.put(key, rows.FamilyInvitation { sender_id: user.id })
}

export mutation withdraw(user: User, edit db: State, address: Text) {
  claim if succeeds {
    (old db).parents.row(user.id) is some(parent)
      and ends_only(old db, db, (address, parent.family_id))
  }

  key: rows.FamilyInvitationKey = (address, access.family_id(db, user))
  if not db.family_invitations.has(key) {
    fail calls.not_found("That invitation has already been answered or withdrawn.")
  }

  db.family_invitations.remove(key)
}

// The user was told how many of their breaks would go, so this refuses if there are now more or
// fewer.
export mutation accept(
  user: User,
  edit db: State,
  edit tx: Tx,
  family_id: Text,
  breaks_lost: Seen<Int>,
) {
  // If the invitation stayed open, a parent who was removed could come back by it.
  claim if succeeds {
    (old db).profiles.row(user.id) is some(profile)
      and db.family_invitations.row((profile.address, family_id)) is none
  }

  // The newcomer comes last, and no other parent's place changes.
  claim if succeeds {
    db.parents.differs_only_at(old db.parents, user.id)
      and db.parents.row(user.id) is some(newcomer)
      and newcomer.family_id == family_id
      and every id: Text {
        if db.parents.row(id) is some(other) and other.family_id == family_id {
          other.joined <= newcomer.joined
        }
      }
  }

  // Nobody loses more breaks than they were warned of.
  claim if succeeds and access.saved_breaks(old db, user).size > 0 {
    access.saved_breaks(old db, user).size == breaks_lost.value
  }

  key = access.family_invitation_key(db, user, family_id)
  if db.family_of(user.id) is some(previous) {
    if previous == family_id { fail calls.invalid("You're already in that family.") }
    if db.parent_count(previous) > 1 {
      fail calls.invalid("Leave the family that you're in first.")
    }

    if db.child_count(previous) > 0 {
      fail calls.invalid(
        "Remove the children that you've added first, or invite the sender to your family instead."
      )
    }

    breaks_lost.check_unchanged(access.breaks_at_stake(db, user))
    db.calendars.remove(previous)
    tx.withhold_stored_responses(user.id)  // as in `remove_parent`, since this leaves a family too
  }

  db.remove_parent(user.id)
  db.family_invitations.remove(key)
  db.parents.put(user.id, rows.Parent { family_id, joined: db.joining_time(family_id, tx.now) })
}

export mutation decline(user: User, edit db: State, family_id: Text) {
  claim if succeeds {
    (old db).profiles.row(user.id) is some(profile)
      and ends_only(old db, db, (profile.address, family_id))
  }

  db.family_invitations.remove(access.family_invitation_key(db, user, family_id))
}

// A parent leaves by removing themselves.
export mutation remove_parent(user: User, edit db: State, edit tx: Tx, id: Text) {
  if access.removal_refusal(db, user, id) is some(reason) { fail calls.forbidden(reason) }

  // This isn't part of `may_remove`, so that the button stays, and whoever presses it is told why.
  if access.is_needed(db, tx.members, user, id) {
    fail calls.forbidden("You can't leave, since no other parent of your children can sign in.")
  }

  db.remove_parent(id)

  // The server keeps its replies for calls that are sent again, and those may have a label.
  tx.withhold_stored_responses(id)
}

// ## What the claims mean

// Whether that invitation has gone, and no other has changed.
spec fn ends_only(before: State, after: State, key: rows.FamilyInvitationKey) -> Bool {
  after.family_invitations.row(key) is none
    and after.family_invitations.differs_only_at(before.family_invitations, key)
}
