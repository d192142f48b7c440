// The days on which a family doesn't study. They tell when the house is empty, so nobody outside
// the family sees any of this.
import calls { Edit, Seen }
import server/backend { Tx, User }
import server/private_rows { Private }
import ../share/calendar { Break, BreakDetails, max_breaks }
import ./access
import ./rows { Calendar }
import ./state { State }

// Gives them by first day.
export query list(user: User, db: State) -> List<Break> {
  claim succeeds and is_permutation(result, access.saved_breaks(db, user))
  claim succeeds and every i in 1..result.size {
    result[i - 1].details.first_day <= result[i].details.first_day
  }

  access.breaks(db, user).sorted_by(it => it.details.first_day)
}

export mutation add(user: User, edit db: State, edit tx: Tx, details: BreakDetails) -> Text {
  spec was = access.saved_breaks(old db, user)
  claim if succeeds and (old db).parents.row(user.id) is not none {
    access.saved_breaks(db, user) == was + [Break { id: result, details }]
  }

  claim if succeeds { is_for_own_children(db, user, details) }

  check_child(db, user, details)
  _ = db.family_or_new(edit tx)
  ours = access.breaks(db, user)
  if ours.size >= max_breaks {
    fail calls.invalid("A family can have up to {max_breaks} breaks.")
  }

  id = tx.new_id()
  save(user, edit db, ours + [Break { id, details }])
  id
}

export mutation update(
  user: User,
  edit db: State,
  id: Text,
  change: Edit<BreakDetails>,
) -> BreakDetails {
  spec was = access.saved_breaks(old db, user)
  claim if succeeds {
    any i in 0..was.size {
      was[i].id == id
        and access.saved_breaks(db, user) == was.with_item_at(i, Break { id, details: result })
    }
  }

  claim if succeeds { is_for_own_children(db, user, result) }

  var ours = access.breaks(db, user)
  index = access.break_index(ours, id)
  details = change.over(ours[index].details)
  check_child(db, user, details)
  ours[index].details = details
  save(user, edit db, ours)
  details
}

export mutation remove(user: User, edit db: State, seen: Seen<Break>) {
  claim if succeeds {
    access.saved_breaks(db, user)
      == access.saved_breaks(old db, user).filter(it => it.id != seen.value.id)
  }

  ours = access.breaks(db, user)
  seen.check_unchanged(ours[access.break_index(ours, seen.value.id)])
  save(user, edit db, ours.filter(it => it.id != seen.value.id))
}

// Removes the breaks that are for this child alone.
pub fn forget_child(user: User, edit db: State, child_id: Str) {
  claim if succeeds {
    access.saved_breaks(db, user)
      == access.saved_breaks(old db, user).filter(it => it.details.child_id != child_id)
  }

  ours = access.breaks(db, user)
  kept = ours.filter(it => it.details.child_id != child_id)
  if kept != ours { save(user, edit db, kept) }
}

fn check_child(db: State, user: User, details: BreakDetails) {
  if details.child_id is some(id) { _ = access.child(db, user, id) }
}

fn save(user: User, edit db: State, breaks: List<Break>) {
  family_id = access.family_id(db, user)
  db.calendars.put(family_id, Private(family_id, Calendar { breaks }))
}

// ## What the claims mean

spec fn is_for_own_children(db: State, user: User, details: BreakDetails) -> Bool {
  id = details.child_id else return true
  db.parents.row(user.id) is some(parent) and db.children.row(id)?.owner == parent.family_id
}
