// A family's children. Nobody outside the family sees any of this.
import calls { Edit, Seen }
import server/backend { Tx, User }
import server/private_rows { Private }
import ./access
import ./breaks
import ./rows
import ./state { State }

pub type Label = rows.Label

pub data Child { key id: Text, label: Label }

// Gives them in the order that they were added.
export query list(user: User, db: State) -> List<Child> {
  access.child_ids(db, user).map(id => Child { id, label: access.child(db, user, id).label })
}

export mutation add(user: User, edit db: State, edit tx: Tx, label: Label) -> Text {
  id = tx.new_id()
  check_label_is_free(db, user, id, label)
  family_id = db.family_or_new(edit tx)
  if db.child_count(family_id) >= rows.max_children {
    fail calls.invalid("A family can have up to {rows.max_children} children.")
  }

  db.children.insert(id, Private(family_id, rows.Child { label }))
  id
}

export mutation rename(user: User, edit db: State, id: Text, change: Edit<Label>) -> Label {
  label = change.over(access.child(db, user, id).label)
  check_label_is_free(db, user, id, label)
  db.children.put(id, Private(access.family_id(db, user), rows.Child { label }))
  label
}

export mutation remove(user: User, edit db: State, seen: Seen<Child>) {
  // Their brothers and sisters keep their places, their books and their reports.
  claim if succeeds {
    db.children.row(seen.value.id) is none
      and db.children.differs_only_at(old db.children, seen.value.id)
  }

  claim every key: rows.ClimbKey {
    if key.0 != seen.value.id { identical(db.climbs.row(key), (old db).climbs.row(key)) }
  }

  claim every key: rows.ReportKey {
    if key.0 != seen.value.id { identical(db.reports.row(key), (old db).reports.row(key)) }
  }

  // The breaks that were theirs alone go, and the family's other breaks stay.
  claim if succeeds {
    access.saved_breaks(db, user)
      == access.saved_breaks(old db, user).filter(it => it.details.child_id != seen.value.id)
  }

  id = seen.value.id
  seen.check_unchanged(Child { id, label: access.child(db, user, id).label })
  db.remove_child(id)
  breaks.forget_child(user, edit db, id)
}

// A child who was added twice would be compared with their own reports.
fn check_label_is_free(db: State, user: User, id: Str, label: Str) {
  wanted = rows.name_key(label)
  holders = list(user, db).filter(child => rows.name_key(child.label) == wanted)

  // A child can keep their label, even if an earlier release let another have it too.
  if not holders.is_empty() and holders.all(child => child.id != id) {
    fail calls.invalid("Your family already has a child with that label.", field: "label")
  }
}
