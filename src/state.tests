// These tests break each rule in `State.rules` on purpose. The mutations never do, so nothing else
// would notice if a rule were weakened or removed.
import ../share/book_details { BookDetails }

const coordinator = Role.coordinator.rank()

fn book_with(chapter_ids: [Str]) -> Book {
  Book {
    details: BookDetails { title: "Algebra", subject: :math },
    chapters: chapter_ids.map(id => rows.Chapter { id, title: "A chapter" }),
  }
}

fn parent_in(family_id: Str) -> Parent { Parent { family_id, joined: Moment.epoch() } }

fn climb_for(family_id: Str) -> Private<Climb> {
  Private(family_id, Climb { weekdays: [:monday, :friday] })
}

fn calendar_for(family_id: Str) -> Private<Calendar> { Private(family_id, Calendar { breaks: [] }) }
fn skip_for(family_id: Str) -> Private<Outcome> { Private(family_id, Outcome.skipped) }

// Ann is one of the Oaks, whose child is Wren. Bo is one of the Elms, and Cy has no family.
// Di has been invited to the Oaks. Flo joined the Yews after Ed, who has invited Cy.
fn sample_state() -> State {
  var db = State {}
  db.books.insert("algebra", book_with(["one", "two"]))
  db.parents.insert("ann", parent_in("oaks"))
  db.parents.insert("bo", parent_in("elms"))
  db.parents.insert("ed", parent_in("yews"))
  db.parents.insert("flo", Parent { family_id: "yews", joined: Moment.epoch() + 1h })
  db.profiles.insert("di", Profile("Di", "di@example.com"))
  db.family_invitations.insert(("di@example.com", "oaks"), FamilyInvitation { sender_id: "ann" })
  db.family_invitations.insert(("cy@example.com", "yews"), FamilyInvitation { sender_id: "ed" })
  db.children.insert("wren", Private("oaks", Child { label: "Wren" }))
  db.climbs.insert(("wren", "algebra"), climb_for("oaks"))
  db.reports.insert(("wren", "algebra", "one"), skip_for("oaks"))
  db.calendars.insert("yews", calendar_for("yews"))
  db
}

// Returns whether the rules let `user_id` make this edit to the sample.
fn is_allowed(user_id: Str, role: Int = 0, make_edit: fn(edit State)) -> Bool {
  var tx = saved_state.fake_tx(user_id, Moment.epoch(), role)
  is_allowed_from(sample_state(), edit tx, make_edit)
}

// The same, for a test that needs other rows or accounts to begin with.
fn is_allowed_from(before: State, edit tx: saved_state.Tx, make_edit: fn(edit State)) -> Bool {
  var after = copy before
  make_edit(edit after)
  saved_state.run_rules(before, after, edit tx)
  tx.broken_rule is none  // It's an Error, whose text() is the rule's message, or else its name.
}

// Adds a family whose parents have accounts, and joined in that order. Returns their ids by name.
fn add_firs(
  edit db: State,
  edit tx: saved_state.Tx,
  names: [Str],
  disabled: Str,
) -> Map<Text, Text> {
  var ids = Map<Text, Text>()
  for place, name in names {
    id = members.add_account(edit tx, "{name}@example.com", members.no_password(), database).id
    if name == disabled {
      members.disable(edit tx, id, members.allowed_by_app(), database)
    }

    db.parents.insert(id, Parent { family_id: "firs", joined: Moment.epoch() + 1h * place })
    ids[name] = id
  }

  ids
}

test "only a coordinator can set someone else's name" {
  expect is_allowed("ann", db => db.profiles.put("ann", Profile("Ann", "ann@example.com")))
  expect not is_allowed("bo", db => db.profiles.put("ann", Profile("Ann", "ann@example.com")))
  expect is_allowed(
    "bo",
    Role.coordinator.rank(),
    db => db.profiles.put("ann", Profile("Ann", "ann@example.com")),
  )
}

test "only a coordinator can change a book" {
  id = each("algebra", "another")
  expect is_allowed("cy", coordinator, db => db.books.put(id, book_with(["one", "two", "three"])))
  expect not is_allowed("cy", db => db.books.put(id, book_with(["one", "two", "three"])))
}

test "only its family can change a child" {
  (id, outsider) = (each("wren", "another"), each("bo", "cy"))
  robin = Child { label: "Robin" }
  expect is_allowed("ann", db => db.children.put(id, Private("oaks", robin)))
  expect not is_allowed(
    outsider,
    Role.admin.rank(),
    db => db.children.put(id, Private("oaks", robin)),
  )
  expect not is_allowed(outsider, db => db.children.put("wren", Private("elms", robin)))
  expect not is_allowed(outsider, db => db.children.remove("wren"))
}

test "nobody gets into a family uninvited" {
  expect is_allowed("di", db => db.parents.put("di", parent_in("oaks")))
  expect not is_allowed("di", db => db.parents.put("di", parent_in("elms")))
  expect not is_allowed("ann", db => db.parents.put("di", parent_in("oaks")))
  expect is_allowed("cy", db => db.parents.put("cy", parent_in("firs")))
  expect not is_allowed(each("ann", "cy"), db => db.parents.put("cy", parent_in("oaks")))
}

test "only its family can change a child's books" {
  slower = Private("oaks", Climb { weekdays: [:monday] })
  expect is_allowed("ann", db => db.climbs.put(("wren", "algebra"), slower))
  expect not is_allowed("bo", db => db.climbs.put(("wren", "algebra"), slower))
  expect not is_allowed("bo", db => db.climbs.put(("wren", "algebra"), climb_for("elms")))
}

test "only its family can report for a child" {
  key: ReportKey = ("wren", "algebra", "two")
  expect is_allowed("ann", db => db.reports.put(key, skip_for("oaks")))
  expect not is_allowed("bo", db => db.reports.put(key, skip_for(each("oaks", "elms"))))
  expect not is_allowed("bo", coordinator, db => db.reports.remove(("wren", "algebra", "one")))
}

test "only its family can change its breaks, and they stay when a parent leaves" {
  expect is_allowed("ann", db => db.calendars.put("oaks", calendar_for("oaks")))
  owner = each("oaks", "elms")
  expect not is_allowed(
    "bo",
    Role.admin.rank(),
    db => db.calendars.put("oaks", calendar_for(owner)),
  )
  expect not is_allowed("ann", db => db.calendars.put("oaks", calendar_for("elms")))
  expect not is_allowed("bo", Role.admin.rank(), db => db.calendars.remove("yews"))
  expect not is_allowed("flo", db => {
    db.remove_parent("flo")
    db.calendars.remove("yews")
  })
}

test "a family's breaks go with its last parent" {
  var before = sample_state(), tx = saved_state.fake_tx("bo", Moment.epoch())
  before.calendars.insert("elms", calendar_for("elms"))
  is_deleted = each(true, false)
  leaves = is_allowed_from(before, edit tx, db => {
    db.remove_parent("bo")
    if is_deleted { db.calendars.remove("elms") }
  })

  expect leaves == is_deleted
}

test "climbs and reports are of books and chapters that exist" {
  expect not is_allowed("ann", db => db.climbs.put(("wren", "botany"), climb_for("oaks")))
  expect not is_allowed("ann", db => db.reports.put(("wren", "algebra", "ten"), skip_for("oaks")))
}

test "a start finds a climb or a report that has lost what it belongs to" {
  var db = sample_state()
  expect db.all_rows_fit()
  match each("child", "climb", "chapter") {
    "child" => db.children.remove("wren")
    "climb" => db.climbs.remove(("wren", "algebra"))
    else => db.books.put("algebra", book_with(["two"]))
  }

  expect not db.all_rows_fit()
}

test "no change to a book loses a climb or a report" {
  expect is_allowed("cy", coordinator, db => db.books.put("algebra", book_with(["one"])))
  expect not is_allowed("cy", coordinator, db => db.books.put("algebra", book_with(["two"])))
  expect not is_allowed("cy", coordinator, db => db.books.remove("algebra"))
}

test "a coordinator's change to a book can't take even their own child's report with it" {
  expect not is_allowed("ann", coordinator, db => {
    db.books.put("algebra", book_with(["two"]))
    db.reports.remove(("wren", "algebra", "one"))
  })
}

test "a removed child or climb leaves nothing behind" {
  expect is_allowed("ann", db => db.remove_climb("wren", "algebra"))
  expect is_allowed("ann", db => db.remove_child("wren"))
  expect not is_allowed("ann", db => db.climbs.remove(("wren", "algebra")))
  expect not is_allowed("ann", db => db.children.remove("wren"))
}

test "an account's address never changes" {
  expect not is_allowed(
    "di",
    coordinator,
    db => db.profiles.put("di", Profile("Di", "ed@example.com")),
  )
}

test "only its parents can invite to a family" {
  sent = FamilyInvitation { sender_id: "bo" }
  expect is_allowed("bo", db => db.family_invitations.put(("cy@example.com", "elms"), sent))
  expect not is_allowed("bo", db => db.family_invitations.put(("cy@example.com", "oaks"), sent))
}

test "only the earliest parent who isn't disabled can invite" {
  (sender, disabled) = (each("gus", "hal"), each("gus", "hal", "nobody"))
  var before = sample_state(), tx = saved_state.fake_tx("nobody", Moment.epoch())
  ids = add_firs(edit before, edit tx, ["gus", "hal"], disabled)
  saved_state.act_as(edit tx, ids[sender])
  sent = FamilyInvitation { sender_id: ids[sender] }
  invites = is_allowed_from(
    before,
    edit tx,
    db => db.family_invitations.put(("cy@example.com", "firs"), sent),
  )
  expect invites == (sender == if disabled == "gus" { "hal" } else { "gus" })
}

test "only their family can remove a parent, and not if its children would have none" {
  expect is_allowed("bo", db => db.parents.remove("bo"))
  expect not is_allowed("ann", db => db.parents.remove(each("ann", "bo")))
}

test "a parent can go only if the children keep one who isn't disabled" {
  (disabled, has_child) = (each("gus", "nobody"), each(true, false))
  var before = sample_state(), tx = saved_state.fake_tx("nobody", Moment.epoch())
  ids = add_firs(edit before, edit tx, ["gus", "hal"], disabled)
  if has_child {
    before.children.insert("kit", Private("firs", Child { label: "Kit" }))
  }

  saved_state.act_as(edit tx, ids["hal"])
  leaves = is_allowed_from(before, edit tx, db => db.remove_parent(ids["hal"]))
  expect leaves == (disabled == "nobody" or not has_child)
}

test "a parent can't join ahead of the others, or remove one who came first" {
  early = Parent { family_id: "oaks", joined: Moment.epoch() - 1h }
  expect not is_allowed("di", db => db.parents.put("di", early))
  expect is_allowed(each("ed", "flo"), db => db.parents.remove("flo"))
  expect not is_allowed("flo", db => db.remove_parent("ed"))
}

test "an invitation can't name an outsider as its sender, or outlast its sender" {
  key: FamilyInvitationKey = ("cy@example.com", "yews")
  expect not is_allowed("ed", db => db.family_invitations.put(key, FamilyInvitation {
    sender_id: "bo",
  }))

  expect is_allowed("ed", db => db.remove_parent("ed"))
  expect not is_allowed("ed", db => db.parents.remove("ed"))
}

test "nobody gets in by an invitation whose sender is disabled" {
  disabled = each("gus", "nobody")
  var before = sample_state(), tx = saved_state.fake_tx("di", Moment.epoch())
  sender_id = add_firs(edit before, edit tx, ["gus"], disabled)["gus"]
  before.family_invitations.insert(("di@example.com", "firs"), FamilyInvitation { sender_id })
  joins = is_allowed_from(before, edit tx, db => db.parents.put("di", parent_in("firs")))
  expect joins == (disabled == "nobody")
}

test "a family can reach each of its limits, but not pass it" {
  extra = each(0, 1)

  // The Elms start with no children and no invitations.
  adds_children = is_allowed("bo", db => {
    for i in 0..rows.max_children + extra {
      db.children.put("child {i}", Private("elms", Child { label: "Child" }))
    }
  })

  invites = is_allowed("bo", db => {
    for i in 0..rows.max_family_invitations + extra {
      db.family_invitations.put(("{i}@example.com", "elms"), FamilyInvitation { sender_id: "bo" })
    }
  })

  expect adds_children == (extra == 0) and invites == (extra == 0)
}

test "a family that was over a limit before it came in can still rename and remove children" {
  var before = sample_state(), tx = saved_state.fake_tx("bo", Moment.epoch())
  for i in 0..rows.max_children + 5 {
    before.children.put("child {i}", Private("elms", Child { label: "Child" }))
  }

  expect is_allowed_from(before, edit tx, db => {
    db.children.put("child 0", Private("elms", Child { label: "Ash" }))
    db.remove_child("child 1")
  })
}
