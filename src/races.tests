// These call several mutations at once on the real store, with its rules. With no server to start,
// each run is short, so they try far more orders than the races in family.tests and reports.tests.
import calls { CallError, Edit, Seen }
import cores
import error
import sim
import system
import server/backend { fake_user, Tx, User }
import server/members
import server/rules
import server/saved_state
import ../share/book_details { BookDetails }
import ../share/study_days { StudyDays }
import ./books
import ./breaks
import ./children
import ./climbs
import ./family
import ./fixtures { address, away, spring }
import ./medians { Figures }
import ./progress
import ./reports { Entry }
import ./roles
import ./rows
import ./state { database, State }

with system, Env = system.FakeEnv(), saved_state.Store = database.open(state.store_options)

type Mutation = fn(User, edit State, edit Tx) fails CallError | error.Error

// Returns false if the mutation refuses. If it breaks a rule, the test fails.
fn is_saved(name: Str, mutate: Mutation) -> Bool {
  database.change(rules.no_caller(), (db, tx) => {
    saved_state.act_as(edit tx, name)
    mutate(fake_user(name), edit db, edit tx)
  }) catch CallError(_) {
    return false
  }

  true
}

data Ids { family: Text, wren: Text }

// Ann and Bo are Wren's parents, and Ann has invited Cy.
fn start_family() -> Ids {
  for name in ["ann", "bo", "cy"] {
    expect is_saved(
      name,
      (_, db, _) => db.profiles.put(name, rows.Profile(name, "{name}@example.com")),
    )
  }

  expect is_saved("ann", (ann, db, tx) => { _ = children.add(ann, edit db, edit tx, "Wren") })
  ids = Ids { family: database.state().family_of("ann") else never, wren: children_of("ann")[0].id }

  expect is_saved("ann", (ann, db, tx) => family.invite(ann, edit db, edit tx, address("bo")))
  expect is_saved("bo", (bo, db, tx) => family.accept(bo, edit db, edit tx, ids.family, Seen.of(0)))
  expect is_saved("ann", (ann, db, tx) => family.invite(ann, edit db, edit tx, address("cy")))
  ids
}

fn children_of(name: Str) -> List<children.Child> {
  children.list(fake_user(name), database.state())
}

test "if three parents leave at once, just one of them stays with the children" {
  ids = start_family()
  expect is_saved("cy", (cy, db, tx) => family.accept(cy, edit db, edit tx, ids.family, Seen.of(0)))
  names = ["ann", "bo", "cy"]
  has_left = simulate(only: [], () => cores.map(names, name => {
    is_saved(name, (user, db, tx) => family.remove_parent(user, edit db, edit tx, name))
  }))

  expect has_left.count(it => it) == 2
  expect names.map(name => children_of(name).is_empty()) == has_left
}

test "if two parents leave at once and the third is disabled, just one of them goes" {
  ids = start_family()
  third = database.change(rules.no_caller(), (db, tx) => {
    id = members.add_account(edit tx, "cy@example.com", members.no_password(), database).id
    saved_state.act_as(edit tx, id)
    db.profiles.put(id, rows.Profile("cy", "cy@example.com"))
    id
  })

  expect is_saved(
    third,
    (cy, db, tx) => family.accept(cy, edit db, edit tx, ids.family, Seen.of(0)),
  )
  database.change(rules.no_caller(), (_, tx) => {
    members.disable(edit tx, third, members.allowed_by_app(), database)
  })

  names = ["ann", "bo"]
  has_left = simulate(only: [], () => cores.map(names, name => {
    is_saved(name, (user, db, tx) => family.remove_parent(user, edit db, edit tx, name))
  }))

  expect has_left.count(it => it) == 1
  expect names.map(name => children_of(name).is_empty()) == has_left
}

test "if an invitation is accepted as it's withdrawn, just one of those happens" {
  ids = start_family()
  saved = simulate(only: [], () => cores.map(["cy", "bo"], name => {
    is_saved(name, (user, db, tx) => if name == "cy" {
      family.accept(user, edit db, edit tx, ids.family, Seen.of(0))
    } else {
      family.withdraw(user, edit db, "cy@example.com")
    })
  }))

  expect saved[0] != saved[1]
  expect children_of("cy").is_empty() == saved[1]
}

test "if both parents add the same child at once, the family has them once" {
  _ = start_family()
  saved = simulate(only: [], () => cores.map(["ann", "bo"], name => {
    is_saved(name, (user, db, tx) => { _ = children.add(user, edit db, edit tx, "Ash") })
  }))

  expect saved.count(it => it) == 1
  expect children_of("bo").map(it => it.label) == ["Wren", "Ash"]
}

test "if both parents report a chapter at once, the median has just the report that was accepted" {
  ids = start_family()
  list_algebra()
  expect is_saved("ann", (ann, db, _) => climbs.start(ann, edit db, ids.wren, "algebra", [:monday]))
  seen =
    Seen.of(Entry { child_id: ids.wren, book_id: "algebra", chapter_id: "sets", outcome: none })
  attempts: List<(Text, StudyDays)> = [("ann", 3), ("bo", 5), ("ann", 7)]
  saved = simulate(only: [], () => cores.map(attempts, ((name, days)) => {
    is_saved(name, (user, db, _) => reports.finish(user, edit db, seen, days))
  }))

  expect saved.count(it => it) == 1
  (_, winning_days) = attempts[saved.find(true) else never]
  expect books.one(fake_user("cy"), database.state(), "algebra").chapters[0].figures
    == Figures { median: 10 * winning_days, finished: 1, skipped: 0 }
}

test "if both parents enter days so far as the weekdays change, one entry is saved and none lost" {
  ids = start_family()
  list_algebra()
  expect is_saved("ann", (ann, db, _) => climbs.start(ann, edit db, ids.wren, "algebra", [:monday]))
  attempts: List<(Text, StudyDays?)> = [("ann", 3), ("bo", 5), ("bo", none)]
  saved = simulate(only: [], () => cores.map(attempts, ((name, days)) => {
    is_saved(name, (user, db, _) => if days is none {
      _ = climbs.set_weekdays(user, edit db, ids.wren, "algebra", Edit.of([:monday], [:friday]))
    } else {
      _ = climbs.set_days_so_far(user, edit db, ids.wren, "algebra", "sets", Edit.of(none, days))
    })
  }))

  expect saved[0] != saved[1] and saved[2]
  wren = progress.one(fake_user("ann"), database.state(), ids.wren, "algebra")
  expect wren.weekdays == [:friday] and wren.stages[0].days_so_far == if saved[0] { 3 } else { 5 }
}

test "if breaks are added as a child is removed, the family's are kept and the child's aren't" {
  ids = start_family()
  wanted = [
    spring(),
    away("Camp", "05-10", "05-14", child_id: ids.wren),
    away("Fair", "06-01", "06-01"),
  ]
  _ = simulate(only: [], () => cores.map([0, 1, 2, 3], turn => {
    is_saved(["ann", "bo"][turn % 2], (user, db, tx) => match wanted.get(turn) {
      some(details) => { _ = breaks.add(user, edit db, edit tx, details) }
      none =>
        children.remove(user, edit db, Seen.of(children.Child { id: ids.wren, label: "Wren" }))
    })
  }))

  expect breaks.list(fake_user("bo"), database.state()).map(it => it.details.name)
    == ["Spring", "Fair"]
}

fn list_algebra() {
  book = rows.Book {
    details: BookDetails { title: "Algebra", subject: :math },
    chapters: [rows.Chapter { id: "sets", title: "Sets" }],
  }

  // Adding the first admin is a change that has an admin's role, and needs no request.
  Env.vars["ADMIN_EMAIL"] = "admin@example.com"
  Env.vars["ADMIN_PASSWORD"] = "a-password"
  sim.fast_hashes()
  members.add_admin_from_env_with(
    "ADMIN_EMAIL",
    "ADMIN_PASSWORD",
    database,
    roles.Role.admin.rank(),
    (draft, _) => { draft.state.books.insert("algebra", book) },
  )
}
