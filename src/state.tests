// These tests break each rule in `State.rules` on purpose. The mutations never do, so nothing else
// would notice if a rule were weakened or removed.
import ../share/book_details { BookDetails }

const coordinator = Role.coordinator.rank()

fn book_with(chapter_ids: [Str]) -> Book {
  Book {
    details: BookDetails { title: "Algebra", subject: :math },
    chapters: chapter_ids.map(id => rows.Chapter { id, title: "A chapter" }),
  }
}

fn parent_in(family_id: Str) -> Parent { Parent { family_id, joined: Moment.epoch() } }

// Ann is one of the Oaks, whose child is Wren. Bo is one of the Elms, and Cy has no family.
fn sample_state() -> State {
  var db = State {}
  db.books.insert("algebra", book_with(["one", "two"]))
  db.parents.insert("ann", parent_in("oaks"))
  db.parents.insert("bo", parent_in("elms"))
  db.children.insert("wren", Private("oaks", Child { label: "Wren" }))
  db
}

// Returns whether the rules let `user_id` make this edit to the sample.
fn is_allowed(user_id: Str, role: Int = 0, make_edit: fn(edit State)) -> Bool {
  before = sample_state()
  var after = copy before, tx = saved_state.fake_tx(user_id, Moment.epoch(), role)
  make_edit(edit after)
  saved_state.run_rules(before, after, edit tx)
  tx.broken_rule is none  // It's an Error, whose text() is the rule's message, or else its name.
}

test "only a coordinator can set someone else's name" {
  expect is_allowed("ann", current => current.names.put("ann", "Ann"))
  expect not is_allowed("bo", current => current.names.put("ann", "Ann"))
  expect is_allowed("bo", Role.coordinator.rank(), current => current.names.put("ann", "Ann"))
}

test "only a coordinator can change a book" {
  id = each("algebra", "another")
  expect is_allowed("cy", coordinator, db => db.books.put(id, book_with(["one", "two", "three"])))
  expect not is_allowed("cy", db => db.books.put(id, book_with(["one", "two", "three"])))
}

test "only its family can change a child" {
  (id, outsider) = (each("wren", "another"), each("bo", "cy"))
  robin = Child { label: "Robin" }
  expect is_allowed("ann", db => db.children.put(id, Private("oaks", robin)))
  expect not is_allowed(
    outsider,
    Role.admin.rank(),
    db => db.children.put(id, Private("oaks", robin)),
  )
  expect not is_allowed(outsider, db => db.children.put("wren", Private("elms", robin)))
  expect not is_allowed(outsider, db => db.children.remove("wren"))
}

test "nobody gets into a family uninvited" {
  expect is_allowed("cy", db => db.parents.put("cy", parent_in("firs")))
  expect not is_allowed(each("ann", "cy"), db => db.parents.put("cy", parent_in("oaks")))
}
