import test_tabs { css }
import server/scenarios
import ./climbs
import ./fixtures { climber, gaps, joined, list_book, other_parent, signed_in }
import ./main { play }
import ./progress

with scenarios

fn add_by_form(tab: test_tabs.BrowserTab, label: Str) {
  tab.click("Add a child")
  tab.type("Label", label)
  tab.click("Add")
}

test "a parent adds, renames and removes a child" with test_tabs {
  play(() => {
    tab = joined("ann").open_tab("/")
    expect tab.is_visible("See the climbs ahead")
    add_by_form(tab, "Wren")
    add_by_form(tab, "Ash")
    tab.click("More for Ash")
    tab.click("Change label")
    tab.type("Label", "Wren")
    tab.click("Save")
    expect tab.screen().contains("Your family already has a child with that label.")
    tab.type("Label", "Asher")
    tab.click("Save")
    expect tab.texts(css(".child h2")) == ["Wren", "Asher"]

    tab.click("More for Wren")
    tab.click("Remove child")
    tab.click("Remove")
    expect tab.texts(css(".child h2")) == ["Asher"]
  })
}

test "a label can't be blank or a sibling's, but may be one that another family uses"
    with test_tabs {
  play(() => {
    _ = joined("bo").send(Server.children.add("Wren"))
    tab = joined("ann").open_tab("/")
    add_by_form(tab, "Wren")
    add_by_form(tab, " wren")
    expect tab.is_visible("Your family already has a child with that label.")
    tab.type("Label", " ")
    tab.click("Add")
    expect tab.is_visible("Enter a label of up to 40 characters.")
    tab.click("Cancel")
    expect tab.texts(css(".child h2")) == ["Wren"]
  })
}

test "a child isn't added again with two spaces or a no-break space" {
  play(() => {
    ann = joined("ann")
    _ = ann.send(Server.children.add("Mary Jo"))
    id = ann.send(Server.children.add("Wren"))
    twins: List<Label> = ["Mary  Jo", "Mary\u{a0}Jo"]
    for twin in twins {
      expect ann.send(Server.children.add(twin)) fails e
        and e.message == "Your family already has a child with that label."
      expect ann.send(Server.children.rename(id, Edit.of("Wren", twin))) fails e
        and e.message == "Your family already has a child with that label."
    }

    _ = ann.send(Server.children.add("MaryJo"))
  })
}

// Whether Ann may give this label to a child, when she has children with the `saved` ones.
fn is_free(saved: [Label], id: Str, label: Str) -> Bool {
  var db = State {}
  db.parents.insert("ann", rows.Parent { family_id: "oaks", joined: Moment.epoch() })
  for place, it in saved {
    db.children.insert("child {place}", Private("oaks", rows.Child { label: it }))
  }

  check_label_is_free(db, backend.fake_user("ann"), id, label) catch _ { return false }
  true
}

test "two labels are the same just when they have the same words" {
  saved_gap = each("", " ", "\u{a0}\t")
  for gap in gaps() {
    has_other_words = gap.is_empty() != saved_gap.is_empty()
    expect is_free(["Mary{saved_gap}Jo"], "new", "{gap}mary{gap}jo") == has_other_words
  }
}

test "children whose labels already differ only in spaces can be relabeled" {
  saved: List<Label> = ["Mary Jo", "Mary  Jo", "Wren"]
  expect is_free(saved, "child 1", each("Mary  Jo", "MARY  JO", "Jo"))
  expect not is_free(saved, "child 1", "Wren")
}

test "a family can have 30 children between its parents, and no more" {
  play(() => {
    ann = joined("ann")
    ids = List.filled_by(30, i => ann.send(Server.children.add("Child {i}")))
    expect other_parent(ann, "cy").send(Server.children.add("Wren")) fails e
      and e.message == "A family can have up to 30 children."
    _ = joined("bo").send(Server.children.add("Kit"))

    _ = ann.send(Server.children.rename(ids[0], Edit.of("Child 0", "Ash")))
    ann.send(Server.children.remove(Seen.of(Child { id: ids[0], label: "Ash" })))
    _ = ann.send(Server.children.add("Wren"))
  })
}

test "neither another parent nor an admin can see or change a child" {
  play(() => {
    id = joined("ann").send(Server.children.add("Wren"))
    for outsider in [joined("bo"), signed_in("admin")] {
      expect outsider.send(Server.children.list()).is_empty()
      _ = outsider.send(Server.children.add("Kit"))
      expect outsider.send(Server.children.rename(id, Edit.of("Wren", "Mine"))) fails e
        and e.kind is :not_found
      expect outsider.send(Server.children.remove(Seen.of(Child { id, label: "Wren" }))) fails e
        and e.kind is :not_found
    }
  })
}

test "a label isn't logged or mailed, even when a reply or a refused call has it" {
  play(() => {
    (ann, book) = (joined("ann"), list_book(signed_in("admin"), "Algebra", ["Sets"]))
    since = scenarios.checkpoint()
    id = climber(ann, "Juniper", book, "4").child_id
    expect ann.post_call(Server.climbs.start(id, book.id, [:monday])).contains("already started")
    expect ann.post_call(Server.children.add("Juniper")).status() == 400
    expect ann.post_call(Server.progress.one(id, book.id)).contains("Juniper")
    _ = other_parent(ann, "cy")
    scenarios.wait(1m)
    expect since.places_reached("Juniper").is_empty()
    expect since.places_reached("/_calls/children/add").has(:log)
  })
}
