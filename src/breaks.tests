import server/scenarios
import ./account { joined, signed_in }
import ./children { Child }
import ./family { other_parent }
import ./fixtures { away, break_names, spring }
import ./main { play }

with scenarios

test "any parent adds, changes and removes the family's breaks, which are listed by first day" {
  play(() => {
    ann = joined("ann")
    (id, bo) = (ann.send(Server.breaks.add(spring())), other_parent(ann, "bo"))
    _ = bo.send(Server.breaks.add(away("Grandma", "03-31", "04-06")))
    _ = bo.send(Server.breaks.add(away("Term off", "02-25", "06-01")))
    expect break_names(ann) == ["Term off", "Spring", "Grandma"]

    summer = away("Summer", "06-07", "08-29")
    _ = bo.send(Server.breaks.update(id, Edit.of(spring(), summer)))
    expect break_names(ann) == ["Term off", "Grandma", "Summer"]

    // Ann's screen is behind.
    expect ann.send(
      Server.breaks.update(id, Edit.of(spring(), away("Fair", "05-01", "05-01")))
    ) fails e and e.code == "changed_elsewhere"
    expect ann.send(Server.breaks.remove(Seen.of(Break { id, details: spring() }))) fails e
      and e.code == "changed_elsewhere"
    ann.send(Server.breaks.remove(Seen.of(Break { id, details: summer })))
    expect break_names(bo) == ["Term off", "Grandma"]
  })
}

test "a family can have 100 breaks, and can still change one" {
  play(() => {
    ann = joined("ann")
    ids = List.filled_by(100, _ => ann.send(Server.breaks.add(spring())))
    expect other_parent(ann, "cy").send(Server.breaks.add(spring())) fails e
      and e.message == "A family can have up to 100 breaks."
    _ = joined("bo").send(Server.breaks.add(spring()))

    _ = ann.send(Server.breaks.update(ids[99], Edit.of(spring(), away("Fair", "03-05", "03-05"))))
    expect break_names(ann) == ["Fair"] + List<Text>.filled(99, "Spring")
  })
}

test "removing a child removes just the breaks that are theirs alone" {
  play(() => {
    ann = joined("ann")
    (wren, jo) = (ann.send(Server.children.add("Wren")), ann.send(Server.children.add("Jo")))
    camp = away("Camp", "05-10", "05-14", child_id: jo)
    for details in [spring(), camp, away("Choir", "06-01", "06-02", child_id: wren)] {
      _ = ann.send(Server.breaks.add(details))
    }

    ann.send(Server.children.remove(Seen.of(Child { id: jo, label: "Jo" })))
    expect break_names(ann) == ["Spring", "Choir"]
    expect ann.send(Server.breaks.add(camp)) fails e and e.kind is :not_found
  })
}

test "neither another parent nor an admin can see or change a break, or give one to the child" {
  play(() => {
    ann = joined("ann")
    for_wren = away("Camp", "05-10", "05-14", child_id: ann.send(Server.children.add("Wren")))
    id = ann.send(Server.breaks.add(spring()))
    for outsider in [joined("bo"), signed_in("admin")] {
      expect break_names(outsider).is_empty()
      own = outsider.send(Server.breaks.add(spring()))
      expect outsider.send(
        Server.breaks.update(id, Edit.of(spring(), away("Mine", "05-01", "05-01")))
      ) fails e and e.kind is :not_found
      expect outsider.send(Server.breaks.remove(Seen.of(Break { id, details: spring() }))) fails e
        and e.kind is :not_found
      expect outsider.send(Server.breaks.add(for_wren)) fails e and e.kind is :not_found
      expect outsider.send(Server.breaks.update(own, Edit.of(spring(), for_wren))) fails e
        and e.kind is :not_found
    }

    expect ann.send(Server.breaks.list()) == [Break { id, details: spring() }]
  })
}

test "a break isn't logged or mailed" {
  play(() => {
    ann = joined("ann")
    since = scenarios.checkpoint()
    _ = ann.send(Server.breaks.add(away("Lisbon", "07-19", "07-30")))
    _ = other_parent(ann, "cy")
    scenarios.wait(1m)
    expect since.places_reached("Lisbon").is_empty() and since.places_reached("07-19").is_empty()
    expect since.places_reached("/_calls/breaks/add").has(:log)
  })
}
