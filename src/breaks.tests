import test_tabs { BrowserTab, css }
import server/scenarios
import ./children { Child }
import ./family
import ./fixtures {
  away, break_names, joined, other_parent, own_id, send_family_invitation, signed_in, spring,
}
import ./main { play }

with scenarios

test "any parent adds, changes and removes the family's breaks, which are listed by first day" {
  play(() => {
    ann = joined("ann")
    (id, bo) = (ann.send(Server.breaks.add(spring())), other_parent(ann, "bo"))
    _ = bo.send(Server.breaks.add(away("Grandma", "03-31", "04-06")))
    _ = bo.send(Server.breaks.add(away("Term off", "02-25", "06-01")))
    expect break_names(ann) == ["Term off", "Spring", "Grandma"]

    summer = away("Summer", "06-07", "08-29")
    _ = bo.send(Server.breaks.update(id, Edit.of(spring(), summer)))
    expect break_names(ann) == ["Term off", "Grandma", "Summer"]

    // Ann's screen is behind.
    expect ann.send(
      Server.breaks.update(id, Edit.of(spring(), away("Fair", "05-01", "05-01")))
    ) fails e and e.code == "changed_elsewhere"
    expect ann.send(Server.breaks.remove(Seen.of(Break { id, details: spring() }))) fails e
      and e.code == "changed_elsewhere"
    ann.send(Server.breaks.remove(Seen.of(Break { id, details: summer })))
    expect break_names(bo) == ["Term off", "Grandma"]
  })
}

test "a family can have 100 breaks, and can still change one" {
  play(() => {
    ann = joined("ann")
    ids = List.filled_by(100, _ => ann.send(Server.breaks.add(spring())))
    expect other_parent(ann, "cy").send(Server.breaks.add(spring())) fails e
      and e.message == "A family can have up to 100 breaks."
    _ = joined("bo").send(Server.breaks.add(spring()))

    _ = ann.send(Server.breaks.update(ids[99], Edit.of(spring(), away("Fair", "03-05", "03-05"))))
    expect break_names(ann) == ["Fair"] + List<Text>.filled(99, "Spring")
  })
}

test "removing a child removes just the breaks that are theirs alone" {
  play(() => {
    ann = joined("ann")
    (wren, jo) = (ann.send(Server.children.add("Wren")), ann.send(Server.children.add("Jo")))
    camp = away("Camp", "05-10", "05-14", child_id: jo)
    for details in [spring(), camp, away("Choir", "06-01", "06-02", child_id: wren)] {
      _ = ann.send(Server.breaks.add(details))
    }

    ann.send(Server.children.remove(Seen.of(Child { id: jo, label: "Jo" })))
    expect break_names(ann) == ["Spring", "Choir"]
    expect ann.send(Server.breaks.add(camp)) fails e and e.kind is :not_found
  })
}

test "neither another parent nor an admin can see or change a break, or give one to the child" {
  play(() => {
    ann = joined("ann")
    for_wren = away("Camp", "05-10", "05-14", child_id: ann.send(Server.children.add("Wren")))
    id = ann.send(Server.breaks.add(spring()))
    for outsider in [joined("bo"), signed_in("admin")] {
      expect break_names(outsider).is_empty()
      own = outsider.send(Server.breaks.add(spring()))
      expect outsider.send(
        Server.breaks.update(id, Edit.of(spring(), away("Mine", "05-01", "05-01")))
      ) fails e and e.kind is :not_found
      expect outsider.send(Server.breaks.remove(Seen.of(Break { id, details: spring() }))) fails e
        and e.kind is :not_found
      expect outsider.send(Server.breaks.add(for_wren)) fails e and e.kind is :not_found
      expect outsider.send(Server.breaks.update(own, Edit.of(spring(), for_wren))) fails e
        and e.kind is :not_found
    }

    expect ann.send(Server.breaks.list()) == [Break { id, details: spring() }]
  })
}

test "nobody loses a break that they weren't warned of by accepting an invitation" {
  play(() => {
    (ann, bo) = (joined("ann"), joined("bo"))
    family_id = send_family_invitation(ann, "bo", bo)
    for _ in 0..2 {
      warned_of = bo.send(Server.family.invitations())[0].breaks_lost
      _ = bo.send(Server.breaks.add(spring()))
      expect bo.send(Server.family.accept(family_id, Seen.of(warned_of))) fails e
        and e.code == "changed_elsewhere"
    }

    expect break_names(bo) == ["Spring", "Spring"]

    // Now he would have to leave first, and the breaks would stay with Cy.
    _ = other_parent(bo, "cy")
    expect bo.send(Server.family.invitations())[0].breaks_lost == 0
  })
}

test "a break isn't logged or mailed" {
  play(() => {
    ann = joined("ann")
    since = scenarios.checkpoint()
    _ = ann.send(Server.breaks.add(away("Lisbon", "07-19", "07-30")))
    _ = other_parent(ann, "cy")
    scenarios.wait(1m)
    expect since.places_reached("Lisbon").is_empty() and since.places_reached("07-19").is_empty()
    expect since.places_reached("/_calls/breaks/add").has(:log)
  })
}

// ## Through the page

fn add_by_form(
  tab: BrowserTab,
  name: Str,
  first_day: Str,
  last_day: Str,
  whom: Str = "Every child",
) {
  tab.click("Add a break")
  tab.type("Name", name)
  tab.type("First day", first_day)
  tab.type("Last day", last_day)
  tab.type("For", whom)
  tab.click("Add")
}

fn listed(tab: BrowserTab) -> List<Text> {
  tab.texts(css(".breaks :is(.name, .badge, small)")).chunks(3).map(it => it.join(" | "))
}

test "a parent adds, changes and removes breaks on their screen" with test_tabs {
  play(() => {
    ann = joined("ann")
    _ = ann.send(Server.children.add("Wren"))
    tab = ann.open_tab("/")
    tab.click("Breaks")
    expect tab.screen().contains("Add your holidays and days off")
    add_by_form(tab, "Camp", "2027-05-10", "2027-05-14", whom: "Wren")
    add_by_form(tab, "Fair", "2027-03-05", "2027-03-05")
    expect listed(tab)
      == ["Fair | Every child | Mar 5, 2027", "Camp | Wren | May 10, 2027 to May 14, 2027"]

    tab.click("Change Camp")
    tab.type("First day", "2000-01-01")
    tab.type("Last day", "2099-12-31")
    tab.type("For", "Every child")
    tab.click("Save")
    expect listed(tab)
      == ["Camp | Every child | Jan 1, 2000 to Dec 31, 2099", "Fair | Every child | Mar 5, 2027"]

    tab.click("Remove Camp")
    tab.click("Remove")
    expect listed(tab) == ["Fair | Every child | Mar 5, 2027"]
  })
}

test "a break needs a short name, and days that are in order and in this century" with test_tabs {
  play(() => {
    tab = joined("ann").open_tab("/breaks")
    bad_name = "Enter a name of up to 40 characters."
    bad_day = "Enter a date from 2000 through 2099."
    refusals: List<(Text, Text, Text, Text)> = [
      ("Spring", "2027-04-02", "2027-04-01", "The last day can't be before the first."),
      (" \u{a0}", "2027-04-01", "2027-04-02", bad_name),
      ("é".repeat(41), "2027-04-01", "2027-04-02", bad_name),
      ("Spring", "2027-04-01", "2100-01-01", bad_day),
      ("Spring", "1999-12-31", "2027-04-02", bad_day),
    ]

    for (name, first_day, last_day, why) in refusals {
      add_by_form(tab, name, first_day, last_day)
      expect tab.texts(css(".field-error, .form-error")) == [why]
      tab.click("Cancel")
    }

    add_by_form(tab, "é".repeat(40), "2027-04-01", "2027-04-01")
    expect listed(tab) == ["{"é".repeat(40)} | Every child | Apr 1, 2027"]
  })
}

test "a parent who joins is warned and loses their own breaks, and leaves the family's behind"
    with test_tabs {
  play(() => {
    (ann, bo) = (joined("ann"), joined("bo"))
    id = ann.send(Server.breaks.add(spring()))
    _ = bo.send(Server.breaks.add(away("Fishing", "06-01", "06-04")))
    _ = send_family_invitation(ann, "bo", bo)
    tab = bo.open_tab("/")
    tab.click("Join ann")
    expect tab.screen().contains("That deletes your 1 break.")
    tab.click("Cancel")
    expect break_names(bo) == ["Fishing"]
    tab.click("Join ann")
    tab.click("Delete and join")
    tab.click("Breaks")
    expect listed(tab) == ["Spring | Every child | Mar 22, 2027 to Apr 2, 2027"]

    tab.click("Change Spring")
    tab.type("Name", "Easter")
    tab.click("Save")
    add_by_form(tab, "Fair", "2027-05-01", "2027-05-01")
    bo.send(Server.family.remove_parent(own_id(bo)))
    expect break_names(ann) == ["Easter", "Fair"] and break_names(bo).is_empty()
    easter = away("Easter", "03-22", "04-02")
    expect bo.send(Server.breaks.update(id, Edit.of(easter, spring()))) fails e
      and e.kind is :not_found
  })
}
