import tasks
import test_tabs { css, wait }
import server/scenarios { TestClient }
import ./account
import ./children
import ./fixtures {
  address, joined, other_parent, own_id, send_family_invitation, signed_in, small_coop,
}
import ./main { play }
import ./people
import ./progress
import ./reports

with scenarios

// Ann has added Wren, and then invited Bo, who accepted.
fn ann_and_bo() -> (TestClient, TestClient) {
  ann = joined("ann")
  _ = ann.send(Server.children.add("Wren"))
  (ann, other_parent(ann, "bo"))
}

fn set_disabled(id: Str, is_disabled: Bool) {
  signed_in("admin").send(Server.people.set_disabled(id, is_disabled))
}

// Disables Ann for long enough that the next parent can invite. Returns her, signed in again.
fn while_disabled(ann: TestClient, meanwhile: fn()) -> TestClient {
  id = own_id(ann)
  set_disabled(id, true)
  meanwhile()
  set_disabled(id, false)
  signed_in("ann")
}

fn labels(parent: TestClient) -> List<Text> {
  parent.send(Server.children.list()).map(it => it.label)
}

test "a second parent shares the children from when they accept until they're removed" {
  play(() => {
    (coop, cy) = (small_coop(), joined("cy"))
    reading = Server.progress.one(coop.wren.child_id, coop.book.id)
    accepting = Server.family.accept(send_family_invitation(coop.ann, "CY", cy), Seen.of(0))
    expect cy.send(reading) fails e and e.kind is :not_found
    cy.send(accepting)
    expect cy.send(reading).days_left == 33
    cy.send(Server.reports.skip(coop.wren.seen(3)))
    expect coop.ann.send(Server.reports.finish(coop.wren.seen(3), 2)) fails e
      and e.code == "changed_elsewhere"

    coop.ann.send(Server.family.remove_parent(own_id(cy)))
    expect cy.send(reading) fails e and e.kind is :not_found
    expect cy.send(accepting) fails e and e.message == "That invitation is no longer open."
  })
}

test "a later parent can't invite, so can't let a removed one back in" {
  play(() => {
    ((ann, bo), cy) = (ann_and_bo(), joined("cy"))
    expect bo.send(Server.family.invite(address("cy"))) fails e and e.kind is :forbidden
    expect cy.send(Server.family.invitations()).is_empty()

    cy.send(Server.family.accept(send_family_invitation(ann, "cy", cy), Seen.of(0)))
    ann.send(Server.family.remove_parent(own_id(bo)))
    expect cy.send(Server.family.invite(address("bo"))) fails e and e.kind is :forbidden
    expect bo.send(Server.family.invitations()).is_empty() and labels(bo).is_empty()
  })
}

test "the right to invite passes on while the first parent is disabled, and when they leave" {
  play(() => {
    ((earlier_ann, bo), cy) = (ann_and_bo(), joined("cy"))
    ann = while_disabled(earlier_ann, () => bo.send(Server.family.invite(address("cy"))))
    inviting = Server.family.invite(address("di"))
    expect bo.send(inviting) fails e and e.kind is :forbidden
    ann.send(inviting)
    cy.send(Server.family.accept(cy.send(Server.family.invitations())[0].family_id, Seen.of(0)))
    expect labels(cy) == ["Wren"]

    ann.send(Server.family.remove_parent(own_id(ann)))
    bo.send(inviting)
    expect cy.send(inviting) fails e and e.kind is :forbidden
    cy.send(Server.family.withdraw("di@example.com"))
  })
}

test "an invitation is only for its address, and goes with its sender" {
  play(() => {
    (earlier_ann, di, stranger) = (joined("ann"), joined("di"), signed_in("admin"))
    cy = other_parent(earlier_ann, "cy")
    ann = while_disabled(earlier_ann, () => cy.send(Server.family.invite(address("di"))))
    accepting = Server.family.accept(di.send(Server.family.invitations())[0].family_id, Seen.of(0))
    expect stranger.send(accepting) fails e and e.kind is :not_found
    ann.send(Server.family.remove_parent(own_id(cy)))
    expect di.send(accepting) fails e and e.kind is :not_found
  })
}

test "disabling a parent withdraws their invitations for good, and nobody else's" {
  play(() => {
    (earlier_ann, di) = (joined("ann"), joined("di"))
    cy = other_parent(earlier_ann, "cy")
    ann = while_disabled(earlier_ann, () => cy.send(Server.family.invite(address("di"))))
    ann.send(Server.family.invite(address("ed")))
    cy_id = own_id(cy)
    accepting = Server.family.accept(di.send(Server.family.invitations())[0].family_id, Seen.of(0))
    for is_disabled in [true, false] {
      set_disabled(cy_id, is_disabled)
      expect di.send(accepting) fails e and e.message == "That invitation is no longer open."
      expect ann.send(Server.family.ours()).invited == ["ed@example.com"]
    }

    expect ann.send(Server.family.ours()).parents.map(it => it.name) == ["ann", "cy"]
  })
}

test "a parent can leave no more than 20 invitations open, and can then still be removed" {
  play(() => {
    earlier_ann = joined("ann")
    cy = other_parent(earlier_ann, "cy")
    ann = while_disabled(earlier_ann, () => {
      for i in 0..20 { cy.send(Server.family.invite(address("friend{i}"))) }
      expect cy.send(Server.family.invite(address("di"))) fails e
        and e.message == "A family can have up to 20 open invitations."
      cy.send(Server.family.invite(address("friend0")))
    })

    joined("bo").send(Server.family.invite(address("di")))

    ann.send(Server.family.remove_parent(own_id(cy)))
    ann.send(Server.family.invite(address("di")))
    expect ann.send(Server.family.ours()).invited == ["di@example.com"]
  })
}

test "an invitation isn't mailed, and looks the same to its sender whether or not it's to a member" {
  play(() => {
    (ann, _) = (joined("ann"), joined("cy"))
    since = scenarios.checkpoint()
    for name in ["cy", "di"] { ann.send(Server.family.invite(address(name))) }
    expect ann.send(Server.family.ours()).invited == ["cy@example.com", "di@example.com"]
    expect scenarios.consistently(1m, () => since.outgoing_calls("MAIL").is_empty())
  })
}

test "neither a newer parent nor an admin can remove a parent" {
  play(() => {
    ann = joined("ann")
    for other in [other_parent(ann, "cy"), signed_in("admin")] {
      expect other.send(Server.family.remove_parent(own_id(ann))) fails e and e.kind is :forbidden
    }
  })
}

test "a newer parent can't take the family over, even if the server's clock was put back" {
  play(() => {
    ann = joined("ann")
    _ = ann.send(Server.children.add("Wren"))
    scenarios.move_clock(-1h)
    cy = other_parent(ann, "cy")
    expect cy.send(Server.family.remove_parent(own_id(ann))) fails e and e.kind is :forbidden
    expect cy.send(Server.family.ours()).parents.map(it => it.name) == ["ann", "cy"]
    ann.send(Server.family.remove_parent(own_id(cy)))
  })
}

test "nobody leaves children or a partner behind by accepting an invitation" {
  play(() => {
    (ann, bo) = (joined("ann"), joined("bo"))
    _ = bo.send(Server.children.add("Kit"))
    accepting = Server.family.accept(send_family_invitation(ann, "bo", bo), Seen.of(0))
    expect bo.send(accepting) fails e and e.message.starts_with("Remove the children")
    _ = other_parent(bo, "cy")
    expect bo.send(accepting) fails e and e.message == "Leave the family that you're in first."
  })
}

test "two parents who have invited each other end up in one family" {
  play(() => {
    (ann, bo) = (joined("ann"), joined("bo"))
    _ = send_family_invitation(bo, "ann", ann)
    bo.send(Server.family.accept(send_family_invitation(ann, "bo", bo), Seen.of(0)))
    expect ann.send(Server.family.invitations()).is_empty()
    expect ann.send(Server.family.ours()).parents.map(it => it.name) == ["ann", "bo"]
  })
}

const needed = "You can't leave, since no other parent of your children can sign in."

test "a parent can't leave the children with only a disabled parent" {
  play(() => {
    (ann, bo) = ann_and_bo()
    ann_id = own_id(ann)
    set_disabled(ann_id, true)
    leaving = Server.family.remove_parent(own_id(bo))
    expect bo.send(leaving) fails e and e.message == needed
    expect labels(bo) == ["Wren"]
    expect bo.send(Server.family.remove_parent(ann_id)) fails e
      and e.message == "You can only remove a parent who joined after you."

    cy = other_parent(bo, "cy")
    bo.send(leaving)
    expect cy.send(Server.family.remove_parent(own_id(cy))) fails e and e.message == needed
    expect labels(bo).is_empty() and labels(cy) == ["Wren"]
  })
}

test "a parent can leave a disabled one once there are no children" {
  play(() => {
    (ann, bo) = ann_and_bo()
    set_disabled(own_id(ann), true)
    bo.send(Server.children.remove(calls.Seen.of(bo.send(Server.children.list())[0])))
    bo.send(Server.family.remove_parent(own_id(bo)))
    expect bo.send(Server.family.ours()).parents.map(it => it.name) == ["bo"]
  })
}

test "a coordinator can disable every parent, and the children are there for one who is enabled" {
  play(() => {
    (ann, bo) = ann_and_bo()
    ids = [own_id(ann), own_id(bo)]
    for id in ids { set_disabled(id, true) }
    set_disabled(ids[1], false)
    expect labels(signed_in("bo")) == ["Wren"]
  })
}

test "a parent can remove a later one who is disabled" {
  play(() => {
    (ann, bo) = ann_and_bo()
    bo_id = own_id(bo)
    set_disabled(bo_id, true)
    expect ann.send(Server.family.remove_parent(own_id(ann))) fails e and e.message == needed
    ann.send(Server.family.remove_parent(bo_id))
    expect ann.send(Server.family.ours()).parents.map(it => it.name) == ["ann"]
  })
}

test "if both parents leave at once, one of them stays with the children" {
  play(() => {
    ann = joined("ann")
    _ = ann.send(Server.children.add("Wren"))
    parents = [other_parent(ann, "cy"), ann]
    ids = parents.map(parent => own_id(parent))
    simulate(only: [], () => {
      _ = tasks.map_index(2, i => parents[i].post_call(Server.family.remove_parent(ids[i])))
      expect parents.count(parent => parent.send(Server.children.list()).size == 1) == 1
    })
  })
}

// ## Through the page

test "an invitation waits for a new member, who joins and later leaves" with test_tabs {
  play(() => {
    ann = small_coop().ann.open_tab("/family")
    expect not ann.is_visible("Leave the family")
    ann.type("Their email", "cy@example.com")
    ann.click("Invite to our family")

    cy = joined("cy").open_tab("/")
    expect cy.has_text(css(".family-invitation"), "ann (ann@example.com) has invited you")
    cy.click("Join ann")
    expect cy.is_visible("33 study days to go")
    cy.click("Family")
    expect cy.texts(css(".parents .name")) == ["ann", "cy"] and not cy.is_visible("Remove ann")
    cy.click("Leave the family")
    cy.set_network(each(:ok, :lost_reply(1)))
    cy.click("Leave")
    wait(20s)
    expect cy.texts(css(".parents .name")) == ["cy"]
      and cy.texts(css("[role=alert]")).all(it => it == "")
    cy.click("Children")
    expect not cy.screen().contains("Wren")
  })
}

test "each parent sees everyone's address, and either the form or whom to ask" with test_tabs {
  play(() => {
    (ann, bo) = ann_and_bo()
    cy = other_parent(ann, "cy")
    _ = cy.send(Server.account.rename(calls.Edit.of("cy", "bo")))
    for place, parent in [ann, bo, cy] {
      tab = parent.open_tab("/family")
      expect tab.texts(css(".parents .name")) == ["ann", "bo", "bo"]
      expect tab.texts(css(".parents .address"))
        == ["ann@example.com", "bo@example.com", "cy@example.com"]
      expect tab.is_visible("Invite to our family") == (place == 0)
      expect tab.screen().contains("Ask ann (ann@example.com).") == (place != 0)
    }
  })
}

test "an open screen follows who is first" with test_tabs {
  play(() => {
    (ann, bo) = ann_and_bo()
    (second, third) = (bo.open_tab("/family"), other_parent(ann, "cy").open_tab("/family"))
    _ = while_disabled(ann, () => {
      wait(3s)
      expect second.is_visible("Invite to our family")
      expect third.has_text(css(".whom-to-ask"), "Ask bo (bo@example.com).")
    })

    wait(3s)
    expect second.has_text(css(".whom-to-ask"), "Ask ann (ann@example.com).")
    expect not second.is_visible("Invite to our family")
  })
}

test "a disabled parent is marked, and the other is told why they can't leave" with test_tabs {
  play(() => {
    (ann, bo) = ann_and_bo()
    tab = bo.open_tab("/family")
    expect not tab.is_visible("Disabled")
    set_disabled(own_id(ann), true)
    wait(3s)
    expect tab.texts(css(".parents li:first-child .badge")) == ["Disabled"]
    expect tab.texts(css(".parents li:last-child .badge")) == ["You"]
    expect not tab.is_visible("Remove ann")
    tab.click("Leave the family")
    tab.click("Leave")
    expect tab.screen().contains(needed)
    tab.click("Children")
    expect tab.texts(css(".child h2")) == ["Wren"]
  })
}

test "an invitation can be declined or withdrawn, but not sent to oneself" with test_tabs {
  play(() => {
    (ann, cy) = (joined("ann").open_tab("/family"), joined("cy"))
    for name in ["cy", "di", "ann"] {
      ann.type("Their email", "{name}@example.com")
      ann.click("Invite to our family")
    }

    expect ann.is_visible("They're already in your family.")
    ann.click("Withdraw di@example.com")
    cy.open_tab("/").click("Decline ann")
    wait(3s)
    expect ann.count(css(".parents li")) == 1
  })
}

test "a forecast goes from the screen of a parent who is removed" with test_tabs {
  play(() => {
    coop = small_coop()
    cy = other_parent(coop.ann, "cy").open_tab(coop.wren.address())
    expect cy.is_visible("33 study days")
    ann = coop.ann.open_tab("/family")
    ann.click("Remove cy")
    ann.click("Remove them")
    wait(3s)
    expect not cy.screen().contains("Wren")
  })
}
