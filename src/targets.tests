// A date to finish a book by. Each scene begins on Monday 1 March 2027.
import calls { Edit }
import test_tabs { BrowserTab, css, wait }
import server/scenarios
import ./climbs
import ./family { other_parent, own_id }
import ./fixtures { in_2027, set_target, small_coop }
import ./main { play }
import ./progress

with scenarios

fn said(tab: BrowserTab) -> List<Text> {
  wait(3s)
  tab.texts(css(".target span"))
}

test "a parent sets, changes and clears a target, which has to be in this century" with test_tabs {
  play(() => {
    coop = small_coop()
    tab = coop.ann.open_tab(coop.wren.address())
    tab.click("Set a target")
    for day in ["1999-12-31", "2100-01-01"] {
      tab.type("Finish by", day)
      tab.click("Save")
      expect tab.texts(css(".field-error")) == ["Enter a date from 2000 through 2099."]
    }

    tab.type("Finish by", "2099-12-31")
    tab.click("Save")
    expect said(tab).first() == "Target: Dec 31, 2099"
    tab.click("Change the target")
    tab.type("Finish by", "2000-01-01")
    tab.click("Save")
    expect said(tab).first() == "Target: Jan 1, 2000"

    for target in ["Change the target", "Clear the date", "Save"] { tab.click(target) }
    expect said(tab).is_empty() and tab.is_visible("Set a target")
  })
}

test "another family, an admin or a parent who has left can't read or change a target" {
  play(() => {
    coop = small_coop()
    (cy, target) = (other_parent(coop.ann, "cy"), in_2027("05-28"))
    set_target(cy, coop.wren, target)
    cy.send(Server.family.remove_parent(own_id(cy)))
    reading = Server.progress.one(coop.wren.child_id, coop.book.id)
    clearing = Server.climbs.set_target(coop.wren.child_id, coop.book.id, Edit.of(target, none))
    for outsider in [copy coop.bo, copy coop.admin, cy] {
      expect outsider.send(reading) fails e and e.kind is :not_found
      expect outsider.send(clearing) fails e and e.kind is :not_found
    }

    expect coop.ann.send(reading).target == target
  })
}
