// What the page forecasts from a family's calendar. Each scene begins on Monday 1 March 2027.
import calls { Seen }
import test_tabs { BrowserTab, css, wait }
import server/scenarios
import ./breaks
import ./children { Child }
import ./fixtures { away, climber, small_coop, spring }
import ./main { play }

with scenarios, test_tabs

fn summaries(tab: BrowserTab) -> List<Text> {
  wait(3s)
  tab.texts(css(".summary > *"))
}

test "a break is for every child, even a later one, or else for one" {
  play(() => {
    coop = small_coop()
    _ = coop.ann.send(Server.breaks.add(spring()))
    jo = climber(coop.ann, "Jo", coop.book, "").child_id
    tab = coop.ann.open_tab("/")
    wren: List<Text> = ["33 study days to go", "Done around May 11, 2027"]
    expect summaries(tab) == wren + ["42 study days to go", "Done around May 26, 2027"]

    _ = coop.ann.send(Server.breaks.add(away("Camp", "05-10", "05-14", child_id: jo)))
    expect summaries(tab) == wren + ["42 study days to go", "Done around Jun 2, 2027"]

    coop.ann.send(Server.children.remove(Seen.of(Child { id: jo, label: "Jo" })))
    expect summaries(tab) == wren and fixtures.break_names(coop.ann) == ["Spring"]

    // Another family's break doesn't move Pip's eight days.
    _ = coop.ann.send(Server.breaks.add(away("Flu", "03-02", "03-09")))
    expect summaries(coop.bo.open_tab("/")).last() == "Done around Mar 15, 2027"
  })
}
