// What the page forecasts from a family's calendar. Each scene begins on Monday 1 March 2027.
import calls { Seen }
import test_tabs { BrowserTab, css, wait }
import server/scenarios
import ./breaks
import ./children { Child }
import ./climbs
import ./fixtures {
  away, break_names, chapter_dates, climber, forecast, joined, list_book, signed_in, small_coop,
  spring,
}
import ./main { play }

with scenarios, test_tabs

fn steep_dates(tab: BrowserTab) -> List<Text> { tab.texts(css(".steep-ahead .dates")) }

test "each chapter that's left has its dates, and a steep one names the breaks in it" {
  play(() => {
    coop = small_coop()
    tab = coop.ann.open_tab(coop.wren.address())
    expect forecast(tab) == ["33 study days", "Done around Apr 27, 2027"]
    expect chapter_dates(tab) == [
      "Mar 2, 2027 to Mar 9, 2027",
      "Mar 10, 2027 to Apr 12, 2027",
      "Apr 13, 2027 to Apr 27, 2027",
    ]
    expect steep_dates(tab) == ["Mar 10, 2027 to Apr 12, 2027"]

    _ = coop.ann.send(Server.breaks.add(spring()))
    wait(3s)
    expect forecast(tab) == ["33 study days", "Done around May 11, 2027"]
    expect chapter_dates(tab) == [
      "Mar 2, 2027 to Mar 9, 2027",
      "Mar 10, 2027 to Apr 26, 2027",
      "Apr 27, 2027 to May 11, 2027",
    ]
    expect steep_dates(tab) == ["Mar 10, 2027 to Apr 26, 2027, interrupted by Spring"]

    // Of these, only Grandma is both Wren's and within her steep chapter.
    jo = coop.ann.send(Server.children.add("Jo"))
    for details in [
      away("Grandma", "03-31", "04-06"),
      away("Camp", "04-12", "04-16", child_id: jo),
      away("Before", "03-05", "03-07"),
      away("After", "04-30", "05-02"),
    ] {
      _ = coop.ann.send(Server.breaks.add(details))
    }

    wait(3s)
    expect forecast(tab) == ["33 study days", "Done around May 13, 2027"]
    expect chapter_dates(tab) == [
      "Mar 2, 2027 to Mar 9, 2027",
      "Mar 10, 2027 to Apr 28, 2027",
      "Apr 29, 2027 to May 13, 2027",
    ]
    expect steep_dates(tab) == ["Mar 10, 2027 to Apr 28, 2027, interrupted by Spring and Grandma"]

    coop.ann.send(Server.climbs.set_aside(coop.wren.child_id, coop.book.id, true))
    wait(3s)
    expect forecast(tab) == ["33 study days", "Set aside for now"]
    expect chapter_dates(tab).is_empty() and steep_dates(tab).is_empty()
    tab.reload()
    tab.click("More")
    tab.click("Pick it up again")
    expect forecast(tab) == ["33 study days", "Done around May 13, 2027"]
    expect chapter_dates(tab)[0] == "Mar 2, 2027 to Mar 9, 2027"
  })
}

test "a break that has begun puts off the first chapter" {
  play(() => {
    coop = small_coop()
    _ = coop.ann.send(Server.breaks.add(away("Flu", "02-25", "03-02")))
    tab = coop.ann.open_tab(coop.wren.address())
    expect forecast(tab) == ["33 study days", "Done around Apr 28, 2027"]
    expect chapter_dates(tab)[0] == "Mar 3, 2027 to Mar 10, 2027"
  })
}

test "short chapters share a day" {
  play(() => {
    (admin, ann) = (signed_in("admin"), joined("ann"))
    book = list_book(admin, "Algebra", ["Sets", "Lines", "Slopes", "Powers"])
    _ = climber(admin, "Kit", book, "4 2 1 2")
    tab = ann.open_tab(climber(ann, "Wren", book, "1").address())
    expect forecast(tab) == ["2 study days", "Done around Mar 3, 2027"]
    expect chapter_dates(tab) == ["Mar 2, 2027", "Mar 2, 2027", "Mar 3, 2027"]
    expect steep_dates(tab).is_empty()
  })
}

test "a break is for every child, even a later one, or else for one" {
  play(() => {
    coop = small_coop()
    _ = coop.ann.send(Server.breaks.add(spring()))
    jo = climber(coop.ann, "Jo", coop.book, "").child_id
    tab = coop.ann.open_tab("/")
    wren: List<Text> = ["33 study days to go", "Done around May 11, 2027"]
    expect forecast(tab) == wren + ["42 study days to go", "Done around May 26, 2027"]

    _ = coop.ann.send(Server.breaks.add(away("Camp", "05-10", "05-14", child_id: jo)))
    wait(3s)
    expect forecast(tab) == wren + ["42 study days to go", "Done around Jun 2, 2027"]

    coop.ann.send(Server.children.remove(Seen.of(Child { id: jo, label: "Jo" })))
    wait(3s)
    expect forecast(tab) == wren and break_names(coop.ann) == ["Spring"]

    // Another family's break doesn't move Pip's eight days.
    _ = coop.ann.send(Server.breaks.add(away("Flu", "03-02", "03-09")))
    expect forecast(coop.bo.open_tab("/")).last() == "Done around Mar 15, 2027"
  })
}
