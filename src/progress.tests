import test_tabs { css, wait }
import server/scenarios
import ./children
import ./fixtures {
  climber, dot_percents, grounds, joined, list_book, signed_in, small_coop, start_book,
}
import ./main { play }
import ./reports

with scenarios

test "a forecast stretches the others' medians by the child's own pace" {
  play(() => {
    coop = small_coop()
    wren = coop.ann.send(Server.progress.one(coop.wren.child_id, coop.book.id))
    expect wren.stages.map(it => it.others.median) == [40, 70, 60, 30, 125, none]
    expect wren.pace == Pace { chapters: 2, own_tenths: 150, others_tenths: 100 }
    expect wren.stages.filter_map(it => it.estimate?.tenths) == [45, 188, 90]
    expect wren.stages.filter_map(it => it.estimate?.days_away) == [0, 5, 24]
    expect wren.stages.filter_map(it => it.estimate?.days_through) == [5, 24, 33]
    expect wren.days_left == 33
    expect coop.ann.send(Server.progress.all()) == [wren]
  })
}

test "whatever a child reports, the figures that they're judged by stay the same" {
  play(() => {
    coop = small_coop()
    reading = Server.progress.one(coop.wren.child_id, coop.book.id)
    before = coop.ann.send(reading).stages.map(it => (it.others, it.grade))
    coop.ann.send(Server.reports.finish(coop.wren.seen(0, :finished(6)), 365))
    coop.ann.send(Server.reports.skip(coop.wren.seen(3)))
    coop.ann.send(Server.reports.finish(coop.wren.seen(5), 1))
    expect coop.ann.send(reading).stages.map(it => (it.others, it.grade)) == before
  })
}

test "a brother or sister is one of the others" {
  play(() => {
    coop = small_coop()
    _ = climber(coop.ann, "Ash", coop.book, "20")
    expect coop.ann.send(Server.progress.all()).map(it => it.stages[0].others.finished) == [3, 3]
  })
}

test "neither another parent nor an admin can read a forecast" {
  play(() => {
    coop = small_coop()
    for outsider in [copy coop.bo, copy coop.admin] {
      expect outsider.send(Server.progress.one(coop.wren.child_id, coop.book.id)) fails e
        and e.message == "That child isn't in your family."
      expect outsider.send(Server.progress.all()).all(it => it.label != "Wren")
    }
  })
}

// ## Through the page

test "the page shows the forecast that was worked out by hand" with test_tabs {
  play(() => {
    coop = small_coop()
    tab = coop.ann.open_tab(coop.wren.address())

    // March 2 to 4 are three of the 33 study days, and the rest take seven weeks and two days.
    expect tab.texts(css(".stats dd")) == [
      "33 study days",
      "Done around Apr 27, 2027",
      "50% more days",
      "Compared over 2 chapters",
      "2 of 6 chapters",
      "In 15 study days, with 1 skipped",
    ]
    expect tab.texts(css(".chapters td:nth-child(-n+3)")).chunks(3).map(cells => cells.join(" | "))
      == [
        "1. Sets Gentle | 4 days (2 children) | Took 6 days",
        "2. Lines | 7 days (2 children) | Skipped",
        "3. Slopes | 6 days (2 children) | Took 9 days",
        "4. Powers Gentle | 3 days (2 children) | About 4.5 days",
        "5. Factoring Steep | 12.5 days (2 children) | About 19 days",
        "6. Review | – | Perhaps 9 days",
      ]
    expect tab.texts(css(".steep-ahead :is(small, strong)"))
      == ["5 study days away", "About 19 days"]
    expect tab.has_text(
      css(".workings"),
      "Wren spent 15 days on 2 chapters that took other children 10 days",
    )
    expect tab.has_text(css(".workings"), "No other child has finished 1 of the chapters ahead")

    // The top of the drawing is at 1.3 × 18.8 days, and the skipped chapter has no dot.
    expect dot_percents(tab) == [24, 36, 18, 76, 36]
    expect grounds(tab) == ["walked", "skipped", "walked", "usual", "steep", "unknown"]
    expect tab.texts(css(".strip:nth-child(4) .flag")) == ["Next for Wren"]
    expect tab.attribute(css(".ridge"), "d")?.starts_with("M0 75.5 ") == true
    expect tab.attribute(css(".compared"), "d")?.starts_with("M0 83.6 ") == true

    // Nobody else has finished the last chapter, so only the ridge goes over it.
    expect tab.attribute(css(".ridge"), "d")?.ends_with(" H6") == true
    expect tab.attribute(css(".compared"), "d")?.ends_with(" H5") == true
  })
}

test "a pace is called an early one until it's from three chapters" with test_tabs {
  play(() => {
    coop = small_coop()
    tab = coop.ann.open_tab(coop.wren.address())
    caution = "That isn't much to go on yet, so expect it to move."
    expect tab.is_visible(caution)

    // The pace is now (6 + 9 + 11) / (4 + 6 + 3) = 2, with 12.5 + 6 of the others' days ahead.
    tab.type("Study days", "11")
    tab.click("Finished it")
    expect not tab.is_visible(caution)
    expect tab.texts(css(".stats dd"))[..4]
      == ["37 study days", "Done around May 4, 2027", "100% more days", "Compared over 3 chapters"]
    expect tab.has_text(css(".steep-ahead li"), "5. Factoring")
    expect tab.texts(css(".steep-ahead :is(small, .dates, strong)"))
      == ["Up next", "Mar 2, 2027 to Apr 13, 2027", "About 25 days"]
  })
}

test "the first child in a book gets a forecast once another has finished a chapter"
    with test_tabs {
  play(() => {
    admin = signed_in("admin")
    book = list_book(admin, "Algebra", ["Sets", "Lines"])
    tab = admin.open_tab(climber(admin, "Wren", book, "9").address())
    expect tab.is_visible("No forecast yet") and tab.is_visible("No estimate")
    _ = climber(admin, "Ash", book, "skip 4")
    wait(3s)
    expect tab.is_visible("4 study days") and tab.is_visible("Not known yet")
    expect tab.has_text(css(".workings"), "this goes by the group's pace")
  })
}

test "a card says so if the child skipped every chapter" with test_tabs {
  play(() => {
    (admin, ann) = (signed_in("admin"), joined("ann"))
    book = list_book(admin, "Algebra", ["Sets", "Lines", "Curves"])
    _ = climber(joined("bo"), "Kit", book, "4 7 12")
    wren = climber(ann, "Wren", book, "skip skip skip")
    _ = start_book(ann, wren.child_id, list_book(admin, "Botany", ["Seeds"]), "")
    tab = ann.open_tab("/")
    expect tab.texts(css(".book-card :is(h3, .unmapped, .summary)")) == [
      "Botany", "Nobody has been this way yet.", "No forecast yet",
      "Algebra", "Every chapter was skipped.", "All done",
    ]
  })
}

test "whatever was reported, the words on a child's hills are true" with test_tabs {
  set_time_limit(2m)
  others = each("", "skip", "4", "skip 7", "4 7")
  play(() => {
    (admin, ann) = (signed_in("admin"), joined("ann"))
    (kit, wren) = (admin.send(Server.children.add("Kit")), ann.send(Server.children.add("Wren")))
    tab = ann.open_tab("/")
    for place, own in ["", "skip", "5", "skip skip", "skip 5", "5 skip", "5 5"] {
      book = list_book(admin, "Book {place}", ["Sets", "Lines"])
      _ = start_book(admin, kit, book, others)
      address = start_book(ann, wren, book, own).address()
      (on_card, on_screen): (List<Text>, List<Text>) = if own == "skip skip" {
        (["Every chapter was skipped."], ["Every chapter was skipped."])
      } else if "{own} {others}".words().list().all(it => it == "skip") {
        (["Nobody has been this way yet."], ["The hills will rise as chapters are reported."])
      } else {
        ([], [])
      }

      tab.click("Children")
      wait(3s)
      expect tab.texts(css(`.book-card:has([href="` + address + `"]) .unmapped`)) == on_card
      tab.click(book.details.title)
      expect tab.texts(css(".unmapped")) == on_screen
    }
  })
}

test "another family that follows a link to a forecast sees nothing of it" with test_tabs {
  play(() => {
    coop = small_coop()
    tab = coop.bo.open_tab(coop.wren.address())
    expect tab.is_visible("That child isn't in your family.") and not tab.screen().contains("Wren")
  })
}

test "a steep chapter stops being ahead once it's reported" with test_tabs {
  play(() => {
    coop = small_coop()
    coop.ann.send(Server.reports.finish(coop.wren.seen(4), 30))
    tab = coop.ann.open_tab("/")
    expect tab.texts(css(".whats-next p")) == ["Next: 4. Powers"]
    tab.click("Algebra")
    expect tab.is_visible("None of the chapters that are left is known to be steep.")

    // The pace is now (6 + 9 + 30) / (4 + 6 + 12.5) = 2.
    tab.click(css(".chapters th:nth-child(3) button"))
    expect tab.texts(css(".chapters td:nth-child(3)")) == [
      "Took 6 days", "About 6 days", "Took 9 days", "Perhaps 12 days", "Took 30 days", "Skipped",
    ]
  })
}
