// A date to finish a book by. Each scene begins on Monday 1 March 2027.
import calls { Edit }
import test_tabs { css, wait }
import time
import server/scenarios
import ../share/calendar { BreakDetails }
import ./breaks
import ./climbs
import ./family
import ./fixtures {
  advice, chapter_dates, climber, forecast, in_2027, joined, list_book, other_parent, own_id,
  set_target, signed_in, small_coop, spring, targets,
}
import ./main { play }
import ./progress

with scenarios

test "a parent sets, changes and clears a target, which has to be in this century" with test_tabs {
  play(() => {
    coop = small_coop()
    tab = coop.ann.open_tab(coop.wren.address())
    tab.click("Set a target")
    for day in ["1999-12-31", "2100-01-01"] {
      tab.type("Finish by", day)
      tab.click("Save")
      expect tab.texts(css(".field-error")) == ["Enter a date from 2000 through 2099."]
    }

    tab.type("Finish by", "2099-12-31")
    tab.click("Save")
    expect targets(tab) == ["Target: Dec 31, 2099"]
    tab.click("Change the target")
    tab.type("Finish by", "2000-01-01")
    tab.click("Save")
    expect targets(tab) == ["Target: Jan 1, 2000"]

    for target in ["Change the target", "Clear the date", "Save"] { tab.click(target) }
    expect targets(tab).is_empty() and tab.is_visible("Set a target")
    expect forecast(tab) == ["33 study days", "Done around Apr 27, 2027"] and advice(tab).is_empty()
  })
}

const hopeless = "Even all seven days a week wouldn't be enough."

test "a target is on track, short or passed, on the book's screen and on its card" with test_tabs {
  set_time_limit(2m)
  play(() => {
    coop = small_coop()
    _ = coop.ann.send(Server.breaks.add(spring()))
    (tab, home) = (coop.ann.open_tab(coop.wren.address()), coop.ann.open_tab("/"))
    (through_powers, through_factoring) = (
      "By then, Wren gets through chapter 4: Powers",
      "By then, Wren gets through chapter 5: Factoring",
    )
    cases: List<(Text, Text, Text, List<Text>)> = [
      ("05-28", "May 28", "On track", ["10 study days to spare."]),
      ("05-11", "May 11", "On track", ["No study days to spare."]),
      (
        "05-10",
        "May 10",
        "1 study day short",
        [through_factoring, "Add Friday to finish in time."],
      ),
      (
        "04-23",
        "Apr 23",
        "10 study days short",
        [through_powers, "Add Friday and Saturday to finish in time."],
      ),
      ("03-09", "Mar 9", "28 study days short", [through_powers, hopeless]),
      ("03-05", "Mar 5", "30 study days short", [hopeless]),
      ("03-01", "Mar 1", "33 study days short", [hopeless]),
      ("02-28", "Feb 28", "Passed", []),
    ]

    for (day, written, verdict, advised) in cases {
      set_target(coop.ann, coop.wren, in_2027(day))
      wait(3s)
      for screen in [tab, home] {
        expect targets(screen) == ["Target: {written}, 2027"] and forecast(screen)[2..] == [verdict]
      }

      expect advice(tab) == advised and advice(home).is_empty()
    }
  })
}

test "adding the suggested weekday puts the child on track" with test_tabs {
  play(() => {
    coop = small_coop()
    _ = coop.ann.send(Server.breaks.add(spring()))
    set_target(coop.ann, coop.wren, in_2027("05-10"))
    tab = coop.ann.open_tab(coop.wren.address())
    for target in ["Mon, Tue, Wed, Thu", "Friday", "Save"] { tab.click(target) }
    expect forecast(tab) == ["33 study days", "Done around Apr 29, 2027", "On track"]
    expect targets(tab) == ["Target: May 10, 2027"] and advice(tab) == ["7 study days to spare."]

    // The unused weekdays are taken from Monday, and not from after the last one that's used.
    for target in ["Mon, Tue, Wed, Thu, Fri", "Monday", "Wednesday", "Save"] { tab.click(target) }
    expect advice(tab).last() == "Add Monday and Wednesday to finish in time."
    for target in ["Tue, Thu, Fri", "Wednesday", "Monday", "Save"] { tab.click(target) }
    for target in ["Mon, Tue, Wed, Thu, Fri", "Sunday", "Save"] { tab.click(target) }
    expect tab.is_visible("Mon, Tue, Wed, Thu, Fri, Sun")
  })
}

test "a book that's set aside, done or without a forecast keeps its target, with no verdict"
    with test_tabs {
  day = each("02-28", "05-28")
  play(() => {
    coop = small_coop()
    first = climber(coop.ann, "Ash", list_book(coop.admin, "Botany", ["Seeds"]), "")
    done = climber(coop.ann, "Jo", list_book(coop.admin, "Latin", ["Nouns"]), "3")
    for child in [copy coop.wren, first, done] { set_target(coop.ann, child, in_2027(day)) }
    coop.ann.send(Server.climbs.set_aside(coop.wren.child_id, coop.book.id, true))
    tab = coop.ann.open_tab("/")
    (target, verdict) = if day == "02-28" {
      ("Target: Feb 28, 2027", "Passed")
    } else {
      ("Target: May 28, 2027", "On track")
    }

    expect targets(tab) == [target, target, target] and advice(tab).is_empty()
    expect forecast(tab)
      == ["33 study days to go", "Set aside for now", "No forecast yet", "All done"]
    tab.click("Algebra")
    expect targets(tab) == [target] and advice(tab).is_empty()
    expect forecast(tab) == ["33 study days", "Set aside for now"]
    tab.click("More")
    tab.click("Pick it up again")
    expect targets(tab) == [target] and forecast(tab)[2..] == [verdict]
  })
}

test "the longest forecast opens with 100 breaks and the last target" with test_tabs {
  set_time_limit(2m)
  play(() => {
    (admin, ann) = (signed_in("admin"), joined("ann"))
    titles = List.filled_by(200, i => "Lesson {i + 1}")
    book = list_book(admin, "Algebra", titles.map(it => it[..]))
    _ = climber(admin, "Kit", book, "1" + " 365".repeat(199))
    wren = climber(ann, "Wren", book, "365")
    for year in 2000..2100 {
      (first_day, last_day) =
        (time.Date.of(year, 6, 1) else never, time.Date.of(year, 8, 31) else never)
      _ = ann.send(Server.breaks.add(BreakDetails {
        name: "Summer",
        first_day,
        last_day,
        child_id: none,
      }))
    }

    set_target(ann, wren, time.Date.of(2099, 12, 31) else never)
    tab = ann.open_tab(wren.address())
    expect forecast(tab) == ["26,511,775 study days", "", "26,500,409 study days short"]
    expect targets(tab) == ["Target: Dec 31, 2099"] and advice(tab) == [hopeless]

    // A long table only draws the rows that are in view.
    tab.resize(1200, 3000)
    wait(1s)

    // Each chapter takes over six centuries, and the fourteenth would end after the year 9999.
    dates = chapter_dates(tab)
    expect dates.size == 13
      and dates[0] == "Mar 2, 2027 to Nov 14, 2683"
      and dates[12] == "From Jun 17, 9705"
  })
}

test "another family, an admin or a parent who has left can't read or change a target" {
  play(() => {
    coop = small_coop()
    (cy, target) = (other_parent(coop.ann, "cy"), in_2027("05-28"))
    set_target(cy, coop.wren, target)
    cy.send(Server.family.remove_parent(own_id(cy)))
    reading = Server.progress.one(coop.wren.child_id, coop.book.id)
    clearing = Server.climbs.set_target(coop.wren.child_id, coop.book.id, Edit.of(target, none))
    for outsider in [copy coop.bo, copy coop.admin, cy] {
      expect outsider.send(reading) fails e and e.kind is :not_found
      expect outsider.send(clearing) fails e and e.kind is :not_found
    }

    expect coop.ann.send(reading).target == target
  })
}
