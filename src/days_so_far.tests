// The study days spent on a chapter that has no report. In `small_coop`, Wren's chapters 4, 5 and 6
// stretch to 4.5, 18.75 and 9 days. Each scene begins on Monday 1 March 2027.
import calls { Edit, Seen }
import test_tabs { BrowserTab, css, wait }
import server/scenarios
import ../share/study_days { StudyDays }
import ./books
import ./breaks
import ./catalog
import ./climbs
import ./family
import ./fixtures {
  advice, chapter_dates, climber, Coop, dot_percents, forecast, grounds, in_2027, list_book,
  other_parent, own_id, restart, set_days_so_far, set_target, signed_in, small_coop, spring,
  start_book,
}
import ./main { play }
import ./progress { Progress }
import ./reports

with scenarios

fn wrens(coop: Coop) -> Progress {
  coop.ann.send(Server.progress.one(coop.wren.child_id, coop.book.id))
}

fn so_far(served: Progress) -> List<StudyDays?> { served.stages.map(it => it.days_so_far) }

test "days so far move the days to go, and no pace, median, count or other child's forecast" {
  play(() => {
    coop = small_coop()
    _ = climber(coop.ann, "Ash", coop.book, "skip")
    (before, shelf) = (coop.ann.send(Server.progress.all()), coop.bo.send(Server.books.shelf()))
    others = coop.bo.send(Server.progress.all())
    set_days_so_far(coop.ann, coop.wren, 3, 2)
    set_days_so_far(coop.ann, coop.wren, 5, 5)

    wren = wrens(coop)
    expect wren.days_left == 26 and so_far(wren) == [none, none, none, 2, none, 5]
    expect wren.pace == before[0].pace
    expect wren.stages.map(it => (it.others, it.grade, it.estimate?.tenths))
      == before[0].stages.map(it => (it.others, it.grade, it.estimate?.tenths))
    expect coop.ann.send(Server.progress.all())[1] == before[1]
    expect coop.bo.send(Server.progress.all()) == others
    expect coop.bo.send(Server.books.shelf()) == shelf
  })
}

test "a report hides a chapter's days so far, which come back when it's cleared" {
  play(() => {
    coop = small_coop()
    set_days_so_far(coop.ann, coop.wren, 3, 2)
    coop.ann.send(Server.reports.finish(coop.wren.seen(3), 4))
    expect wrens(coop).days_left == 28 and so_far(wrens(coop)).all(it => it is none)
    coop.ann.send(Server.reports.clear(coop.wren.seen(3, :finished(4))))
    expect wrens(coop).days_left == 31 and so_far(wrens(coop))[3] == 2
  })
}

test "days so far are refused for a chapter that's reported, removed or changed unseen" {
  play(() => {
    coop = small_coop()
    set_days_so_far(coop.ann, coop.wren, 3, 2)
    (child_id, chapters) = (coop.wren.child_id, coop.book.chapters)
    for (id, why) in [
      (chapters[1].id, "That chapter has been reported, so it has no days so far."),
      (chapters[2].id, "That chapter has been reported, so it has no days so far."),
      ("no such chapter", "That chapter is no longer in the book."),
    ] {
      entering = Server.climbs.set_days_so_far(child_id, coop.book.id, id, Edit.of(none, 3))
      expect coop.ann.send(entering) fails e and e.message == why
    }

    stale = Server.climbs.set_days_so_far(child_id, coop.book.id, chapters[3].id, Edit.of(none, 3))
    expect coop.ann.send(stale) fails e and e.code == "changed_elsewhere"
    expect so_far(wrens(coop)) == [none, none, none, 2, none, none]
  })
}

test "another family, an admin or a parent who has left can't read or change days so far" {
  play(() => {
    coop = small_coop()
    (child_id, chapter_id) = (coop.wren.child_id, coop.book.chapters[3].id)
    cy = other_parent(coop.ann, "cy")
    set_days_so_far(cy, coop.wren, 3, 2)
    cy.send(Server.family.remove_parent(own_id(cy)))

    clearing = Server.climbs.set_days_so_far(child_id, coop.book.id, chapter_id, Edit.of(2, none))
    for outsider in [copy coop.bo, copy coop.admin, cy] {
      expect outsider.send(Server.progress.one(child_id, coop.book.id)) fails e
        and e.kind is :not_found
      expect outsider.send(clearing) fails e and e.kind is :not_found
    }

    expect so_far(wrens(coop))[3] == 2
  })
}

test "days so far outlast setting the book aside and a restart, but not removing the book" {
  play(() => {
    coop = small_coop()
    book = list_book(coop.admin, "Botany", ["Seeds", "Roots"])
    wren = start_book(coop.ann, coop.wren.child_id, book, "")
    reading = Server.progress.one(wren.child_id, book.id)
    set_days_so_far(coop.ann, wren, 0, 3)
    for is_set_aside in [true, false] {
      coop.ann.send(Server.climbs.set_aside(wren.child_id, book.id, is_set_aside))
      expect so_far(coop.ann.send(reading)) == [3, none]
    }

    restart()
    expect so_far(coop.ann.send(reading)) == [3, none] and coop.ann.send(reading).days_left is none

    coop.ann.send(Server.climbs.remove(wren.child_id, book.id, Seen.of(0)))
    _ = start_book(coop.ann, wren.child_id, book, "")
    expect so_far(coop.ann.send(reading)) == [none, none]
  })
}

// ## Through the page

fn enter(tab: BrowserTab, button: Str, days: Str) {
  tab.click(button)
  tab.type("Study days so far", days)
  tab.click("Save")
}

// The days so far in "Up next", and then those in the table.
fn shown(tab: BrowserTab) -> List<Text> { tab.texts(css(".so-far")) }

fn says_taken_off(tab: BrowserTab) -> Bool {
  tab.has_text(css(".workings"), "days so far were taken off")
}

test "a parent enters, changes and clears days so far, and the forecast follows" with test_tabs {
  (entering, changing) = each(
    ("Enter days so far", "Change days so far"),
    ("Days so far for chapter 4", "Days so far for chapter 4"),
  )

  play(() => {
    coop = small_coop()
    tab = coop.ann.open_tab(coop.wren.address())
    hill = (dot_percents(tab), grounds(tab))
    enter(tab, entering, "2")
    expect forecast(tab) == ["31 study days", "Done around Apr 22, 2027"]
    expect shown(tab) == ["2 days so far", "2 days so far"] and says_taken_off(tab)
    expect tab.texts(css(".chapters tr:has(.so-far) td:nth-child(3) span")) == ["About 4.5 days"]
    expect chapter_dates(tab)[..2] == ["Mar 2, 2027 to Mar 4, 2027", "Mar 8, 2027 to Apr 7, 2027"]
    expect tab.texts(css(".steep-ahead :is(small, .dates, strong)"))
      == ["3 study days away", "Mar 8, 2027 to Apr 7, 2027", "About 19 days"]
    expect (dot_percents(tab), grounds(tab)) == hill

    enter(tab, changing, "3")
    expect forecast(tab)[0] == "30 study days"
    tab.click(changing)
    expect tab.value("Study days so far") == "3"
    for target in ["Clear the days", "Save"] { tab.click(target) }
    expect forecast(tab)[0] == "33 study days" and shown(tab).is_empty() and not says_taken_off(tab)
  })
}

test "a child who is well into a long chapter is on track" with test_tabs {
  set_time_limit(2m)
  play(() => {
    coop = small_coop()
    coop.ann.send(Server.reports.finish(coop.wren.seen(3), 5))
    set_target(coop.ann, coop.wren, in_2027("04-30"))
    scenarios.wait(38 * 24h)
    tab = signed_in("ann").open_tab(coop.wren.address())
    expect forecast(tab)[0] == "29 study days" and forecast(tab)[2] == "17 study days short"

    enter(tab, "Enter days so far", "18")
    expect forecast(tab) == ["11 study days", "Done around Apr 28, 2027", "On track"]
    expect chapter_dates(tab)[0] == "Apr 12, 2027 to Apr 13, 2027"
    expect advice(tab) == ["1 study day to spare."]
    tab.click("Our children")
    expect forecast(tab) == ["11 study days to go", "Done around Apr 28, 2027", "On track"]
  })
}

test "one day so far makes up for being one day short" with test_tabs {
  play(() => {
    coop = small_coop()
    _ = coop.ann.send(Server.breaks.add(spring()))
    set_target(coop.ann, coop.wren, in_2027("05-10"))
    tab = coop.ann.open_tab(coop.wren.address())
    expect forecast(tab)[2..] == ["1 study day short"]
    enter(tab, "Enter days so far", "1")
    expect forecast(tab)[2..] == ["On track"] and advice(tab) == ["No study days to spare."]
    expect shown(tab) == ["1 day so far", "1 day so far"]
  })
}

test "a later chapter's days so far don't move the chapters before it" with test_tabs {
  play(() => {
    coop = small_coop()
    tab = coop.ann.open_tab(coop.wren.address())
    enter(tab, "Days so far for chapter 4", "2")
    enter(tab, "Days so far for chapter 6", "5")
    expect forecast(tab)[0] == "26 study days"
    expect shown(tab) == ["2 days so far", "2 days so far", "5 days so far"]
    expect chapter_dates(tab)[1..] == ["Mar 8, 2027 to Apr 7, 2027", "Apr 8, 2027 to Apr 14, 2027"]
    expect tab.is_visible("50% more days") and tab.is_visible("Compared over 2 chapters")
  })
}

test "Undo brings days so far back, and a report doesn't add them in" with test_tabs {
  play(() => {
    coop = small_coop()
    set_days_so_far(coop.ann, coop.wren, 3, 2)
    tab = coop.ann.open_tab(coop.wren.address())
    tab.click("Skipped it")
    expect tab.is_visible("28 study days") and shown(tab).is_empty() and not says_taken_off(tab)
    tab.click("Undo")
    expect forecast(tab)[0] == "31 study days" and shown(tab) == ["2 days so far", "2 days so far"]

    tab.type("Study days", "4")
    tab.click("Finished it")
    expect forecast(tab)[0] == "28 study days" and tab.is_visible("Took 4 days")
    expect shown(tab).is_empty() and not tab.is_visible("Days so far for chapter 4")
  })
}

test "days so far follow their chapter, and don't stop its removal" with test_tabs {
  play(() => {
    coop = small_coop()
    id = coop.book.id
    coop.admin.send(Server.catalog.add_chapters(id, "Graphs"))
    seventh = coop.admin.send(Server.catalog.book_to_edit(id)).chapters[6].id
    tab = coop.ann.open_tab(coop.wren.address())
    expect forecast(tab)[0] == "42 study days"
    enter(tab, "Days so far for chapter 7", "4")
    expect forecast(tab)[0] == "38 study days"

    coop.admin.send(Server.catalog.move_chapter(id, seventh, coop.book.chapters[0].id))
    _ = coop.admin.send(Server.catalog.rename_chapter(id, seventh, Edit.of("Graphs", "Plots")))
    wait(3s)
    expect forecast(tab)[0] == "38 study days"
      and chapter_dates(tab)[0] == "Mar 2, 2027 to Mar 9, 2027"
    expect tab.texts(css(".next-chapter :is(h2, .so-far)")) == ["1. Plots", "4 days so far"]

    coop.admin.send(Server.catalog.remove_chapter(id, seventh, Seen.of("Plots")))
    wait(3s)
    expect forecast(tab)[0] == "33 study days" and shown(tab).is_empty() and not says_taken_off(tab)
  })
}

test "days so far have to be a whole number from 1 to 365" with test_tabs {
  play(() => {
    coop = small_coop()
    tab = coop.ann.open_tab(coop.wren.address())
    tab.click("Enter days so far")
    range = "Enter a whole number of days, from 1 to 365."
    for (days, why) in [("0", range), ("366", range), ("1.5", "Enter a whole number.")] {
      tab.type("Study days so far", days)
      tab.click("Save")
      expect tab.texts(css(".field-error")) == [why]
    }

    expect so_far(wrens(coop))[3] is none
    tab.type("Study days so far", "365")
    tab.click("Save")
    expect so_far(wrens(coop))[3] == 365
  })
}

test "a book that has no forecast, or is set aside, shows its days so far" with test_tabs {
  play(() => {
    coop = small_coop()
    book = list_book(coop.admin, "Botany", ["Seeds", "Roots"])
    tab = coop.ann.open_tab(start_book(coop.ann, coop.wren.child_id, book, "").address())
    enter(tab, "Enter days so far", "3")
    expect forecast(tab) == ["No forecast yet"] and not says_taken_off(tab)
    expect shown(tab) == ["3 days so far", "3 days so far"]
    for choice in ["Set it aside", "Pick it up again"] {
      for target in ["More", choice] { tab.click(target) }
      wait(3s)
      expect shown(tab) == ["3 days so far", "3 days so far"]
    }
  })
}

test "a chapter that has run over keeps a date, and a child isn't done until it's reported"
    with test_tabs {
  play(() => {
    coop = small_coop()
    set_days_so_far(coop.ann, coop.wren, 3, 30)
    tab = coop.ann.open_tab(coop.wren.address())
    expect forecast(tab)[0] == "28 study days"
    expect chapter_dates(tab)[..2] == ["Mar 2, 2027", "Mar 3, 2027 to Apr 1, 2027"]
    expect tab.texts(css(".steep-ahead small")) == ["1 study day away"]

    set_days_so_far(coop.ann, coop.wren, 4, 19)
    set_days_so_far(coop.ann, coop.wren, 5, 9)
    wait(3s)
    expect forecast(tab) == ["1 study day", "Done around Mar 2, 2027"]
    expect chapter_dates(tab) == ["Mar 2, 2027", "Mar 2, 2027", "Mar 2, 2027"]
  })
}

test "days so far that are being typed as their chapter is reported go to no other" with test_tabs {
  button = each("Enter days so far", "Days so far for chapter 4")
  play(() => {
    coop = small_coop()
    tab = coop.ann.open_tab(coop.wren.address())
    tab.click(button)
    tab.type("Study days so far", "7")
    coop.ann.send(Server.reports.finish(coop.wren.seen(3), 8))
    wait(3s)
    if button == "Enter days so far" {
      tab.click(button)
      expect tab.texts(css(".form-dialog h2")) == ["5. Factoring"]
      expect tab.value("Study days so far") == ""
    } else {
      tab.click("Save")
      expect tab.is_visible("That chapter has been reported, so it has no days so far.")
    }

    expect so_far(wrens(coop)).all(it => it is none)
  })
}
