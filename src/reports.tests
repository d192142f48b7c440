import tasks
import test_tabs { css, wait }
import server/scenarios { TestClient }
import ../share/calendar
import ./books
import ./catalog
import ./children
import ./climbs
import ./fixtures { climber, joined, list_book, own_id, restart, signed_in, small_coop }
import ./main { play }
import ./medians { Figures }
import ./people
import ./progress

with scenarios

fn first_figures(member: TestClient) -> Figures {
  member.send(Server.books.shelf())[0].chapters[0].figures
}

test "a chapter's median follows each report, correction and removal" {
  play(() => {
    (ann, bo) = (joined("ann"), joined("bo"))
    book = list_book(signed_in("admin"), "Algebra", ["Sets", "Lines"])
    wren = climber(ann, "Wren", book, "4 50")
    ash = climber(ann, "Ash", book, "20")
    kit = climber(bo, "Kit", book, "skip")
    expect first_figures(bo) == Figures { median: 120, finished: 2, skipped: 1 }

    bo.send(Server.reports.finish(kit.seen(0, :skipped), 5))
    expect first_figures(bo) == Figures { median: 50, finished: 3, skipped: 0 }
    ann.send(Server.reports.clear(ash.seen(0, :finished(20))))
    expect first_figures(bo) == Figures { median: 45, finished: 2, skipped: 0 }
    ann.send(Server.children.remove(Seen.of(children.Child { id: wren.child_id, label: "Wren" })))
    expect first_figures(bo) == Figures { median: 50, finished: 1, skipped: 0 }
    bo.send(Server.climbs.remove(kit.child_id, book.id, Seen.of(1)))
    expect first_figures(bo) == Figures { median: none, finished: 0, skipped: 0 }
  })
}

test "a disabled parent's reports stay in the medians" {
  play(() => {
    (admin, ann) = (signed_in("admin"), joined("ann"))
    _ = climber(ann, "Wren", list_book(admin, "Algebra", ["Sets"]), "4")
    admin.send(Server.people.set_disabled(own_id(ann), true))
    expect first_figures(admin) == Figures { median: 40, finished: 1, skipped: 0 }
  })
}

test "a report follows its chapter, which a coordinator can't remove" {
  play(() => {
    (admin, ann) = (signed_in("admin"), joined("ann"))
    book = list_book(admin, "Algebra", ["Sets", "Lines", "Index"])
    (wren, lines) = (climber(ann, "Wren", book, "skip 9"), book.chapters[1].id)
    for chapter in book.chapters[..2] {
      removing = Server.catalog.remove_chapter(book.id, chapter.id, Seen.of(chapter.title))
      expect admin.send(removing) fails e and e.message.contains("has been reported")
    }

    admin.send(Server.catalog.move_chapter(book.id, lines, book.chapters[0].id))
    _ = admin.send(Server.catalog.rename_chapter(book.id, lines, calls.Edit.of("Lines", "Slopes")))
    expect first_figures(ann).median == 90

    admin.send(Server.catalog.remove_chapter(book.id, book.chapters[2].id, Seen.of("Index")))
    expect ann.send(Server.reports.skip(wren.seen(2))) fails e
      and e.message == "That chapter is no longer in the book."
  })
}

test "neither another parent nor an admin can report for a child, or change their books" {
  play(() => {
    admin = signed_in("admin")
    book = list_book(admin, "Algebra", ["Sets", "Lines"])
    wren = climber(joined("ann"), "Wren", book, "4")
    for outsider in [joined("bo"), admin] {
      _ = climber(outsider, "Kit", book, "")
      for call in [
        Server.reports.finish(wren.seen(1), 3),
        Server.reports.skip(wren.seen(1)),
        Server.reports.clear(wren.seen(0, :finished(4))),
        Server.climbs.start(wren.child_id, book.id, [:friday]),
        Server.climbs.set_aside(wren.child_id, book.id, true),
        Server.climbs.remove(wren.child_id, book.id, Seen.of(1)),
      ] {
        expect outsider.send(call) fails e and e.message == "That child isn't in your family."
      }

      fridays = calls.Edit<calendar.Weekdays>.of(calendar.usual_weekdays, [:friday])
      expect outsider.send(Server.climbs.set_weekdays(wren.child_id, book.id, fridays)) fails e
        and e.message == "That child isn't in your family."
    }
  })
}

test "a screen that's behind can't restart a book, delete unseen reports or report on a removed book" {
  play(() => {
    ann = joined("ann")
    book = list_book(signed_in("admin"), "Algebra", ["Sets", "Lines"])
    wren = climber(ann, "Wren", book, "4")
    expect ann.send(Server.climbs.start(wren.child_id, book.id, [:friday])) fails e
      and e.message == "This child has already started that book."
    expect ann.send(Server.climbs.remove(wren.child_id, book.id, Seen.of(0))) fails e
      and e.code == "changed_elsewhere"
    ann.send(Server.climbs.remove(wren.child_id, book.id, Seen.of(1)))
    expect ann.send(Server.reports.finish(wren.seen(1), 3)) fails e
      and e.message == "That isn't one of this child's books."
  })
}

test "of several reports that race for one child's chapter, just one is saved" {
  play(() => {
    ann = joined("ann")
    wren = climber(ann, "Wren", list_book(signed_in("admin"), "Algebra", ["Sets"]), "")
    simulate(only: [], () => {
      days: List<StudyDays> = [3, 5, 7, 9]
      replies =
        tasks.map_index(days.size, i => ann.post_call(Server.reports.finish(wren.seen(0), days[i])))
      expect replies.count(reply => reply.status() == 200) == 1
      winner = replies.find_where(reply => reply.status() == 200) else never
      expect first_figures(ann) == Figures { median: 10 * days[winner], finished: 1, skipped: 0 }
    })
  })
}

test "a report is saved once through a crash or a failing disk, and outlasts a restart" {
  play(() => {
    ann = joined("ann")
    wren = climber(ann, "Wren", list_book(signed_in("admin"), "Algebra", ["Sets"]), "")
    same_call = ann.with_header("idempotency-key", "first-report")
    _ = simulate(() => same_call.post_call(Server.reports.finish(wren.seen(0), 6)))
    same_call.send(Server.reports.finish(wren.seen(0), 6))
    restart()
    expect first_figures(ann) == Figures { median: 60, finished: 1, skipped: 0 }
  })
}

// ## Through the page

fn outcomes(parent: TestClient) -> List<Outcome> {
  parent.send(Server.progress.all())[0].stages.filter_map(it => it.outcome)
}

test "a parent reports chapter after chapter, and the forecast follows" with test_tabs {
  play(() => {
    coop = small_coop()
    tab = coop.ann.open_tab(coop.wren.address())
    tab.type("Study days", "0")
    tab.click("Finished it")
    expect tab.is_visible("Enter a whole number of days, from 1 to 365.")

    // The pace is now (6 + 9 + 11) / (4 + 6 + 3) = 2, with 12.5 + 6 of the others' days ahead.
    tab.type("Study days", "11")
    tab.click("Finished it")
    expect tab.is_visible("37 study days")
    expect tab.value("Study days") == "" and tab.is_focused("Study days")
    wait(1s)
    tab.click("Skipped it")
    expect tab.is_visible("12 study days")
    tab.click("Undo")
    expect tab.is_visible("37 study days")

    for days in ["20", "3"] {
      tab.type("Study days", days)
      tab.press("enter")
    }

    expect tab.is_visible("All done") and tab.is_visible("In 49 study days, with 1 skipped")
  })
}

test "a parent corrects a report, takes one back and plans a skip" with test_tabs {
  play(() => {
    coop = small_coop()
    tab = coop.ann.open_tab(coop.wren.address())
    tab.click("Change chapter 1")
    expect tab.value("Study days that Wren spent") == "6"
    tab.type("Study days that Wren spent", "2")
    tab.click("Save")
    tab.click("Change chapter 3")
    tab.click("Not done yet")
    tab.click("Report chapter 5")
    tab.click("Mark skipped")

    // At half the others' days, 6 + 3 + 6 take 7.5.
    expect tab.is_visible("8 study days") and tab.is_visible("50% fewer days")
    expect tab.texts(css(".next-chapter h2")) == ["3. Slopes"]
    expect tab.count(css(".steep-ahead li")) == 0
  })
}

test "both report forms warn that a child's days can show even beside others'" with test_tabs {
  play(() => {
    book = list_book(signed_in("admin"), "Algebra", ["Sets", "Lines"])
    (ann, bo) = (joined("ann"), joined("bo"))
    (wren, kit) = (climber(ann, "Wren", book, "6"), climber(bo, "Kit", book, "4"))

    // Wren's isn't the only report, and yet Bo is sent just what it says.
    expect bo.send(Server.progress.one(kit.child_id, book.id)).stages[0].others
      == Figures { median: 60, finished: 1, skipped: 0 }

    tab = ann.open_tab(wren.address())
    warning = "may work out your child's days"
    expect tab.has_text(css(".next-chapter"), warning)
    tab.click("Change chapter 1")
    expect tab.has_text(css(".form-dialog"), warning)
  })
}

test "one press reports one chapter, whatever the network or the finger does" with test_tabs {
  play(() => {
    coop = small_coop()
    tab = coop.ann.open_tab(coop.wren.address())
    tab.set_network(each(:ok, :lost_reply(1)))
    tab.double_click("Skipped it")
    wait(20s)
    expect outcomes(coop.ann) == [:finished(6), :skipped, :finished(9), :skipped]
  })
}

test "a report from another device isn't overwritten unseen, or followed by stale typing"
    with test_tabs {
  play(() => {
    coop = small_coop()
    tab = coop.ann.open_tab(coop.wren.address())
    tab.type("Study days", "7")
    coop.ann.send(Server.reports.finish(coop.wren.seen(3), 8))
    wait(3s)
    expect tab.texts(css(".next-chapter h2")) == ["5. Factoring"] and tab.value("Study days") == ""

    tab.click("Change chapter 1")
    tab.type("Study days that Wren spent", "2")
    coop.ann.send(Server.reports.finish(coop.wren.seen(0, :finished(6)), 30))
    wait(3s)
    tab.click("Save")
    expect tab.screen().contains("changed since")
      and tab.is_visible("Your family's report: Took 30 days")
    expect outcomes(coop.ann)[0] == :finished(30)
    tab.click("Save")
    expect outcomes(coop.ann)[0] == :finished(2)
  })
}

test "the last chapter of the longest book can be reached and reported" with test_tabs {
  set_time_limit(2m)
  play(() => {
    admin = signed_in("admin")
    titles: List<Str> = List.filled(200, "A lesson")
    tab = admin.open_tab(climber(admin, "Wren", list_book(admin, "Latin", titles), "").address())
    tab.scroll_by(css("html"), 0.0, 100_000.0)
    tab.click("Report chapter 200")
    tab.click("Mark skipped")
    expect admin.send(Server.progress.all())[0].stages[199].outcome == :skipped
  })
}
