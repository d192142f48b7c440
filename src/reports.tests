import tasks
import server/scenarios { TestClient, kill, start }
import ./account { joined, signed_in }
import ./books
import ./catalog
import ./children
import ./climbs
import ./fixtures { climber, list_book }
import ./main { play }
import ./medians { Figures }

with scenarios

fn first_figures(member: TestClient) -> Figures {
  member.send(Server.books.shelf())[0].chapters[0].figures
}

test "a chapter's median follows each report, correction and removal" {
  play(() => {
    (ann, bo) = (joined("ann"), joined("bo"))
    book = list_book(signed_in("admin"), "Algebra", ["Sets", "Lines"])
    wren = climber(ann, "Wren", book, "4 50")
    ash = climber(ann, "Ash", book, "20")
    kit = climber(bo, "Kit", book, "skip")
    expect first_figures(bo) == Figures { median: 120, finished: 2, skipped: 1 }

    bo.send(Server.reports.finish(kit.seen(0, :skipped), 5))
    expect first_figures(bo) == Figures { median: 50, finished: 3, skipped: 0 }
    ann.send(Server.reports.clear(ash.seen(0, :finished(20))))
    expect first_figures(bo) == Figures { median: 45, finished: 2, skipped: 0 }
    ann.send(Server.children.remove(Seen.of(children.Child { id: wren.child_id, label: "Wren" })))
    expect first_figures(bo) == Figures { median: 50, finished: 1, skipped: 0 }
    bo.send(Server.climbs.remove(kit.child_id, book.id, Seen.of(1)))
    expect first_figures(bo) == Figures { median: none, finished: 0, skipped: 0 }
  })
}

test "a report follows its chapter, which a coordinator can't remove" {
  play(() => {
    (admin, ann) = (signed_in("admin"), joined("ann"))
    book = list_book(admin, "Algebra", ["Sets", "Lines", "Index"])
    (wren, lines) = (climber(ann, "Wren", book, "skip 9"), book.chapters[1].id)
    for chapter in book.chapters[..2] {
      removing = Server.catalog.remove_chapter(book.id, chapter.id, Seen.of(chapter.title))
      expect admin.send(removing) fails e and e.message.contains("has been reported")
    }

    admin.send(Server.catalog.move_chapter(book.id, lines, book.chapters[0].id))
    _ = admin.send(Server.catalog.rename_chapter(book.id, lines, calls.Edit.of("Lines", "Slopes")))
    expect first_figures(ann).median == 90

    admin.send(Server.catalog.remove_chapter(book.id, book.chapters[2].id, Seen.of("Index")))
    expect ann.send(Server.reports.skip(wren.seen(2))) fails e
      and e.message == "That chapter is no longer in the book."
  })
}

test "neither another parent nor an admin can report for a child, or change their books" {
  play(() => {
    admin = signed_in("admin")
    book = list_book(admin, "Algebra", ["Sets", "Lines"])
    wren = climber(joined("ann"), "Wren", book, "4")
    for outsider in [joined("bo"), admin] {
      _ = climber(outsider, "Kit", book, "")
      for call in [
        Server.reports.finish(wren.seen(1), 3),
        Server.reports.skip(wren.seen(1)),
        Server.reports.clear(wren.seen(0, :finished(4))),
        Server.climbs.start(wren.child_id, book.id, 5),
        Server.climbs.set_days_a_week(wren.child_id, book.id, 1),
        Server.climbs.set_aside(wren.child_id, book.id, true),
        Server.climbs.remove(wren.child_id, book.id, Seen.of(1)),
      ] {
        expect outsider.send(call) fails e and e.message == "That child isn't in your family."
      }
    }
  })
}

test "a screen that's behind can't restart a book, delete unseen reports or report on a removed book" {
  play(() => {
    ann = joined("ann")
    book = list_book(signed_in("admin"), "Algebra", ["Sets", "Lines"])
    wren = climber(ann, "Wren", book, "4")
    expect ann.send(Server.climbs.start(wren.child_id, book.id, 2)) fails e
      and e.message == "Wren has already started that book."
    expect ann.send(Server.climbs.remove(wren.child_id, book.id, Seen.of(0))) fails e
      and e.code == "changed_elsewhere"
    ann.send(Server.climbs.remove(wren.child_id, book.id, Seen.of(1)))
    expect ann.send(Server.reports.finish(wren.seen(1), 3)) fails e
      and e.message == "That isn't one of Wren's books."
  })
}

test "of several reports that race for one child's chapter, just one is saved" {
  play(() => {
    ann = joined("ann")
    wren = climber(ann, "Wren", list_book(signed_in("admin"), "Algebra", ["Sets"]), "")
    simulate(only: [], () => {
      days: List<StudyDays> = [3, 5, 7, 9]
      replies =
        tasks.map_index(days.size, i => ann.post_call(Server.reports.finish(wren.seen(0), days[i])))
      expect replies.count(reply => reply.status() == 200) == 1
      winner = replies.find_where(reply => reply.status() == 200) else never
      expect first_figures(ann) == Figures { median: 10 * days[winner], finished: 1, skipped: 0 }
    })
  })
}

test "a report is saved once through a crash or a failing disk, and outlasts a restart" {
  play(() => {
    ann = joined("ann")
    wren = climber(ann, "Wren", list_book(signed_in("admin"), "Algebra", ["Sets"]), "")
    same_call = ann.with_header("idempotency-key", "first-report")
    _ = simulate(() => same_call.post_call(Server.reports.finish(wren.seen(0), 6)))
    same_call.send(Server.reports.finish(wren.seen(0), 6))
    kill()
    start([])
    expect first_figures(ann) == Figures { median: 60, finished: 1, skipped: 0 }
  })
}
