// The study days spent on a chapter that has no report. In `small_coop`, Wren's chapters 4, 5 and 6
// stretch to 4.5, 18.75 and 9 days. Each scene begins on Monday 1 March 2027.
import calls { Edit, Seen }
import server/scenarios { TestClient, kill, start }
import ../share/study_days { StudyDays }
import ./books
import ./climbs
import ./family { other_parent, own_id }
import ./fixtures { Climber, climber, Coop, list_book, set_days_so_far, small_coop, start_book }
import ./main { play }
import ./progress { Progress }
import ./reports

with scenarios

fn wrens(coop: Coop) -> Progress {
  coop.ann.send(Server.progress.one(coop.wren.child_id, coop.book.id))
}

fn so_far(served: Progress) -> List<StudyDays?> { served.stages.map(it => it.days_so_far) }

test "days so far move the days to go, and no pace, median, count or other child's forecast" {
  play(() => {
    coop = small_coop()
    _ = climber(coop.ann, "Ash", coop.book, "skip")
    (before, shelf) = (coop.ann.send(Server.progress.all()), coop.bo.send(Server.books.shelf()))
    others = coop.bo.send(Server.progress.all())
    set_days_so_far(coop.ann, coop.wren, 3, 2)
    set_days_so_far(coop.ann, coop.wren, 5, 5)

    wren = wrens(coop)
    expect wren.days_left == 26 and so_far(wren) == [none, none, none, 2, none, 5]
    expect wren.pace == before[0].pace
    expect wren.stages.map(it => (it.others, it.grade, it.estimate?.tenths))
      == before[0].stages.map(it => (it.others, it.grade, it.estimate?.tenths))
    expect coop.ann.send(Server.progress.all())[1] == before[1]
    expect coop.bo.send(Server.progress.all()) == others
    expect coop.bo.send(Server.books.shelf()) == shelf
  })
}

test "a report hides a chapter's days so far, which come back when it's cleared" {
  play(() => {
    coop = small_coop()
    set_days_so_far(coop.ann, coop.wren, 3, 2)
    coop.ann.send(Server.reports.finish(coop.wren.seen(3), 4))
    expect wrens(coop).days_left == 28 and so_far(wrens(coop)).all(it => it is none)
    coop.ann.send(Server.reports.clear(coop.wren.seen(3, :finished(4))))
    expect wrens(coop).days_left == 31 and so_far(wrens(coop))[3] == 2
  })
}

test "days so far are refused for a chapter that's reported, removed or changed unseen" {
  play(() => {
    coop = small_coop()
    set_days_so_far(coop.ann, coop.wren, 3, 2)
    (child_id, chapters) = (coop.wren.child_id, coop.book.chapters)
    for (id, why) in [
      (chapters[1].id, "That chapter has been reported, so it has no days so far."),
      (chapters[2].id, "That chapter has been reported, so it has no days so far."),
      ("no such chapter", "That chapter is no longer in the book."),
    ] {
      entering = Server.climbs.set_days_so_far(child_id, coop.book.id, id, Edit.of(none, 3))
      expect coop.ann.send(entering) fails e and e.message == why
    }

    stale = Server.climbs.set_days_so_far(child_id, coop.book.id, chapters[3].id, Edit.of(none, 3))
    expect coop.ann.send(stale) fails e and e.code == "changed_elsewhere"
    expect so_far(wrens(coop)) == [none, none, none, 2, none, none]
  })
}

test "another family, an admin or a parent who has left can't read or change days so far" {
  play(() => {
    coop = small_coop()
    (child_id, chapter_id) = (coop.wren.child_id, coop.book.chapters[3].id)
    cy = other_parent(coop.ann, "cy")
    repeater = cy.with_header("idempotency-key", "entering")
    entering = Server.climbs.set_days_so_far(child_id, coop.book.id, chapter_id, Edit.of(none, 2))
    expect repeater.send(entering) == 2
    cy.send(Server.family.remove_parent(own_id(cy)))
    expect repeater.post_call(entering).status() != 200

    clearing = Server.climbs.set_days_so_far(child_id, coop.book.id, chapter_id, Edit.of(2, none))
    for outsider in [copy coop.bo, copy coop.admin, cy] {
      expect outsider.send(Server.progress.one(child_id, coop.book.id)) fails e
        and e.kind is :not_found
      expect outsider.send(clearing) fails e and e.kind is :not_found
    }

    expect so_far(wrens(coop))[3] == 2
  })
}

test "days so far outlast setting the book aside and a restart, but not removing the book" {
  play(() => {
    coop = small_coop()
    book = list_book(coop.admin, "Botany", ["Seeds", "Roots"])
    wren = start_book(coop.ann, coop.wren.child_id, book, "")
    reading = Server.progress.one(wren.child_id, book.id)
    set_days_so_far(coop.ann, wren, 0, 3)
    for is_set_aside in [true, false] {
      coop.ann.send(Server.climbs.set_aside(wren.child_id, book.id, is_set_aside))
      expect so_far(coop.ann.send(reading)) == [3, none]
    }

    kill()
    start([])
    expect so_far(coop.ann.send(reading)) == [3, none] and coop.ann.send(reading).days_left is none

    coop.ann.send(Server.climbs.remove(wren.child_id, book.id, Seen.of(0)))
    _ = start_book(coop.ann, wren.child_id, book, "")
    expect so_far(coop.ann.send(reading)) == [none, none]
  })
}
