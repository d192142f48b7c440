import server/scenarios
import ./fixtures { climber, small_coop }
import ./main { play }
import ./reports

with scenarios

test "a forecast stretches the others' medians by the child's own pace" {
  play(() => {
    coop = small_coop()
    wren = coop.ann.send(Server.progress.one(coop.wren.child_id, coop.book.id))
    expect wren.stages.map(it => it.others.median) == [40, 70, 60, 30, 125, none]
    expect wren.pace == Pace { chapters: 2, own_tenths: 150, others_tenths: 100 }
    expect wren.stages.filter_map(it => it.estimate?.tenths) == [45, 188, 90]
    expect wren.stages.filter_map(it => it.estimate?.days_away) == [0, 5, 24]
    expect wren.days_left == 33
    expect coop.ann.send(Server.progress.all()) == [wren]
  })
}

test "whatever a child reports, the figures that they're judged by stay the same" {
  play(() => {
    coop = small_coop()
    reading = Server.progress.one(coop.wren.child_id, coop.book.id)
    before = coop.ann.send(reading).stages.map(it => (it.others, it.grade))
    coop.ann.send(Server.reports.finish(coop.wren.seen(0, :finished(6)), 365))
    coop.ann.send(Server.reports.skip(coop.wren.seen(3)))
    coop.ann.send(Server.reports.finish(coop.wren.seen(5), 1))
    expect coop.ann.send(reading).stages.map(it => (it.others, it.grade)) == before
  })
}

test "a brother or sister is one of the others" {
  play(() => {
    coop = small_coop()
    _ = climber(coop.ann, "Ash", coop.book, "20")
    expect coop.ann.send(Server.progress.all()).map(it => it.stages[0].others.finished) == [3, 3]
  })
}

test "neither another parent nor an admin can read a forecast" {
  play(() => {
    coop = small_coop()
    for outsider in [copy coop.bo, copy coop.admin] {
      expect outsider.send(Server.progress.one(coop.wren.child_id, coop.book.id)) fails e
        and e.message == "That child isn't in your family."
      expect outsider.send(Server.progress.all()).all(it => it.label != "Wren")
    }
  })
}
