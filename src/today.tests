// Which day an open page counts from. Wren's target is the day that she'd finish on, as of Monday
// 1 March 2027.
import test_tabs { wait }
import time
import server/scenarios
import ./fixtures { chapter_dates, Coop, forecast, in_2027, set_target, small_coop }
import ./main { play }

with scenarios, test_tabs

fn time_until(moment: Str) -> Duration {
  Duration.from_ms((time.parse(moment) else never).ms() - scenarios.checkpoint().at)
}

// Returns with the clock at 23:58.
fn late_on_monday() -> Coop {
  coop = small_coop()
  set_target(coop.ann, coop.wren, in_2027("04-27"))
  scenarios.move_clock(time_until("2027-03-01T23:58:00Z"))
  coop
}

const on_monday: List<Text> = ["Done around Apr 27, 2027", "On track"]
const on_tuesday: List<Text> = ["Done around Apr 28, 2027", "1 study day short"]
const a_week_later: List<Text> = ["Done around May 4, 2027", "4 study days short"]

test "a screen that's opened after midnight counts from the new day" {
  play(() => {
    coop = late_on_monday()
    tab = coop.ann.open_tab(coop.wren.address())
    expect forecast(tab)[1..] == on_monday
    scenarios.move_clock(9m)
    tab.click("Our children")
    expect forecast(tab)[1..] == on_tuesday
    tab.click("Algebra")
    expect forecast(tab)[1..] == on_tuesday
  })
}

test "a screen that stays in view catches up within ten seconds of midnight, and keeps its typing" {
  play(() => {
    coop = late_on_monday()
    tab = coop.ann.open_tab(coop.wren.address())
    tab.type("Study days", "5")
    expect forecast(tab)[1..] == on_monday and chapter_dates(tab)[0] == "Mar 2, 2027 to Mar 9, 2027"
    wait(time_until("2027-03-02T00:00:10Z"))
    expect forecast(tab)[1..] == on_tuesday
      and chapter_dates(tab)[0] == "Mar 3, 2027 to Mar 10, 2027"
    expect tab.value("Study days") == "5"
    tab.click("Our children")
    expect forecast(tab)[1..] == on_tuesday
  })
}

test "a card that's left open overnight catches up within ten seconds of midnight" {
  set_time_limit(2m)
  play(() => {
    coop = small_coop()
    scenarios.wait(time_until("2027-03-01T23:55:00Z"))
    tab = coop.ann.open_tab("/")
    expect forecast(tab) == ["33 study days to go", "Done around Apr 27, 2027"]
    wait(time_until("2027-03-02T00:00:10Z"))
    expect forecast(tab) == ["33 study days to go", "Done around Apr 28, 2027"]
  })
}

test "a tab that's shown again after a week counts from that day at once" {
  play(() => {
    coop = late_on_monday()
    tab = coop.ann.open_tab(coop.wren.address())
    tab.hide()
    scenarios.move_clock(7 * 24h)
    tab.show()
    expect forecast(tab)[1..] == a_week_later
      and chapter_dates(tab)[0] == "Mar 9, 2027 to Mar 16, 2027"
  })
}

type Return = stays_in_view | is_shown_again | by_link | by_back

test "whichever way the clock jumps, each screen then says just what a reload does" {
  set_time_limit(2m)
  (is_home, way) = (each(true, false), Return.all[each(0..Return.all.size)])
  (link_away, link_back) = if is_home {
    ("Algebra", "Our children")
  } else {
    ("Our children", "Algebra")
  }

  play(() => {
    coop = late_on_monday()
    tab = coop.ann.open_tab(if is_home { "/" } else { coop.wren.address() })
    for jump in [9m, 7 * 24h, -4 * 24h, 20 * 24h] {
      before = tab.screen()
      match way {
        :stays_in_view => {}
        :is_shown_again => tab.hide()
        :by_link | :by_back => tab.click(link_away)
      }

      scenarios.move_clock(jump)
      match way {
        :stays_in_view => wait(10s)
        :is_shown_again => tab.show()
        :by_link => tab.click(link_back)
        :by_back => tab.back()
      }

      after = tab.screen()
      tab.reload()
      expect tab.screen() != before
      expect after == tab.screen()
    }
  })
}

test "an open dialog keeps its typing when the day changes" {
  play(() => {
    coop = late_on_monday()
    tab = coop.ann.open_tab(coop.wren.address())
    tab.click("Days so far for chapter 5")
    tab.type("Study days so far", "3")
    scenarios.move_clock(9m)
    wait(10s)
    expect forecast(tab)[1..] == on_tuesday and tab.value("Study days so far") == "3"
  })
}
