// Today's date on the reader's device.
import locale
import tab

// Each screen has an instance of its own, so that it never opens with an earlier screen's date.
pub helper device_clock() {
  var date = locale.local_date(Clock.now())
  pub live today = @date

  // A sleep until midnight would miss a jump of the clock, as when a laptop wakes.
  task follow_date {
    run while tab.visible

    loop {
      @date = locale.local_date(Clock.now())
      await sleep(5s)
    }
  }
}
