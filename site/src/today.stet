// Today's date on the reader's device.
import locale

pub var date = locale.local_date(Clock.now())

// A tab may stay open overnight.
task follow_date {
  loop {
    await sleep(10m)
    @date = locale.local_date(Clock.now())
  }
}
