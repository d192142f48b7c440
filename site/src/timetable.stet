// Which dates a child studies a book on. The sums are in day numbers, and go by whole weeks, since
// a forecast may be thousands of years long.
import time
import ../../share/calendar { Weekday, Weekdays }

pub data Timetable { today: time.Date, weekdays: Weekdays }

// Returns the nth study date, or none if that's after the year 9999.
pub fn Timetable.date(self, nth: Int) -> time.Date? {
  require nth >= 1

  day = weekday_after(@weekdays, @today.day_number(), nth)
  time.Date.from_day_number(try time.DayNumber.of(day))
}

// Day 0 was a Thursday.
fn weekday_on(day: Int) -> Weekday { Weekday.all[(day + 3).floor_mod(7)] }

fn days_a_week(weekdays: Weekdays) -> Int { Weekday.all.count(it => weekdays.has(it)) }

// The nth day after `start` that's on one of the weekdays.
fn weekday_after(weekdays: Weekdays, start: Int, nth: Int) -> Int {
  require nth >= 1

  weeks = (nth - 1) / days_a_week(weekdays)
  var day = start + 7 * weeks, left = nth - weeks * days_a_week(weekdays)
  while left > 0 {
    day += 1
    if weekdays.has(weekday_on(day)) { left -= 1 }
  }

  day
}
