// Which dates a child studies a book on. The sums are in day numbers, and go a break at a time and
// then by whole weeks, since a forecast may be thousands of years long.
import time
import ../../share/calendar { BreakDetails, Weekday, Weekdays }

// The child's breaks are in the order of their first days.
pub type Timetable {
  pub readonly today: time.Date,
  pub readonly weekdays: Weekdays,
  pub readonly breaks: List<BreakDetails>,
}

pub fn Timetable.new(today: time.Date, weekdays: Weekdays, breaks: [BreakDetails]) -> Timetable {
  Timetable { today, weekdays, breaks: breaks.sorted_by(it => it.first_day.day_number()) }
}

// Returns the nth study date, or none if that's after the year 9999.
pub fn Timetable.date(self, nth: Int) -> time.Date? {
  require nth >= 1

  var reached: Int = @today.day_number(), left = nth
  for away in @breaks {
    in_term = weekdays_between(@weekdays, reached, away.first_day.day_number() - 1)
    if left <= in_term { break }
    left -= in_term
    reached = max(reached, away.last_day.day_number())
  }

  time.Date.from_day_number(try time.DayNumber.of(weekday_after(@weekdays, reached, left)))
}

// How many study dates there are, up to and including `last`.
pub fn Timetable.count_through(self, last: time.Date) -> Int {
  end: Int = last.day_number()
  var reached: Int = @today.day_number(), count = 0
  for away in @breaks {
    count += weekdays_between(@weekdays, reached, min(end, away.first_day.day_number() - 1))
    reached = max(reached, away.last_day.day_number())
  }

  count + weekdays_between(@weekdays, reached, end)
}

pub fn Timetable.also_on(self, more: [Weekday]) -> Timetable {
  Timetable { ..self, weekdays: Weekday.all.filter(it => @weekdays.has(it) or more.has(it)) }
}

// ## Weekdays, with no breaks

// Day 0 was a Thursday.
fn weekday_on(day: Int) -> Weekday { Weekday.all[(day + 3).floor_mod(7)] }

fn days_a_week(weekdays: Weekdays) -> Int { Weekday.all.count(it => weekdays.has(it)) }

// How many of the days after `start`, up to and including `end`, are on one of the weekdays.
fn weekdays_between(weekdays: Weekdays, start: Int, end: Int) -> Int {
  if end <= start { return 0 }
  weeks = (end - start) / 7
  var count = weeks * days_a_week(weekdays)
  for day in start + 7 * weeks..end {
    if weekdays.has(weekday_on(day + 1)) { count += 1 }
  }

  count
}

// The nth day after `start` that's on one of the weekdays.
fn weekday_after(weekdays: Weekdays, start: Int, nth: Int) -> Int {
  require nth >= 1

  weeks = (nth - 1) / days_a_week(weekdays)
  var day = start + 7 * weeks, left = nth - weeks * days_a_week(weekdays)
  while left > 0 {
    day += 1
    if weekdays.has(weekday_on(day)) { left -= 1 }
  }

  day
}
