// Which dates a child studies a book on. The sums are in day numbers, and go a break at a time and
// then by whole weeks, since a forecast may be thousands of years long.
part study_dates

import time
import ../../share/calendar { BreakDetails, Weekday, Weekdays }

pub type Timetable {
  pub readonly today: time.Date,
  pub readonly weekdays: Weekdays,
  pub readonly breaks: List<BreakDetails>,
}
  claim every j in 0..@breaks.size {
    every i in 0..j {
      @breaks[i].first_day.day_number() <= @breaks[j].first_day.day_number()
    }
  }

pub fn Timetable.new(today: time.Date, weekdays: Weekdays, breaks: [BreakDetails]) -> Timetable {
  claim result.today == today
    and result.weekdays == weekdays
    and is_permutation(result.breaks, breaks)

  Timetable { today, weekdays, breaks: breaks.sorted_by(it => it.first_day.day_number()) }
}

// Returns the nth study date, or none if that's after the year 9999.
pub fn Timetable.date(self, nth: Int) -> time.Date? {
  require nth >= 1
  claim @is_nth(result, nth)

  var reached: Int = @today.day_number(), left = nth
  for done, away in @breaks {
    invariant reached >= @today.day_number()
      and left >= 1
      and @study_days_through(reached) + left == nth
    invariant every i in 0..done { @breaks[i].last_day.day_number() <= reached }

    in_term = weekdays_between(@weekdays, reached, away.first_day.day_number() - 1)
    if left <= in_term { break }
    proof in_term_counts(self, reached, away.first_day.day_number() - 1)
    proof in_break_counts(
      self,
      max(reached, away.first_day.day_number() - 1),
      away.last_day.day_number(),
      away,
    )
    left -= in_term
    reached = max(reached, away.last_day.day_number())
  }

  day = weekday_after(@weekdays, reached, left)
  prove every away in @breaks {
    away.last_day.day_number() <= reached or day < away.first_day.day_number()
  }

  proof in_term_counts(self, reached, day)
  time.Date.from_day_number(try time.DayNumber.of(day))
}

// How many study dates there are, up to and including `last`.
pub fn Timetable.count_through(self, last: time.Date) -> Int {
  claim result == @study_days_through(last.day_number())

  end: Int = last.day_number()
  var reached: Int = @today.day_number(), count = 0
  for done, away in @breaks {
    invariant reached >= @today.day_number() and count == @study_days_through(min(reached, end))
    invariant every i in 0..done { @breaks[i].last_day.day_number() <= reached }

    proof in_term_counts(self, reached, min(end, away.first_day.day_number() - 1))
    proof in_break_counts(
      self,
      max(reached, away.first_day.day_number() - 1),
      min(end, away.last_day.day_number()),
      away,
    )
    count += weekdays_between(@weekdays, reached, min(end, away.first_day.day_number() - 1))
    reached = max(reached, away.last_day.day_number())
  }

  proof in_term_counts(self, reached, end)
  count + weekdays_between(@weekdays, reached, end)
}

pub fn Timetable.also_on(self, more: [Weekday]) -> Timetable {
  claim result.today == @today and result.breaks == @breaks
  claim every day: Weekday {
    result.weekdays.has(day) == (@weekdays.has(day) or more.has(day))
  }

  Timetable { ..self, weekdays: Weekday.all.filter(it => @weekdays.has(it) or more.has(it)) }
}

// ## Weekdays, with no breaks

// Day 0 was a Thursday.
fn weekday_on(day: Int) -> Weekday { Weekday.all[(day + 3).floor_mod(7)] }

fn days_a_week(weekdays: Weekdays) -> Int { Weekday.all.count(it => weekdays.has(it)) }

// How many of the days after `start`, up to and including `end`, are on one of the weekdays.
fn weekdays_between(weekdays: Weekdays, start: Int, end: Int) -> Int {
  claim result == weekdays_in(weekdays, start, end)

  if end <= start { return 0 }
  weeks = (end - start) / 7
  var count = weeks * days_a_week(weekdays)
  proof whole_weeks(weekdays, start, weeks)
  for day in start + 7 * weeks..end {
    invariant count == weekdays_in(weekdays, start, day)

    if weekdays.has(weekday_on(day + 1)) { count += 1 }
  }

  count
}

// The nth day after `start` that's on one of the weekdays.
fn weekday_after(weekdays: Weekdays, start: Int, nth: Int) -> Int {
  require nth >= 1
  claim result > start and is_on(weekdays, result) and weekdays_in(weekdays, start, result) == nth

  weeks = (nth - 1) / days_a_week(weekdays)
  var day = start + 7 * weeks, left = nth - weeks * days_a_week(weekdays)
  proof whole_weeks(weekdays, start, weeks)
  while left > 0 {
    invariant day >= start and left >= 0 and weekdays_in(weekdays, start, day) + left == nth
    invariant left > 0 or (day > start and is_on(weekdays, day))

    day += 1
    if weekdays.has(weekday_on(day)) { left -= 1 }
  }

  day
}
