// What the claims in timetable.stet mean. These go through the calendar one day at a time.
part of timetable

// December 31, 9999.
const last_day_number = 2_932_896

pub spec fn Timetable.is_study_day(self, day: Int) -> Bool {
  day > @today.day_number() and is_on(@weekdays, day) and every away in @breaks {
    day < away.first_day.day_number() or away.last_day.day_number() < day
  }
}

pub spec fn Timetable.study_days_through(self, day: Int) -> Int {
  decreases day - @today.day_number()
  claim result >= 0

  if day <= @today.day_number() { return 0 }
  @study_days_through(day - 1) + Int(@is_study_day(day))
}

// Whether `date` is the nth study date, or is none and the year 9999 ends before that.
pub spec fn Timetable.is_nth(self, date: time.Date?, nth: Int) -> Bool {
  day = date?.day_number() else return @study_days_through(last_day_number) < nth
  @is_study_day(day) and @study_days_through(day) == nth
}

// Day 4 was a Monday.
spec fn is_on(weekdays: [Weekday], day: Int) -> Bool {
  weekdays.has(Weekday.all[(day - 4).floor_mod(7)])
}

spec fn weekdays_in(weekdays: [Weekday], start: Int, end: Int) -> Int {
  decreases end - start
  claim result >= 0

  if end <= start { return 0 }
  weekdays_in(weekdays, start, end - 1) + Int(is_on(weekdays, end))
}

// ## Lemmas

spec fn week_after(weekdays: [Weekday], day: Int) -> Int {
  Int(is_on(weekdays, day + 1))
    + Int(is_on(weekdays, day + 2))
    + Int(is_on(weekdays, day + 3))
    + Int(is_on(weekdays, day + 4))
    + Int(is_on(weekdays, day + 5))
    + Int(is_on(weekdays, day + 6))
    + Int(is_on(weekdays, day + 7))
}

proof fn any_week_has_each_weekday(weekdays: Weekdays, day: Int) {
  claim week_after(weekdays, day) == days_a_week(weekdays)

  prove week_after(weekdays, day) == week_after(weekdays, day.floor_mod(7))
  prove week_after(weekdays, 3) == days_a_week(weekdays)
  prove every first in 0..7 { week_after(weekdays, first) == week_after(weekdays, 3) }
}

proof fn whole_weeks(weekdays: Weekdays, start: Int, weeks: Int) {
  require weeks >= 0
  decreases weeks
  claim weekdays_in(weekdays, start, start + 7 * weeks) == weeks * days_a_week(weekdays)

  if weeks > 0 {
    day = start + 7 * (weeks - 1)
    whole_weeks(weekdays, start, weeks - 1)
    any_week_has_each_weekday(weekdays, day)
    prove weekdays_in(weekdays, start, day + 7)
      == weekdays_in(weekdays, start, day) + week_after(weekdays, day)
  }
}

proof fn weekdays_only_grow(weekdays: [Weekday], start: Int, earlier: Int, later: Int) {
  about weekdays_in(weekdays, start, earlier), weekdays_in(weekdays, start, later)
  claim if earlier < later and start < later {
    weekdays_in(weekdays, start, earlier) + Int(is_on(weekdays, later))
      <= weekdays_in(weekdays, start, later)
  }
}

pub proof fn study_days_only_grow(timetable: Timetable, earlier: Int, later: Int) {
  about timetable.study_days_through(earlier), timetable.study_days_through(later)
  claim if earlier < later {
    timetable.study_days_through(earlier) + Int(timetable.is_study_day(later))
      <= timetable.study_days_through(later)
  }
}

pub proof fn more_weekdays_never_hurt(fewer: Timetable, more: Timetable, day: Int) {
  about fewer.study_days_through(day), more.study_days_through(day)

  decreases day - fewer.today.day_number()

  claim if fewer.today == more.today and fewer.breaks == more.breaks and every weekday: Weekday {
    if fewer.weekdays.has(weekday) { more.weekdays.has(weekday) }
  } {
    fewer.study_days_through(day) <= more.study_days_through(day)
  }

  if day > fewer.today.day_number() { more_weekdays_never_hurt(fewer, more, day - 1) }
}

// Between two breaks, every one of the weekdays counts.
proof fn in_term_counts(timetable: Timetable, start: Int, end: Int) {
  require start >= timetable.today.day_number()
  require every away in timetable.breaks {
    away.last_day.day_number() <= start or end < away.first_day.day_number()
  }

  decreases end - start
  claim timetable.study_days_through(max(start, end))
    == timetable.study_days_through(start) + weekdays_in(timetable.weekdays, start, end)

  if start < end { in_term_counts(timetable, start, end - 1) }
}

// In a break, no day does.
proof fn in_break_counts(timetable: Timetable, start: Int, end: Int, away: BreakDetails) {
  require timetable.breaks.has(away)
  require away.first_day.day_number() <= start + 1 and end <= away.last_day.day_number()
  decreases end - start
  claim timetable.study_days_through(max(start, end)) == timetable.study_days_through(start)

  if start < end { in_break_counts(timetable, start, end - 1, away) }
}
