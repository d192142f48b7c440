// Puts a child's forecast on the family's calendar.
import time
import ../../share/calendar { Break, BreakDetails }
import ../../src/forecast { Estimate }
import ../../src/progress { Progress }
import ./timetable { Timetable }

// Returns none for a book that has no dates, since it's done, set aside or without a forecast.
pub fn timetable_for(progress: Progress, family_breaks: [Break], today: time.Date?) -> Timetable? {
  if progress.is_set_aside or progress.days_left is none or progress.days_left == 0 { return none }
  own = family_breaks
    .map(it => it.details)
    .filter(it => it.child_id is none or it.child_id == progress.child_id)
  Timetable(try today, progress.weekdays, own)
}

pub fn finish_date(progress: Progress, timetable: Timetable) -> time.Date? {
  timetable.date(try progress.days_left)
}

// A chapter has no end if that's after the year 9999.
pub data Dates { begins: time.Date, ends: time.Date? }

// Several short chapters may share a day, so one can end on the day that the previous one did.
pub fn chapter_dates(estimate: Estimate, timetable: Timetable) -> Dates? {
  begins = try timetable.date(min(estimate.days_away + 1, estimate.days_through))
  Dates { begins, ends: timetable.date(estimate.days_through) }
}

pub fn breaks_during(dates: Dates, timetable: Timetable) -> List<BreakDetails> {
  timetable.breaks.filter(
    it => dates.begins < it.first_day and (dates.ends.map(ends => it.last_day < ends) else true)
  )
}
