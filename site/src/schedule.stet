// Puts a child's forecast on the family's calendar.
import time
import ../../share/calendar { Break }
import ../../src/progress { Progress }
import ./timetable { Timetable }

// Returns none for a book that has no dates, since it's done, set aside or without a forecast.
pub fn timetable_for(progress: Progress, family_breaks: [Break], today: time.Date?) -> Timetable? {
  if progress.is_set_aside or progress.days_left is none or progress.days_left == 0 { return none }
  own = family_breaks
    .map(it => it.details)
    .filter(it => it.child_id is none or it.child_id == progress.child_id)
  Timetable(try today, progress.weekdays, own)
}

pub fn finish_date(progress: Progress, timetable: Timetable) -> time.Date? {
  timetable.date(try progress.days_left)
}
