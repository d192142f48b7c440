// Puts a child's forecast on the family's calendar.
import time
import ../../share/calendar { Break, BreakDetails, Weekday }
import ../../src/forecast { Estimate }
import ../../src/progress { Progress, Stage }
import ./timetable { Timetable }

// Returns none for a book that has no dates, since it's done, set aside or without a forecast.
pub fn timetable_for(progress: Progress, family_breaks: [Break], today: time.Date?) -> Timetable? {
  if progress.is_set_aside or progress.days_left is none or progress.days_left == 0 { return none }
  own = family_breaks
    .map(it => it.details)
    .filter(it => it.child_id is none or it.child_id == progress.child_id)
  Timetable(try today, progress.weekdays, own)
}

pub fn finish_date(progress: Progress, timetable: Timetable) -> time.Date? {
  timetable.date(try progress.days_left)
}

// A chapter has no end if that's after the year 9999.
pub data Dates { begins: time.Date, ends: time.Date? }

// Several short chapters may share a day, so one can end on the day that the previous one did.
pub fn chapter_dates(estimate: Estimate, timetable: Timetable) -> Dates? {
  begins = try timetable.date(min(estimate.days_away + 1, estimate.days_through))
  Dates { begins, ends: timetable.date(estimate.days_through) }
}

pub fn breaks_during(dates: Dates, timetable: Timetable) -> List<BreakDetails> {
  timetable.breaks.filter(
    it => dates.begins < it.first_day and (dates.ends.map(ends => it.last_day < ends) else true)
  )
}

// ## A target

pub type Verdict = passed | on_track(spare: Int) | short(Shortfall)

// `reached` is the last unreported chapter that ends by the target. `to_add` is none if all seven
// weekdays wouldn't do.
pub data Shortfall { days: Int, reached: Stage?, to_add: List<Weekday>? }

pub fn verdict(progress: Progress, timetable: Timetable) -> Verdict? {
  (target, needed) = (try progress.target, try progress.days_left)
  if target < timetable.today { return :passed }
  available = timetable.count_through(target)
  if available >= needed { return :on_track(available - needed) }
  :short(Shortfall {
    days: needed - available,
    reached: progress.stages.last_where(
      it => it.estimate is some(own) and own.days_through <= available
    ),
    to_add: weekdays_to_add(timetable, target, needed),
  })
}

// Takes the unused weekdays in order from Monday, until the book fits.
fn weekdays_to_add(timetable: Timetable, target: time.Date, needed: Int) -> List<Weekday>? {
  unused = Weekday.all.filter(it => not timetable.weekdays.has(it))
  for count in 1..=unused.size {
    if timetable.also_on(unused[..count]).count_through(target) >= needed { return unused[..count] }
  }

  none
}
