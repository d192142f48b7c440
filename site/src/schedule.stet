// Puts a child's forecast on the family's calendar.
import time
import ../../share/calendar { Break, BreakDetails, Weekday }
import ../../src/forecast { Estimate }
import ../../src/progress { Progress, Stage }
import ./timetable { Timetable }

// Returns none for a book that has no dates, since it's done, set aside or without a forecast.
pub fn timetable_for(progress: Progress, family_breaks: [Break], today: time.Date?) -> Timetable? {
  claim (result is none)
    == (today is none or progress.is_set_aside or (progress.days_left else 0) == 0)
  claim if result is some(made) {
    made.today == today and made.weekdays == progress.weekdays and every details: BreakDetails {
      made.breaks.has(details)
        == (is_for(details, progress.child_id) and family_breaks.any(it => it.details == details))
    }
  }

  if progress.is_set_aside or progress.days_left is none or progress.days_left == 0 { return none }
  own = family_breaks
    .map(it => it.details)
    .filter(it => it.child_id is none or it.child_id == progress.child_id)
  Timetable(try today, progress.weekdays, own)
}

pub fn finish_date(progress: Progress, timetable: Timetable) -> time.Date? {
  claim if progress.days_left is some(days) {
    timetable.is_nth(result, days)
  } else {
    result is none
  }

  timetable.date(try progress.days_left)
}

// A chapter has no end if that's after the year 9999.
pub data Dates { begins: time.Date, ends: time.Date? }

// Several short chapters may share a day, so one can end on the day that the previous one did.
pub fn chapter_dates(estimate: Estimate, timetable: Timetable) -> Dates? {
  spec first = if estimate.days_away < estimate.days_through {
    estimate.days_away + 1
  } else {
    estimate.days_through
  }

  claim timetable.is_nth(result?.begins, first)
    and timetable.is_nth(result?.ends, estimate.days_through)
  claim if result is some(dates) and dates.ends is some(ends) { dates.begins <= ends }

  begins = try timetable.date(min(estimate.days_away + 1, estimate.days_through))
  Dates { begins, ends: timetable.date(estimate.days_through) }
}

pub fn breaks_during(dates: Dates, timetable: Timetable) -> List<BreakDetails> {
  timetable.breaks.filter(
    it => dates.begins < it.first_day and (dates.ends.map(ends => it.last_day < ends) else true)
  )
}

// ## A target

pub type Verdict = passed | on_track(spare: Int) | short(Shortfall)

// `reached` is the last unreported chapter that ends by the target. `to_add` is none if all seven
// weekdays wouldn't do.
pub data Shortfall { days: Int, reached: Stage?, to_add: List<Weekday>? }

pub fn verdict(progress: Progress, timetable: Timetable) -> Verdict? {
  claim (result is none) == (progress.target is none or progress.days_left is none)
  claim if progress.target is some(target)
      and progress.days_left is some(needed)
      and result is some(said) {
    available = timetable.study_days_through(target.day_number())
    match said {
      :passed => target < timetable.today
      :on_track(spare) => target >= timetable.today and spare >= 0 and spare == available - needed
      :short(by) => target >= timetable.today and by.days > 0 and by.days == needed - available
    }
  }

  (target, needed) = (try progress.target, try progress.days_left)
  if target < timetable.today { return :passed }
  available = timetable.count_through(target)
  if available >= needed { return :on_track(available - needed) }
  :short(Shortfall {
    days: needed - available,
    reached: progress.stages.last_where(
      it => it.estimate is some(own) and own.days_through <= available
    ),
    to_add: weekdays_to_add(timetable, target, needed),
  })
}

// Takes the unused weekdays in order from Monday, until the book fits.
fn weekdays_to_add(timetable: Timetable, target: time.Date, needed: Int) -> List<Weekday>? {
  claim every changed: Timetable {
    fits = changed.study_days_through(target.day_number()) >= needed
    match result {
      some(more) => if has_also(changed, timetable, more) { fits }
      none => if changed.today == timetable.today
          and changed.breaks == timetable.breaks
          and timetable.study_days_through(target.day_number()) < needed {
        not fits
      }
    }
  }

  unused = Weekday.all.filter(it => not timetable.weekdays.has(it))
  for count in 1..=unused.size {
    if timetable.also_on(unused[..count]).count_through(target) >= needed { return unused[..count] }
  }

  none
}

// ## What must never happen

spec fn is_for(details: BreakDetails, child_id: Text) -> Bool {
  details.child_id is none or details.child_id == child_id
}

// Every forecast date is some nth study date.
pub proof fn no_date_is_a_day_off(
  progress: Progress,
  family_breaks: [Break],
  today: time.Date,
  timetable: Timetable,
  nth: Int,
  date: time.Date,
) {
  require timetable_for(progress, family_breaks, today) == timetable and timetable.is_nth(date, nth)

  claim date > today and progress.weekdays.has(Weekday.all[date.weekday() - 1])
  claim every away in family_breaks {
    if is_for(away.details, progress.child_id) {
      date < away.details.first_day or away.details.last_day < date
    }
  }
}

// src/forecast_rules.stet proves that every estimate's days are within the days left.
pub proof fn no_chapter_is_after_the_finish(
  progress: Progress,
  timetable: Timetable,
  estimate: Estimate,
  dates: Dates?,
  finish: time.Date,
) {
  require progress.days_left is some(days) and estimate.days_through <= days
  require chapter_dates(estimate, timetable) == dates and finish_date(progress, timetable) == finish

  claim dates is some(known) and known.ends is some(ends) and known.begins <= ends <= finish
}

pub proof fn on_track_means_in_time(
  progress: Progress,
  timetable: Timetable,
  said: Verdict,
  finish: time.Date?,
) {
  require verdict(progress, timetable) == said and finish_date(progress, timetable) == finish

  claim (said is :on_track(_))
    == (finish is some(date) and progress.target is some(target) and date <= target)
}

// `changed` is the timetable once the parent has chosen other weekdays.
pub proof fn the_advice_is_true(
  progress: Progress,
  timetable: Timetable,
  by: Shortfall,
  changed: Timetable,
  said: Verdict,
) {
  require verdict(progress, timetable) == :short(by) and verdict(progress, changed) == said
  require changed.today == timetable.today and changed.breaks == timetable.breaks

  claim if by.to_add is some(more) and has_also(changed, timetable, more) { said is :on_track(_) }
  claim if by.to_add is none { said is :short(_) }
}

// Whether `changed` differs from `timetable` only by having at least these weekdays as well.
spec fn has_also(changed: Timetable, timetable: Timetable, more: [Weekday]) -> Bool {
  changed.today == timetable.today and changed.breaks == timetable.breaks and every day: Weekday {
    if timetable.weekdays.has(day) or more.has(day) { changed.weekdays.has(day) }
  }
}
