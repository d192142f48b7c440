// A child's pace, and the study days that they still need. A forecast takes four steps, which are
// in that order below:
// 1. Compare the child's finished chapters with the others' medians, which gives a pace.
// 2. Guess at any chapter that nobody else has finished.
// 3. Stretch each unreported chapter by the pace, and take off its days so far.
// 4. Add up what's left, and round that up to whole days.
//
// What the claims mean comes last, and forecast_rules.stet has the rules that compare forecasts.
part forecast_rules

import ../share/study_days { Height, Outcome, StudyDays }
import ./medians

// ## Units
// All of it is in whole numbers.

// Whole study days, as a parent is told them.
pub type Days = Int

// Tenths of a study day, as a `Height` is, since a median can fall between two days.
pub type Tenths = Int

// A stretched time is a height × the child's tenths / the others' tenths, which is seldom whole. So
// it's counted in ticks, which leave out that division: a tenth of a day is `others_tenths` of
// them. They add up exactly, and a book of many short lessons doesn't drift.
type Ticks = distinct Int

// One chapter for one child. `others` is its median without that child. `days_so_far` count only
// while there's no outcome.
pub data Leg { outcome: Outcome?, others: Height?, days_so_far: StudyDays? = none }

// ## 1. The pace

// The chapters that both the child and someone else have finished, and how long those took in all.
pub data Pace { chapters: Int, own_tenths: Tenths, others_tenths: Tenths }
  where own_tenths > 0 and others_tenths > 0

// Returns none until there's a chapter to compare.
pub fn pace_of(legs: [Leg]) -> Pace? {
  spec shared = legs.filter(leg => leg.outcome is some(:finished(_)) and leg.others is not none)
  claim (result is none) == shared.is_empty()
  claim if result is some(pace) {
    pace.chapters == shared.size
      and pace.own_tenths
        == shared.sum(leg => if leg.outcome is some(:finished(days)) { 10 * days } else { 0 })
      and pace.others_tenths == shared.sum(leg => leg.others else 0)
  }

  var chapters = 0, own_tenths = 0, others_tenths = 0
  for leg in legs {
    if leg.outcome is some(:finished(days)) and leg.others is some(height) {
      chapters += 1
      own_tenths += study_days.height_of(days)
      others_tenths += height
    }
  }

  if chapters == 0 { return none }
  Pace { chapters, own_tenths, others_tenths }
}

// ## 2. The guess

// The height that stands in for a chapter that nobody else has finished. It's rounded down to a
// tenth of a day, and nothing else is rounded on the way to the days to go.
pub fn middle_height(legs: [Leg]) -> Height? {
  spec known = legs.filter_map(leg => leg.others)
  claim (result is none) == legs.all(leg => leg.others is none)
  claim result == medians.median_of(known)

  // A guess is never shorter, or longer, than all the chapters that are known.
  claim if result is some(guess) {
    known.any(it => it <= guess) and known.any(it => it >= guess)
  }

  medians.median(legs.filter_map(leg => leg.others))
}

// ## 3. What's left of a chapter

fn ticks_a_day(pace: Pace?) -> Ticks { Ticks(10 * (pace?.others_tenths else 1)) }

// Stretches a chapter to the child's pace, or with no pace the group's, and takes off its days so
// far. One that has run over has nothing left, and takes nothing from the others.
fn ticks_left(leg: Leg, guess: Height, pace: Pace?) -> Ticks {
  claim Int(result) == remainder(leg, guess, pace)

  stretched = Ticks((leg.others else guess) * (pace?.own_tenths else 1))
  max(0, stretched - (leg.days_so_far else 0) * ticks_a_day(pace))
}

// ## 4. The days to go

// Rounds up what's left of one or more unreported chapters. Even if they've all run over, they
// aren't done until they're reported, so this is never zero.
fn whole_days(ticks: Ticks, pace: Pace?) -> Days {
  require ticks >= 0
  claim is_rounded_up(result, Int(ticks), pace)

  max(1, Int(ticks).ceil_div(Int(ticks_a_day(pace))))
}

// Returns none if there are chapters left, and nobody else has finished any part of the book.
pub fn days_left(legs: [Leg]) -> Days? {
  spec is_done = legs.all(leg => leg.outcome is not none)
  claim (result is none) == (not is_done and legs.all(leg => leg.others is none))

  // What's left of every chapter with no report is counted, and of no other.
  claim if result is some(days)
      and medians.median_of(legs.filter_map(leg => leg.others)) is some(guess) {
    are_days_for(days, legs, guess, pace_of(legs))
  }

  // A child who has chapters left is never told that they need no more days.
  claim if result is some(days) {
    if is_done { days == 0 } else { days >= 1 }
  }

  if legs.all(leg => leg.outcome is not none) { return 0 }
  (pace, middle) = (pace_of(legs), try middle_height(legs))
  ticks = legs.sum(leg => if leg.outcome is none { ticks_left(leg, middle, pace) } else { 0 })
  prove Int(ticks) == unreported_ticks(legs, middle, pace)
  whole_days(ticks, pace)
}

// ## Each chapter's estimate
// This takes the same steps, and rounds the total so far after each unreported chapter.

// What's expected of a chapter that the child hasn't done. `tenths` is for the whole chapter.
// `days_away` is the study days for what's left of the unreported chapters before it, and
// `days_through` counts what's left of this one too.
pub data Estimate { tenths: Tenths, days_away: Days, days_through: Days }

pub fn estimates(legs: [Leg]) -> List<Estimate?> {
  claim result.size == legs.size
  claim every i in 0..legs.size { is_estimate_for(result[i], legs, i) }

  // No chapter is said to be up next while an earlier one is left.
  claim every i in 0..legs.size {
    if result[i] is some(estimate) {
      (estimate.days_away == 0) == legs[..i].all(leg => leg.outcome is not none)
    }
  }

  (pace, middle) = (pace_of(legs), middle_height(legs))
  var found = List<Estimate?>(), ticks = Ticks(0), days_away = 0
  for done, leg in legs {
    invariant found.size == done and ticks >= 0
    invariant if middle is some(guess) {
      Int(ticks) == unreported_ticks(legs[..done], guess, pace)
        and are_days_for(days_away, legs[..done], guess, pace)
    }

    if leg.outcome is none and middle is some(guess) {
      ticks += ticks_left(leg, guess, pace)
      days_through = whole_days(ticks, pace)
      found.push(Estimate {
        tenths: chapter_tenths(leg.others else guess, pace),
        days_away,
        days_through,
      })

      days_away = days_through
    } else {
      found.push(none)
    }
  }

  found
}

// Stretches one chapter, to the nearest tenth of a day that isn't zero.
pub fn chapter_tenths(height: Height, pace: Pace?) -> Tenths {
  claim is_nearest_tenth(result, height, pace)

  known = pace else return height
  max(1, (height * known.own_tenths + known.others_tenths / 2) / known.others_tenths)
}

// ## What the claims mean
// These do their own sums, so that they don't share a slip with the code above. They count ticks in
// an Int, which has no limit in a proof.

spec fn is_estimate_for(found: Estimate?, legs: [Leg], index: Int) -> Bool {
  guess = middle_height(legs) else return found is none
  if legs[index].outcome is not none { return found is none }
  found is some(estimate)
    and is_nearest_tenth(estimate.tenths, legs[index].others else guess, pace_of(legs))
    and are_days_for(estimate.days_away, legs[..index], guess, pace_of(legs))
    and are_days_for(estimate.days_through, legs[..index + 1], guess, pace_of(legs))
}

// Whether `days` are the study days for what's left of these chapters.
spec fn are_days_for(days: Days, legs: [Leg], guess: Height, pace: Pace?) -> Bool {
  if legs.all(leg => leg.outcome is not none) { return days == 0 }
  is_rounded_up(days, unreported_ticks(legs, guess, pace), pace)
}

spec fn unreported_ticks(legs: [Leg], guess: Height, pace: Pace?) -> Int {
  legs.sum(leg => if leg.outcome is none { remainder(leg, guess, pace) } else { 0 })
}

spec fn remainder(leg: Leg, guess: Height, pace: Pace?) -> Int {
  (own, others) = (pace?.own_tenths else 1, pace?.others_tenths else 1)
  (whole, spent) = ((leg.others else guess) * own, (leg.days_so_far else 0) * 10 * others)
  if spent < whole { whole - spent } else { 0 }
}

spec fn is_rounded_up(days: Days, ticks: Int, pace: Pace?) -> Bool {
  others = pace?.others_tenths else 1
  if ticks == 0 { days == 1 } else { (days - 1) * 10 * others < ticks <= days * 10 * others }
}

// Whether `tenths` is within a half of height × own / others. A half is rounded up, and so is zero.
spec fn is_nearest_tenth(tenths: Tenths, height: Tenths, pace: Pace?) -> Bool {
  (own, others) = (pace?.own_tenths else 1, pace?.others_tenths else 1)
  tenths >= 1
    and 2 * height * own < (2 * tenths + 1) * others
    and (tenths == 1 or (2 * tenths - 1) * others <= 2 * height * own)
}
