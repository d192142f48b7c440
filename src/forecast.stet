// A child's pace, and the study days that they still need. All of it is in whole numbers, and the
// total is rounded up only once, so that a book of many short lessons doesn't drift. A guess for an
// unknown chapter is the exception, since it's rounded down to a tenth of a day first.
import ../share/study_days { Height, Outcome }
import ./medians

// One chapter for one child. `others` is its median without that child.
pub data Leg { outcome: Outcome?, others: Height? }

// The chapters that both the child and someone else have finished, and how long those took in all.
pub data Pace { chapters: Int, own_tenths: Int, others_tenths: Int }
  where own_tenths > 0 and others_tenths > 0

// Returns none until there's a chapter to compare.
pub fn pace_of(legs: [Leg]) -> Pace? {
  spec shared = legs.filter(leg => leg.outcome is some(:finished(_)) and leg.others is not none)
  claim (result is none) == shared.is_empty()
  claim if result is some(pace) {
    pace.chapters == shared.size
      and pace.own_tenths
        == shared.sum(leg => if leg.outcome is some(:finished(days)) { 10 * days } else { 0 })
      and pace.others_tenths == shared.sum(leg => leg.others else 0)
  }

  var chapters = 0, own_tenths = 0, others_tenths = 0
  for leg in legs {
    if leg.outcome is some(:finished(days)) and leg.others is some(height) {
      chapters += 1
      own_tenths += study_days.height_of(days)
      others_tenths += height
    }
  }

  if chapters == 0 { return none }
  Pace { chapters, own_tenths, others_tenths }
}

// The height that stands in for a chapter that nobody else has finished.
pub fn middle_height(legs: [Leg]) -> Height? {
  spec known = legs.filter_map(leg => leg.others)
  claim (result is none) == legs.all(leg => leg.others is none)
  claim result == medians.median_of(known)

  // A guess is never shorter, or longer, than all the chapters that are known.
  claim if result is some(guess) {
    known.any(it => it <= guess) and known.any(it => it >= guess)
  }

  medians.median(legs.filter_map(leg => leg.others))
}

// Returns none if there are chapters left, and nobody else has finished any part of the book.
pub fn days_left(legs: [Leg]) -> Int? {
  spec is_done = legs.all(leg => leg.outcome is not none)
  claim (result is none) == (not is_done and legs.all(leg => leg.others is none))

  // Every chapter with no report is counted, and no other.
  claim if result is some(days)
      and medians.median_of(legs.filter_map(leg => leg.others)) is some(guess) {
    is_stretched(days, unreported_tenths(legs, guess), pace_of(legs))
  }

  // A child who has chapters left is never told that they need no more days.
  claim if result is some(days) {
    if is_done { days == 0 } else { days >= 1 }
  }

  ahead = legs.filter(leg => leg.outcome is none)
  if ahead.is_empty() { return 0 }
  middle = try middle_height(legs)
  whole_days(ahead.sum(leg => leg.others else middle), pace_of(legs))
}

// What's expected of a chapter that the child hasn't done. `days_away` is the study days that the
// unreported chapters before it will take, and `days_through` counts this one too.
pub data Estimate { tenths: Int, days_away: Int, days_through: Int }

pub fn estimates(legs: [Leg]) -> List<Estimate?> {
  claim result.size == legs.size
  claim every i in 0..legs.size { is_estimate_for(result[i], legs, i) }

  // No chapter is said to be up next while an earlier one is left.
  claim every i in 0..legs.size {
    if result[i] is some(estimate) {
      (estimate.days_away == 0) == legs[..i].all(leg => leg.outcome is not none)
    }
  }

  (pace, middle) = (pace_of(legs), middle_height(legs))
  var found = List<Estimate?>(), tenths_before = 0
  for done, leg in legs {
    invariant found.size == done and tenths_before >= 0
    invariant if middle is some(guess) { tenths_before == unreported_tenths(legs[..done], guess) }

    if leg.outcome is none and middle is some(guess) {
      height = leg.others else guess
      found.push(Estimate {
        tenths: chapter_tenths(height, pace),
        days_away: whole_days(tenths_before, pace),
        days_through: whole_days(tenths_before + height, pace),
      })

      tenths_before += height
    } else {
      found.push(none)
    }
  }

  found
}

spec fn is_estimate_for(found: Estimate?, legs: [Leg], index: Int) -> Bool {
  guess = middle_height(legs) else return found is none
  if legs[index].outcome is not none { return found is none }
  found is some(estimate)
    and is_nearest_tenth(estimate.tenths, legs[index].others else guess, pace_of(legs))
    and is_stretched(estimate.days_away, unreported_tenths(legs[..index], guess), pace_of(legs))
    and is_stretched(
      estimate.days_through,
      unreported_tenths(legs[..index + 1], guess),
      pace_of(legs),
    )
}

spec fn unreported_tenths(legs: [Leg], guess: Height) -> Int {
  legs.sum(leg => if leg.outcome is none { leg.others else guess } else { 0 })
}

// Stretches the group's time to the child's pace, and rounds it up. With no pace, it's the group's.
pub fn whole_days(group_tenths: Int, pace: Pace?) -> Int {
  require group_tenths >= 0
  claim is_stretched(result, group_tenths, pace)

  known = pace else return group_tenths.ceil_div(10)
  (group_tenths * known.own_tenths).ceil_div(10 * known.others_tenths)
}

spec fn is_stretched(days: Int, group_tenths: Int, pace: Pace?) -> Bool {
  (own, others) = (pace?.own_tenths else 1, pace?.others_tenths else 1)
  (days - 1) * 10 * others < group_tenths * own <= days * 10 * others
}

// Stretches one chapter, to the nearest tenth of a day that isn't zero.
pub fn chapter_tenths(height: Height, pace: Pace?) -> Int {
  claim result >= 1
  claim is_nearest_tenth(result, height, pace)

  known = pace else return height
  max(1, (height * known.own_tenths + known.others_tenths / 2) / known.others_tenths)
}

// Whether `tenths` is within a half of height × own / others. A half is rounded up, and so is zero.
spec fn is_nearest_tenth(tenths: Int, height: Int, pace: Pace?) -> Bool {
  (own, others) = (pace?.own_tenths else 1, pace?.others_tenths else 1)
  tenths >= 1
    and 2 * height * own < (2 * tenths + 1) * others
    and (tenths == 1 or (2 * tenths - 1) * others <= 2 * height * own)
}

// Nothing calls this. It states a rule, which is proved for all its arguments.
pub fn a_skip_moves_no_pace(earlier: List<Leg>, later: List<Leg>, others: Height?) -> Bool {
  claim result

  pace_of(earlier + [Leg { outcome: :skipped, others }] + later) == pace_of(earlier + later)
}

// No chapter is said to be further away than the end of the book, or to end after it.
pub proof fn no_chapter_is_past_the_end(legs: [Leg], index: Int, estimate: Estimate, days: Int) {
  require 0 <= index < legs.size and is_estimate_for(estimate, legs, index)
  require days_left(legs) == days

  claim 0 <= estimate.days_away <= estimate.days_through <= days and estimate.days_through >= 1

  guess = middle_height(legs) else return
  prove unreported_tenths(legs[..index], guess)
    < unreported_tenths(legs[..index + 1], guess)
    <= unreported_tenths(legs, guess)
}
