// A child's pace, and the study days that they still need. All of it is in whole numbers, and the
// total is rounded up only once, so that a book of many short lessons doesn't drift. A guess for an
// unknown chapter is the exception, since it's rounded down to a tenth of a day first.
import ../share/study_days { Height, Outcome, StudyDays }
import ./medians

// One chapter for one child. `others` is its median without that child. `days_so_far` count only
// while there's no outcome.
pub data Leg { outcome: Outcome?, others: Height?, days_so_far: StudyDays? = none }

// The chapters that both the child and someone else have finished, and how long those took in all.
pub data Pace { chapters: Int, own_tenths: Int, others_tenths: Int }
  where own_tenths > 0 and others_tenths > 0

// Returns none until there's a chapter to compare.
pub fn pace_of(legs: [Leg]) -> Pace? {
  spec shared = legs.filter(leg => leg.outcome is some(:finished(_)) and leg.others is not none)
  claim (result is none) == shared.is_empty()
  claim if result is some(pace) {
    pace.chapters == shared.size
      and pace.own_tenths
        == shared.sum(leg => if leg.outcome is some(:finished(days)) { 10 * days } else { 0 })
      and pace.others_tenths == shared.sum(leg => leg.others else 0)
  }

  var chapters = 0, own_tenths = 0, others_tenths = 0
  for leg in legs {
    if leg.outcome is some(:finished(days)) and leg.others is some(height) {
      chapters += 1
      own_tenths += study_days.height_of(days)
      others_tenths += height
    }
  }

  if chapters == 0 { return none }
  Pace { chapters, own_tenths, others_tenths }
}

// The height that stands in for a chapter that nobody else has finished.
pub fn middle_height(legs: [Leg]) -> Height? {
  spec known = legs.filter_map(leg => leg.others)
  claim (result is none) == legs.all(leg => leg.others is none)
  claim result == medians.median_of(known)

  // A guess is never shorter, or longer, than all the chapters that are known.
  claim if result is some(guess) {
    known.any(it => it <= guess) and known.any(it => it >= guess)
  }

  medians.median(legs.filter_map(leg => leg.others))
}

// Returns none if there are chapters left, and nobody else has finished any part of the book.
pub fn days_left(legs: [Leg]) -> Int? {
  spec is_done = legs.all(leg => leg.outcome is not none)
  claim (result is none) == (not is_done and legs.all(leg => leg.others is none))

  // What's left of every chapter with no report is counted, and of no other.
  claim if result is some(days)
      and medians.median_of(legs.filter_map(leg => leg.others)) is some(guess) {
    are_days_for(days, legs, guess, pace_of(legs))
  }

  // A child who has chapters left is never told that they need no more days.
  claim if result is some(days) {
    if is_done { days == 0 } else { days >= 1 }
  }

  if legs.all(leg => leg.outcome is not none) { return 0 }
  (pace, middle) = (pace_of(legs), try middle_height(legs))
  ticks = legs.sum(leg => if leg.outcome is none { ticks_left(leg, middle, pace) } else { 0 })
  prove ticks == unreported_ticks(legs, middle, pace)
  whole_days(ticks, pace)
}

// What's expected of a chapter that the child hasn't done. `tenths` is for the whole chapter.
// `days_away` is the study days for what's left of the unreported chapters before it, and
// `days_through` counts what's left of this one too.
pub data Estimate { tenths: Int, days_away: Int, days_through: Int }

pub fn estimates(legs: [Leg]) -> List<Estimate?> {
  claim result.size == legs.size
  claim every i in 0..legs.size { is_estimate_for(result[i], legs, i) }

  // No chapter is said to be up next while an earlier one is left.
  claim every i in 0..legs.size {
    if result[i] is some(estimate) {
      (estimate.days_away == 0) == legs[..i].all(leg => leg.outcome is not none)
    }
  }

  (pace, middle) = (pace_of(legs), middle_height(legs))
  var found = List<Estimate?>(), ticks = 0, days_away = 0
  for done, leg in legs {
    invariant found.size == done and ticks >= 0
    invariant if middle is some(guess) {
      ticks == unreported_ticks(legs[..done], guess, pace)
        and are_days_for(days_away, legs[..done], guess, pace)
    }

    if leg.outcome is none and middle is some(guess) {
      ticks += ticks_left(leg, guess, pace)
      days_through = whole_days(ticks, pace)
      found.push(Estimate {
        tenths: chapter_tenths(leg.others else guess, pace),
        days_away,
        days_through,
      })

      days_away = days_through
    } else {
      found.push(none)
    }
  }

  found
}

spec fn is_estimate_for(found: Estimate?, legs: [Leg], index: Int) -> Bool {
  guess = middle_height(legs) else return found is none
  if legs[index].outcome is not none { return found is none }
  found is some(estimate)
    and is_nearest_tenth(estimate.tenths, legs[index].others else guess, pace_of(legs))
    and are_days_for(estimate.days_away, legs[..index], guess, pace_of(legs))
    and are_days_for(estimate.days_through, legs[..index + 1], guess, pace_of(legs))
}

// A stretched time is counted in ticks, which keeps it exact. A day has this many.
fn ticks_a_day(pace: Pace?) -> Int { 10 * (pace?.others_tenths else 1) }

// Stretches a chapter to the child's pace, or with no pace the group's, and takes off its days so
// far. One that has run over has nothing left, and takes nothing from the others.
fn ticks_left(leg: Leg, guess: Height, pace: Pace?) -> Int {
  claim result == remainder(leg, guess, pace)

  stretched = (leg.others else guess) * (pace?.own_tenths else 1)
  max(0, stretched - (leg.days_so_far else 0) * ticks_a_day(pace))
}

// Rounds up what's left of one or more unreported chapters. Even if they've all run over, they
// aren't done until they're reported, so this is never zero.
fn whole_days(ticks: Int, pace: Pace?) -> Int {
  require ticks >= 0
  claim is_rounded_up(result, ticks, pace)

  max(1, ticks.ceil_div(ticks_a_day(pace)))
}

// Whether `days` are the study days for what's left of these chapters.
spec fn are_days_for(days: Int, legs: [Leg], guess: Height, pace: Pace?) -> Bool {
  if legs.all(leg => leg.outcome is not none) { return days == 0 }
  is_rounded_up(days, unreported_ticks(legs, guess, pace), pace)
}

spec fn unreported_ticks(legs: [Leg], guess: Height, pace: Pace?) -> Int {
  legs.sum(leg => if leg.outcome is none { remainder(leg, guess, pace) } else { 0 })
}

spec fn remainder(leg: Leg, guess: Height, pace: Pace?) -> Int {
  (own, others) = (pace?.own_tenths else 1, pace?.others_tenths else 1)
  (whole, spent) = ((leg.others else guess) * own, (leg.days_so_far else 0) * 10 * others)
  if spent < whole { whole - spent } else { 0 }
}

spec fn is_rounded_up(days: Int, ticks: Int, pace: Pace?) -> Bool {
  others = pace?.others_tenths else 1
  if ticks == 0 { days == 1 } else { (days - 1) * 10 * others < ticks <= days * 10 * others }
}

// Stretches one chapter, to the nearest tenth of a day that isn't zero.
pub fn chapter_tenths(height: Height, pace: Pace?) -> Int {
  claim result >= 1
  claim is_nearest_tenth(result, height, pace)

  known = pace else return height
  max(1, (height * known.own_tenths + known.others_tenths / 2) / known.others_tenths)
}

// Whether `tenths` is within a half of height × own / others. A half is rounded up, and so is zero.
spec fn is_nearest_tenth(tenths: Int, height: Int, pace: Pace?) -> Bool {
  (own, others) = (pace?.own_tenths else 1, pace?.others_tenths else 1)
  tenths >= 1
    and 2 * height * own < (2 * tenths + 1) * others
    and (tenths == 1 or (2 * tenths - 1) * others <= 2 * height * own)
}

// Nothing calls this. It states a rule, which is proved for all its arguments.
pub fn a_skip_moves_no_pace(earlier: List<Leg>, later: List<Leg>, others: Height?) -> Bool {
  claim result

  pace_of(earlier + [Leg { outcome: :skipped, others }] + later) == pace_of(earlier + later)
}

// No chapter is said to be further away than the end of the book, or to end after it.
pub proof fn no_chapter_is_past_the_end(legs: [Leg], index: Int, estimate: Estimate, days: Int) {
  require 0 <= index < legs.size and is_estimate_for(estimate, legs, index)
  require days_left(legs) == days

  claim 0 <= estimate.days_away <= estimate.days_through <= days and estimate.days_through >= 1

  guess = middle_height(legs) else return
  prove unreported_ticks(legs[..index], guess, pace_of(legs))
    <= unreported_ticks(legs[..index + 1], guess, pace_of(legs))
    <= unreported_ticks(legs, guess, pace_of(legs))
}

// ## What days so far must never do

// A chapter's own estimate comes from these two and the others' median, so it doesn't move either.
pub proof fn days_so_far_move_no_pace(earlier: [Leg], leg: Leg, later: [Leg]) {
  require earlier.size + later.size < Size.max_items()

  spec begun = earlier + [leg] + later
  spec plain = earlier + [Leg { ..leg, days_so_far: none }] + later
  claim pace_of(begun) == pace_of(plain) and middle_height(begun) == middle_height(plain)
}

// However many days so far a chapter has, the forecast is no longer than it is with none, and no
// shorter than if the chapter were skipped. So they never come off another chapter.
pub proof fn days_so_far_only_shorten_their_own(
  earlier: [Leg],
  leg: Leg,
  later: [Leg],
  days: Int,
  most: Int,
  least: Int,
) {
  require earlier.size + later.size < Size.max_items()
  require leg.outcome is none and days_left(earlier + [leg] + later) == days
  require days_left(earlier + [Leg { ..leg, days_so_far: none }] + later) == most
  require days_left(earlier + [Leg { ..leg, outcome: :skipped }] + later) == least

  claim least <= days <= most

  begun = earlier + [leg] + later
  plain = earlier + [Leg { ..leg, days_so_far: none }] + later
  skipped = earlier + [Leg { ..leg, outcome: :skipped }] + later
  days_so_far_move_no_pace(earlier, leg, later)
  prove pace_of(skipped) == pace_of(begun) and middle_height(skipped) == middle_height(begun)
  pace = pace_of(begun)
  guess = middle_height(begun) else return
  prove 0
    <= unreported_ticks(skipped, guess, pace)
    <= unreported_ticks(begun, guess, pace)
    <= unreported_ticks(plain, guess, pace)
  prove are_days_for(least, skipped, guess, pace)
  prove is_rounded_up(days, unreported_ticks(begun, guess, pace), pace)
  prove is_rounded_up(most, unreported_ticks(plain, guess, pace), pace)
}

// With no days so far, any count of days is just the unreported chapters, stretched and rounded up.
pub proof fn no_days_so_far_take_nothing_off(days: Int, legs: [Leg], guess: Height, pace: Pace?) {
  require legs.all(leg => leg.days_so_far is none) and are_days_for(days, legs, guess, pace)

  claim is_stretched(days, unreported_tenths(legs, guess), pace)

  whole_chapters_stretch_together(legs, guess, pace)
}

proof fn whole_chapters_stretch_together(legs: [Leg], guess: Height, pace: Pace?) {
  require legs.all(leg => leg.days_so_far is none)

  claim unreported_ticks(legs, guess, pace)
    == unreported_tenths(legs, guess) * (pace?.own_tenths else 1)

  if legs.size > 0 { whole_chapters_stretch_together(legs[1..], guess, pace) }
}

spec fn unreported_tenths(legs: [Leg], guess: Height) -> Int {
  legs.sum(leg => if leg.outcome is none { leg.others else guess } else { 0 })
}

spec fn is_stretched(days: Int, group_tenths: Int, pace: Pace?) -> Bool {
  (own, others) = (pace?.own_tenths else 1, pace?.others_tenths else 1)
  (days - 1) * 10 * others < group_tenths * own <= days * 10 * others
}
