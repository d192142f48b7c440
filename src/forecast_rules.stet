// What a forecast must never do. None of this runs, and each rule is proved for all its arguments.
part of forecast

pub proof fn a_skip_moves_no_pace(earlier: [Leg], later: [Leg], others: Height?) {
  require earlier.size + later.size < Size.max_items()

  claim pace_of(earlier + [Leg { outcome: :skipped, others }] + later) == pace_of(earlier + later)
}

// No chapter is said to be further away than the end of the book, or to end after it.
pub proof fn no_chapter_is_past_the_end(legs: [Leg], index: Int, estimate: Estimate, days: Days) {
  require 0 <= index < legs.size and is_estimate_for(estimate, legs, index)
  require days_left(legs) == days

  claim 0 <= estimate.days_away <= estimate.days_through <= days and estimate.days_through >= 1

  guess = middle_height(legs) else return
  prove unreported_ticks(legs[..index], guess, pace_of(legs))
    <= unreported_ticks(legs[..index + 1], guess, pace_of(legs))
    <= unreported_ticks(legs, guess, pace_of(legs))
}

// ## Days so far

// A chapter's own estimate comes from these two and the others' median, so it doesn't move either.
pub proof fn days_so_far_move_no_pace(earlier: [Leg], leg: Leg, later: [Leg]) {
  require earlier.size + later.size < Size.max_items()

  spec begun = earlier + [leg] + later
  spec plain = earlier + [Leg { ..leg, days_so_far: none }] + later
  claim pace_of(begun) == pace_of(plain) and middle_height(begun) == middle_height(plain)
}

// However many days so far a chapter has, the forecast is no longer than it is with none, and no
// shorter than if the chapter were skipped. So they never come off another chapter.
pub proof fn days_so_far_only_shorten_their_own(
  earlier: [Leg],
  leg: Leg,
  later: [Leg],
  days: Days,
  most: Days,
  least: Days,
) {
  require earlier.size + later.size < Size.max_items()
  require leg.outcome is none and days_left(earlier + [leg] + later) == days
  require days_left(earlier + [Leg { ..leg, days_so_far: none }] + later) == most
  require days_left(earlier + [Leg { ..leg, outcome: :skipped }] + later) == least

  claim least <= days <= most

  begun = earlier + [leg] + later
  plain = earlier + [Leg { ..leg, days_so_far: none }] + later
  skipped = earlier + [Leg { ..leg, outcome: :skipped }] + later
  days_so_far_move_no_pace(earlier, leg, later)
  prove pace_of(skipped) == pace_of(begun) and middle_height(skipped) == middle_height(begun)
  pace = pace_of(begun)
  guess = middle_height(begun) else return
  prove 0
    <= unreported_ticks(skipped, guess, pace)
    <= unreported_ticks(begun, guess, pace)
    <= unreported_ticks(plain, guess, pace)
  prove are_days_for(least, skipped, guess, pace)
  prove is_rounded_up(days, unreported_ticks(begun, guess, pace), pace)
  prove is_rounded_up(most, unreported_ticks(plain, guess, pace), pace)
}

// With no days so far, any count of days is just the unreported chapters, stretched and rounded up.
pub proof fn no_days_so_far_take_nothing_off(days: Days, legs: [Leg], guess: Height, pace: Pace?) {
  require legs.all(leg => leg.days_so_far is none) and are_days_for(days, legs, guess, pace)

  claim is_stretched(days, unreported_tenths(legs, guess), pace)

  whole_chapters_stretch_together(legs, guess, pace)
}

// ## What that last proof uses

proof fn whole_chapters_stretch_together(legs: [Leg], guess: Height, pace: Pace?) {
  require legs.all(leg => leg.days_so_far is none)

  claim unreported_ticks(legs, guess, pace)
    == unreported_tenths(legs, guess) * (pace?.own_tenths else 1)

  if legs.size > 0 { whole_chapters_stretch_together(legs[1..], guess, pace) }
}

spec fn unreported_tenths(legs: [Leg], guess: Height) -> Tenths {
  legs.sum(leg => if leg.outcome is none { leg.others else guess } else { 0 })
}

spec fn is_stretched(days: Days, group_tenths: Tenths, pace: Pace?) -> Bool {
  (own, others) = (pace?.own_tenths else 1, pace?.others_tenths else 1)
  (days - 1) * 10 * others < group_tenths * own <= days * 10 * others
}
