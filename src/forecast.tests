import ../share/study_days { StudyDays }

fn finished(days: StudyDays, others: Height?) -> Leg { Leg { outcome: :finished(days), others } }
fn skipped(others: Height?) -> Leg { Leg { outcome: :skipped, others } }
fn ahead(others: Height?) -> Leg { Leg { outcome: none, others } }

fn begun(days: StudyDays, others: Height?) -> Leg { Leg { ..ahead(others), days_so_far: days } }

test "a child who took half as long again needs half as long again for the rest" {
  legs = [finished(3, 40), finished(12, 60), ahead(80), ahead(120)]
  expect pace_of(legs) == Pace { chapters: 2, own_tenths: 150, others_tenths: 100 }
  expect days_left(legs) == 30
  expect chapter_tenths(80, pace_of(legs)) == 120
}

test "a skipped chapter is neither in the pace nor still to do" {
  expect days_left([finished(8, 40), skipped(200), ahead(50)]) == 10
}

test "a chapter that only this child has finished says nothing of their pace" {
  expect days_left([finished(99, none), finished(2, 40), ahead(100)]) == 5
}

test "until there's a chapter to compare, the forecast is the group's" {
  legs = [finished(99, none), ahead(45), ahead(30)]
  expect pace_of(legs) is none
  expect days_left(legs) == 8
}

test "a chapter that nobody else has finished is as long as the middle one" {
  expect days_left([finished(4, 20), ahead(50), ahead(300), ahead(none)]) == 2 * (5 + 30 + 5)
}

test "the middle of an even number of chapters is rounded down to a tenth of a day" {
  expect middle_height([ahead(25), ahead(none), skipped(20)]) == 22
}

test "a chapter's estimate is the nearest tenth of a day, and never zero" {
  quarter = Pace { chapters: 1, own_tenths: 10, others_tenths: 40 }
  expect chapter_tenths(45, quarter) == 11 and chapter_tenths(50, quarter) == 13
  expect chapter_tenths(10, Pace { ..quarter, others_tenths: 3_650 }) == 1
}

test "a chapter is as far away as the unreported ones before it, whatever the order of reports" {
  found = estimates([skipped(90), ahead(25), finished(8, 40), ahead(none), skipped(10), ahead(60)])
  expect found.map(it => it?.days_away) == [none, 0, none, 5, none, 13]
  expect found.map(it => it?.tenths) == [none, 50, none, 80, none, 120]
}

test "the first child in a book has no forecast until they've reached its end" {
  expect days_left([finished(4, none), ahead(none)]) is none
  expect days_left([finished(4, none), skipped(none)]) == 0
}

test "many short lessons aren't each rounded" {
  legs = List.filled(100, ahead(10)) + [finished(7, 50)]
  expect days_left(legs) == 140
}

test "the fastest and slowest paces in the longest book" {
  expect days_left([finished(1, 3_650), ahead(10)]) == 1
  expect days_left(List.filled(199, ahead(3_650)) + [finished(365, 10)]) == 199 * 365 * 365
}

test "the order of the chapters makes no difference" (legs: List<Leg>) {
  expect days_left(legs.reversed()) == days_left(legs)
}

test "taking longer over a chapter never shortens the forecast" (
  legs: List<Leg>,
  one: StudyDays,
  other: StudyDays,
  height: Height,
) {
  quick = days_left(legs + [finished(min(one, other), height)]) else never
  slow = days_left(legs + [finished(max(one, other), height)]) else never
  expect quick <= slow
}

// ## Days so far

fn spans(legs: [Leg]) -> List<(Int, Int)> {
  estimates(legs).filter_map(it => it).map(it => (it.days_away, it.days_through))
}

test "days so far come off the stretched time, and what's left is rounded up once" {
  // These stretch to 4.5, 18.75 and 9 days, which leaves 2.5, 18.75 and 4.
  legs = [finished(9, 60), begun(2, 30), ahead(125), begun(5, none)]
  expect days_left(legs) == 26 and spans(legs) == [(0, 3), (3, 22), (22, 26)]
  expect estimates(legs).map(it => it?.tenths) == [none, 45, 188, 90]
  expect days_left([begun(4, 45), begun(2, 25)]) == 1
}

test "days so far come off the exact time, and not off the tenths that are shown" {
  // This stretches to 5.03 days.
  expect days_left([finished(1, 300), begun(4, 1_510)]) == 2
}

test "a chapter that has run over takes nothing off another, and adds nothing" {
  over = begun(each(5, 365), 45)
  expect days_left([over, ahead(80)]) == 8 and days_left([ahead(80), over]) == 8
  expect spans([ahead(20), over, ahead(80)]) == [(0, 2), (2, 2), (2, 10)]
}

test "chapters that have all run over still need a day" {
  over = begun(each(4, 5, 365), 40)
  expect days_left([finished(3, 30), over]) == 1 and days_left([over, over]) == 1
  expect spans([over, over, ahead(80)]) == [(0, 1), (1, 1), (1, 8)]
}

test "a reported chapter's days so far don't count" {
  reported = Leg { ..each(finished(4, 40), skipped(40)), days_so_far: 2 }
  expect days_left([reported, ahead(80)]) == 8
}

test "days so far don't give the first child in a book a forecast" {
  expect days_left([begun(3, none)]) is none and spans([begun(3, none)]).is_empty()
}

test "one more day so far takes off one day or none" (legs: List<Leg>, days: StudyDays) {
  before = days_left(legs + [begun(max(1, days - 1), 1_000)]) else never
  after = days_left(legs + [begun(days, 1_000)]) else never
  expect before - 1 <= after <= before
}
