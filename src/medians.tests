fn finished(child_id: Str, days: study_days.StudyDays) -> Report {
  Report { child_id, outcome: :finished(days) }
}

fn skipped(child_id: Str) -> Report { Report { child_id, outcome: :skipped } }

test "a median is the middle report, or halfway between the middle two" {
  expect median([]) is none
  expect median([70]) == 70
  expect median([900, 20, 30]) == 30
  expect median([90, 20, 40, 30]) == 35
  expect median([40, 40, 10, 40]) == 40
}

test "a median is what's left once the extremes are crossed off in pairs" (heights: List<Height>) {
  var left = heights.sorted()
  while left.size > 2 {
    _ = left.pop()
    _ = left.remove(0)
  }

  expected: Int? = if left.is_empty() { none } else { left.sum() / left.size }
  expect median(heights).map(it => Int(it)) == expected
}

test "skips are counted beside a median, and not in it" {
  reports = [skipped("a"), finished("b", 6), skipped("c"), skipped("d"), finished("e", 9)]
  expect figures(reports) == Figures { median: 75, finished: 2, skipped: 3 }
  expect figures([skipped("a")]) == Figures { median: none, finished: 0, skipped: 1 }
}

test "a child is compared with everyone but themselves" {
  reports = [finished("a", 30), finished("b", 4), finished("c", 6)]
  expect figures_without(reports, "a") == Figures { median: 50, finished: 2, skipped: 0 }
  expect figures_without([finished("a", 30)], "a").median is none
}

test "a chapter is steep from one and a half times the middle one, and gentle up to two thirds" {
  heights: List<Height> = [40, 45, 85, 90]
  expect heights.map(it => grade(it, 60)) == [:gentle, :steady, :steady, :steep]
}

test "a book's grades leave out its unmapped chapters, and a level book has no steep ones" {
  expect grades([none, 90, 60, none, 40]) == [none, :steep, :steady, none, :gentle]
  expect grades([3_650, 3_650]) == [:steady, :steady]
  expect grades([none]) == [none]
}
