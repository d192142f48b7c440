fn worded(own_tenths: Int, others_tenths: Int) -> Text {
  pace_words(Pace { chapters: 1, own_tenths, others_tenths })
}

test "a pace is worded as a share of the others' days" {
  expect worded(150, 100) == "50% more days"
  expect worded(100, 150) == "33% fewer days"
  expect worded(100, 300) == "67% fewer days"
  expect worded(3_000, 3_005) == "Same as others"
  expect worded(10, 3_650) == "99% fewer days"
}

test "an estimate of five days or more is rounded to whole days, with halves up" {
  expect [1, 45, 49, 50, 54, 55, 188, 251].map(rounded_estimate)
    == [1, 45, 49, 50, 50, 60, 190, 250]
}
