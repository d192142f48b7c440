const ten_days = Scale { marks: [], top: 100.0 }

test "the scale is ruled at round numbers of days, and has room for the highest peak" {
  expect scale_for([30, 125]) == Scale { marks: [5, 10], top: 162.5 }
  expect scale_for([40]).marks == [1, 2, 3, 4]
  expect scale_for([3_650]).marks == [100, 200, 300]
  expect scale_for([]).marks == [1]
}

test "a ridge is level at a peak, which is over the middle of its chapter" {
  expect ridge([20, 80, 50], ten_days)
    == "M0 80.0 H0.50 C0.83 80.0 1.17 20.0 1.50 20.0 C1.83 20.0 2.17 50.0 2.50 50.0 H3"
}

test "a ridge doesn't dip at a chapter that has no height" {
  expect ridge([none, 60, none, 60, none], ten_days)
    == "M0 40.0 H1.50 C2.17 40.0 2.83 40.0 3.50 40.0 H5"
}

test "the others' line stops at the first and last chapters that have a median" {
  expect known_ridge([none, 60, none, 60, none], ten_days)
    == "M1 40.0 H1.50 C2.17 40.0 2.83 40.0 3.50 40.0 H4"
  expect known_ridge([none, none, 60, none], ten_days) == "M2 40.0 H2.50 H3"
  expect known_ridge([20, 80, 50], ten_days) == ridge([20, 80, 50], ten_days)
}
