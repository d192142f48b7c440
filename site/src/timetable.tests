fn day(text: Str) -> time.Date { time.Date.parse(text) else never }

test "140 study days at four a week take 35 weeks" {
  timetable = Timetable { today: day("2027-03-01"), weekdays: calendar.usual_weekdays }
  expect timetable.date(1) == day("2027-03-02") and timetable.date(4) == day("2027-03-08")
  expect timetable.date(140) == day("2027-11-01")
}

test "no date is after the year 9999" {
  timetable = Timetable { today: day("9999-12-20"), weekdays: [:friday] }
  expect timetable.date(2) == day("9999-12-31")
  expect timetable.date(each(3, 199 * 365 * 365)) is none
}
