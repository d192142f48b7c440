fn day(text: Str) -> time.Date { time.Date.parse(text) else never }

fn away(first_day: time.Date, last_day: time.Date) -> BreakDetails {
  BreakDetails { name: "Away", first_day, last_day, child_id: none }
}

test "140 study days at four a week take 35 weeks, and twelve more with a summer" {
  timetable = Timetable(day("2027-03-01"), calendar.usual_weekdays, [])
  expect timetable.date(1) == day("2027-03-02") and timetable.date(4) == day("2027-03-08")
  expect timetable.date(140) == day("2027-11-01")

  summer = away(day("2027-06-07"), day("2027-08-29"))
  expect Timetable(day("2027-03-01"), calendar.usual_weekdays, [summer]).date(140)
    == day("2028-01-24")
}

test "no date is after the year 9999" {
  timetable = Timetable(day("9999-12-20"), [:friday], [])
  expect timetable.date(2) == day("9999-12-31")
  expect timetable.date(each(3, 199 * 365 * 365)) is none
}

// These are small, so that breaks often touch, overlap, contain one another or cover today.
type Offset = Int where 0 <= it <= 40
type WeekdayBits = Int where 1 <= it <= 127

test "the study dates are those of a walk through the calendar" (
  start: Offset,
  bits: WeekdayBits,
  spans: List<(Offset, Offset)>,
) {
  after = day("2028-02-01")
  today = after.plus_days(start) else never
  weekdays = Weekday.all.filter(it => (bits >> Int(it)) & 1 == 1).reversed()
  breaks = spans.map(((first, length)) => {
    away(after.plus_days(first) else never, after.plus_days(first + length / 3) else never)
  })

  timetable = Timetable(today, weekdays, breaks)
  var count = 0
  for date in today.through(day("2028-05-01"))[1..] {
    is_away = breaks.any(it => it.first_day <= date <= it.last_day)
    if (bits >> (date.weekday() - 1)) & 1 == 1 and not is_away {
      count += 1
      expect timetable.date(count) == date
    }

    expect timetable.count_through(date) == count
  }
}
