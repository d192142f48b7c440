import bytes

test "a plan that was saved as days a week begins on Monday" {
  (days_a_week, is_set_aside) = (each(1..8), each(true, false))
  var saved = List<u8>()
  bytes.write_row(Private("oaks", ClimbV1 { days_a_week, is_set_aside }), edit saved)
  row = bytes.read_row<Private<Climb>>(saved) else never
  climb = row.read(private_rows.read_as("oaks")) else never
  expect climb.weekdays.map(it => it.label.first_bytes(2)).join("")
    == "MoTuWeThFrSaSu".first_bytes(2 * days_a_week)
  expect climb.is_set_aside == is_set_aside
}
