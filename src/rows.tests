import bytes

test "a climb that was saved as days a week begins on Monday" {
  (days_a_week, is_set_aside) = (each(1..8), each(true, false))
  var saved = List<u8>()
  bytes.write_row(Private("oaks", ClimbV1 { days_a_week, is_set_aside }), edit saved)
  row = bytes.read_row<Private<Climb>>(saved) else never
  climb = row.read(private_rows.read_as("oaks")) else never
  expect climb.weekdays.map(it => it.label.first_bytes(2)).join("")
    == "MoTuWeThFrSaSu".first_bytes(2 * days_a_week)
  expect climb.is_set_aside == is_set_aside
}

data EarlierProfile { name: Text, address: Text }

// people.stet proves that such an invitation stays, whoever is disabled or demoted.
test "a profile that was saved before there were senders has none" {
  var saved = List<u8>()
  bytes.write_row(EarlierProfile { name: "Di", address: "di@example.com" }, edit saved)
  expect bytes.read_row<Profile>(saved)
    == Profile { name: "Di", address: "di@example.com", sender_id: none }
}
