type PartyId = Int where it >= 1

// A name that could run as a formula changes how its whole row is quoted.
test "whatever the names, the sheet's ids are the movements' own, in plain digits" (
  trips: List<(PartyId, Text, PartyId, Text)>,
) {
  longest = (Int.max_value(), "=1+1", 123_456_789_012, "Leeds,-2")
  var movements = List<MovementView>()
  for i, (from_id, from, to_id, to) in trips + [longest] {
    movements.push(MovementView { step: i + 1, from_id, from, to_id, to, pallets: 30 })
  }

  var sheet = dispatch_sheet(movements)
  expect csv.rows(sheet.take_text(), ',')[1..].map(row => [row[0], row[3], row[4], row[5]])
    == movements.map(it => ["{it.step}", "30", "{it.from_id}", "{it.to_id}"])
}
