const noon = Moment.from_seconds(43_200)

test "a full pool takes no more parties" {
  var pool = Ledger {}
  for id in 1..max_parties {
    pool.parties[id] = Party { name: "{id}", stock: none, counted_at: none }
  }

  pool.add_party("last", none, noon)
  expect pool.add_party("one too many", none, noon) fails error.Error { status: 409, .. }
}

test "an exchange at the very time of a count comes after it" {
  depot = Party { name: "Leeds", stock: 10, counted_at: noon }
  expect depot.after_receiving(-10, noon).stock == 0
  expect depot.after_receiving(-10, noon - 1us).stock == 10
}

test "a balance stops at its limit" {
  carrier = Party { name: "Swift", balance: max_pallets - 1, stock: none, counted_at: none }
  expect carrier.after_receiving(-1, noon).balance == max_pallets
  expect carrier.after_receiving(-2, noon) fails error.Error { status: 409, .. }
}
