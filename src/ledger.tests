const noon = Moment.from_seconds(43_200)

test "a full pool takes no more parties" {
  var pool = Ledger {}
  for id in 1..max_parties {
    pool.parties[id] = Party { name: "{id}", stock: none, counted_at: none }
  }

  pool.add_party("last", none, noon)
  expect pool.add_party("one too many", none, noon) fails error.Error { status: 409, .. }
}
