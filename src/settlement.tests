fn carrier(balance: Balance) -> Party { Party { name: "", balance, stock: none, counted_at: none } }

fn depot(balance: Balance, stock: ledger.Stock) -> Party {
  Party { name: "", balance, stock, counted_at: Moment.epoch() }
}

expect plan([]) == []
expect plan([carrier(0), depot(0, 0)]) == []

test "a chain of debts is one movement, which passes by the depot in the middle" {
  expect plan([carrier(30), depot(0, 0), depot(-30, 30)])
    == [Movement { from: 2, to: 0, pallets: 30 }]
}

test "a depot that's one pallet short stops the plan" {
  expect plan([carrier(30), depot(-30, 29)]) fails NotEnoughStock {}
  expect [carrier(-30), depot(30, 0), depot(-30, 29)].map(party => shortfall(party)) == [0, 0, 1]
}

type SmallBalance = Int where -20 <= it <= 20

// Adds the balance that brings the sum to zero.
fn balanced(balances: [SmallBalance]) -> List<Int> {
  var all: List<Int> = balances.map(balance => Int(balance))
  all.push(-all.sum())
  all
}

test "the ledger accepts a plan's movements in order, from yards with nothing to spare" (
  balances: List<SmallBalance>,
) {
  parties = balanced(balances).map(balance => depot(balance, max(-balance, 0)))
  var pool = ledger.Ledger {}
  for id, party in parties { pool.parties[id] = party }

  for movement in plan(parties) {
    Movement { from, to, pallets } = movement
    pool.record(ledger.Transfer { from_id: from, to_id: to, pallets, exchanged_at: Moment.epoch() })
  }

  expect pool.parties.all((_, party) => party.balance == 0)
}
