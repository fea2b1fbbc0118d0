fn carrier(balance: Balance) -> Party { Party { name: "", balance, stock: none, counted_at: none } }

fn depot(balance: Balance, stock: ledger.Stock) -> Party {
  Party { name: "", balance, stock, counted_at: Moment.epoch() }
}

expect plan([]).movements == []
expect plan([carrier(0), depot(0, 0)]).movements == []

test "a chain of debts is one movement, which passes by the depot in the middle" {
  expect plan([carrier(30), depot(0, 0), depot(-30, 30)]).movements
    == [Movement { from: 2, to: 0, pallets: 30 }]
}

test "a depot that's one pallet short stops the plan" {
  expect plan([carrier(30), depot(-30, 29)]) fails NotEnoughStock {}
  expect [carrier(-30), depot(30, 0), depot(-30, 29)].map(party => shortfall(party)) == [0, 0, 1]
}

type SmallBalance = Int where -20 <= it <= 20

// Adds the balance that brings the sum to zero.
fn balanced(balances: [SmallBalance]) -> List<Int> {
  var all: List<Int> = balances.map(balance => Int(balance))
  all.push(-all.sum())
  all
}

test "the ledger accepts a plan's movements in order, from yards with nothing to spare" (
  balances: List<SmallBalance>,
) {
  parties = balanced(balances).map(balance => depot(balance, max(-balance, 0)))
  var pool = ledger.Ledger {}
  for id, party in parties { pool.parties[id] = party }

  for movement in plan(parties).movements {
    Movement { from, to, pallets } = movement
    _ = pool.record(ledger.NewTransfer { from_id: from, to_id: to, pallets })
  }

  expect pool.parties.all((_, party) => party.balance == 0)
}

test "groups that can settle among themselves do" {
  found = plan([carrier(-4), carrier(-6), carrier(5), carrier(3), carrier(1), carrier(1)])
  expect found.movements.size == 4 and found.is_shortest
}

// A slow model that knows nothing of groups. It tries passing the first party's whole balance to
// each of the others in turn.
fn fewest_movements(balances: [Int]) -> Int {
  first = balances.first() else return 0
  if first == 0 { return fewest_movements(balances[1..]) }

  var fewest = balances.size
  for other in 1..balances.size {
    var rest = copy balances[1..]
    rest[other - 1] += first
    fewest = min(fewest, 1 + fewest_movements(rest))
  }

  fewest
}

test "no plan is shorter" (balances: [SmallBalance; 7]) {
  all = balanced(balances)
  found = plan(all.map(balance => carrier(balance)))
  expect found.is_shortest and found.movements.size == fewest_movements(all)
}

test "no plan is shorter for any five small balances and the one that evens them" {
  choices: List<SmallBalance> = [-5, -3, -2, 1, 4, 6]
  for n in 0..6.pow(5) {
    all = balanced(List.filled_by(5, place => choices[n / 6.pow(place) % 6]))
    expect plan(all.map(balance => carrier(balance))).movements.size == fewest_movements(all)
  }
}
