import ./ledger { Ledger, NewTransfer }

type SmallBalance = Int where -20 <= it <= 20
type SmallStock = Int where 0 <= it <= 20

fn party_row(id: Int, balance: Int, stock: ledger.Stock?) -> StoredParty {
  counted_at = stock.map(_ => Moment.epoch())
  StoredParty { id, party: Party { name: "P{id}", balance, stock, counted_at } }
}

// Adds the carrier that brings the sum to zero.
fn pool_of(drawn: [(SmallBalance, SmallStock?)]) -> List<StoredParty> {
  var rows = List<StoredParty>()
  for i, (balance, stock) in drawn { rows.push(party_row(10 + 3 * i, balance, stock)) }
  rows + [party_row(10 + 3 * drawn.size, -rows.sum(row => row.party.balance), none)]
}

expect opening([], 0) == Opening { movements: [], carried: [] }

test "a run moves what a short depot holds, and carries the rest" {
  run = opening(
    [party_row(1, 50, 50), party_row(2, -60, 25), party_row(3, 20, 80), party_row(4, -10, none)],
    8,
  )
  expect run.movements.map(it => (it.from_id, it.to_id, it.pallets)) == [(2, 1, 25), (4, 3, 10)]
  expect run.carried.map(it => (it.id, it.balance)) == [(1, 25), (2, -35), (3, 10)]
}

test "the ledger accepts a run's movements in either order, and is left with what's carried" (
  drawn: List<(SmallBalance, SmallStock?)>,
) {
  rows = pool_of(drawn)
  run = opening(rows, 7)
  var pool = Ledger { parties: Map.of(rows, row => (row.id, copy row.party)) }
  for movement in each(run.movements, run.movements.reversed()) {
    MovementView { from_id, to_id, pallets, .. } = movement
    _ = pool.record(NewTransfer { from_id, to_id, pallets })
    expect pool.parties[from_id].balance <= 0 and pool.parties[to_id].balance >= 0
  }

  left = pool.parties.map((id, party) => Carried { id, name: party.name, balance: party.balance })
  expect run.carried == left.filter(party => party.balance != 0)

  // Whoever still owes has nothing left to give.
  expect pool.parties.all((_, party) => party.balance >= 0 or party.stock == 0)
}

test "with no depot short, a run's movements are the plan's" (balances: List<SmallBalance>) {
  rows = pool_of(balances.map(balance => (balance, SmallStock.of(-balance))))
  :ready(plan) = plan_view.outcome(rows, 7) else panic("each depot holds what it owes")
  expect opening(rows, 7) == Opening { movements: plan.movements, carried: [] }
}
