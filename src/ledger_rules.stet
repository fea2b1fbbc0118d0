// What it means for a ledger to agree with the transfers that are saved beside it. Only claims use
// these, and they share no code with the changes that they judge.
import ./ledger { Ledger, Transfer }

// How many more pallets a party has after a transfer.
pub spec fn received(transfer: Transfer, id: Int) -> Int {
  (if transfer.to_id == id { transfer.pallets } else { 0 })
    - (if transfer.from_id == id { transfer.pallets } else { 0 })
}

// Each balance is what its party has handed over, less what it has received. A party that's not in
// the ledger has a balance of zero.
pub spec fn balances_add_up(ledger: Ledger, transfers: [Transfer]) -> Bool {
  every id: Int {
    (ledger.parties.get(id)?.balance else 0) == -transfers.sum(transfer => received(transfer, id))
  }
}

// Nothing is dated after the pool's latest change. So the next count comes after every transfer,
// and the next transfer comes after every count unless it's a late one.
pub spec fn is_all_in_the_past(ledger: Ledger, transfers: [Transfer]) -> Bool {
  (every transfer in transfers { transfer.exchanged_at <= ledger.pool.changed_at })
    and every id: Int {
      if ledger.parties.get(id) is some(party) and party.counted_at is some(counted_at) {
        counted_at <= ledger.pool.changed_at
      }
    }
}

// A depot's stock is the `count` of its yard at `counted_at`, moved by each transfer from then on.
pub spec fn stock_adds_up(
  ledger: Ledger,
  transfers: [Transfer],
  id: Int,
  count: Int,
  counted_at: Moment,
) -> Bool {
  ledger.parties.get(id) is some(depot)
    and depot.counted_at == counted_at
    and depot.stock is some(stock)
    and stock
      == count + transfers.sum(transfer => {
        if transfer.exchanged_at >= counted_at { received(transfer, id) } else { 0 }
      })
}
