// What it means for a ledger to agree with the transfers that are saved beside it. Only claims use
// these, and they share no code with the changes that they judge.
import ./ledger { Ledger, Transfer }

// How many more pallets a party has after a transfer.
pub spec fn received(transfer: Transfer, id: Int) -> Int {
  (if transfer.to_id == id { transfer.pallets } else { 0 })
    - (if transfer.from_id == id { transfer.pallets } else { 0 })
}

// Each balance is what its party has handed over, less what it has received. A party that's not in
// the ledger has a balance of zero.
pub spec fn balances_add_up(ledger: Ledger, transfers: [Transfer]) -> Bool {
  every id: Int {
    (ledger.parties.get(id)?.balance else 0) == -transfers.sum(transfer => received(transfer, id))
  }
}
