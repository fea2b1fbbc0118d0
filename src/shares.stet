// Decides how much of each balance a run settles. A party is known by its position in a list.
import decimal
import ./ledger { Party }

// What a party that owes has to hand over in a run.
spec fn due(party: Party) -> Int {
  if party.balance >= 0 { return 0 }
  if party.stock is some(stock) and stock < -party.balance { stock } else { -party.balance }
}

// Returns what each party gets, which is negative for one that hands pallets over.
pub fn amounts(parties: [Party]) -> List<Int> {
  require parties.sum(party => party.balance) == 0

  claim result.size == parties.size and result.sum() == 0

  // Nobody hands over more than they owe or hold, or gets more than they're owed.
  claim every i in 0..parties.size {
    min(parties[i].balance, 0) <= result[i] <= max(parties[i].balance, 0)
  }

  claim every i in 0..parties.size {
    if parties[i].stock is some(stock) { stock + result[i] >= 0 }
  }

  // Those who owe hand over all that they can.
  claim every i in 0..parties.size {
    if parties[i].balance < 0 { result[i] == -due(parties[i]) }
  }

  // Each of the others gets less than a pallet more or fewer than its exact share of that.
  spec all_due = parties.sum(party => due(party))
  spec all_owed = parties.sum(party => max(party.balance, 0))
  claim every i in 0..parties.size {
    if parties[i].balance > 0 {
      (result[i] - 1) * all_owed < all_due * parties[i].balance < (result[i] + 1) * all_owed
    }
  }

  // If no depot is short, everyone is settled.
  claim if (every party in parties { due(party) == max(-party.balance, 0) }) {
    every i in 0..parties.size { result[i] == parties[i].balance }
  }

  given: List<Int> = parties.map(party => can_hand_over(party))
  owed: List<Int> = parties.map(party => max(party.balance, 0))
  prove given.sum() == all_due and owed.sum() == all_owed
  proof debts_match_credits(parties)

  received = share_out(given.sum(), owed)
  List.filled_by(parties.size, i => received[i] - given[i])
}

fn can_hand_over(party: Party) -> Int {
  owes = max(-party.balance, 0)
  min(owes, party.stock else owes)
}

// Rounds each share down, and gives what's left to the largest fractions, or the earlier of two.
fn share_out(total: Int, owed: [Int]) -> List<Int> {
  proved require 0 <= total <= owed.sum() and every amount in owed { amount >= 0 }

  claim result.size == owed.size and result.sum() == total
  claim every i in 0..owed.size { 0 <= result[i] <= owed[i] }
  claim if total == owed.sum() {
    every i in 0..owed.size { result[i] == owed[i] }
  }

  claim every i in 0..owed.size {
    if owed[i] > 0 {
      (result[i] - 1) * owed.sum() < total * owed[i] < (result[i] + 1) * owed.sum()
    }
  }

  if owed.sum() == 0 { return List.filled(owed.size, 0) }
  decimal.split_by_weights(total, owed) else panic("someone is owed pallets")
}

// What's owed to some is just what the others owe, so they can't hand over more than that.
proof fn debts_match_credits(parties: [Party]) {
  spec all_due = parties.sum(party => due(party))
  spec all_debts = parties.sum(party => max(party.balance, 0)) - parties.sum(party => party.balance)
  claim 0 <= all_due <= all_debts
  claim if (every party in parties { due(party) == max(-party.balance, 0) }) {
    all_due == all_debts
  }

  if not parties.is_empty() { debts_match_credits(parties[..parties.size - 1]) }
}
