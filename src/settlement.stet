// Turns balances into the movements that settle them. A party is known by its position in a list.
//
// Pallets only go straight from a party that owes them to one that's owed. So a depot's stock only
// falls or only rises, and if it doesn't end below zero, it's never below zero on the way.
import ./grouping
import ./ledger { Balance, Party }

// Its parties are positions in that list. `plan_view` gives them their ids and names.
pub data IndexedMovement { from: Size, to: Size, pallets: Int }

// `is_shortest` says that no plan has fewer movements. If it's false, one may or may not.
pub data Plan { movements: List<IndexedMovement>, is_shortest: Bool }

// Some depot owes more than it holds, so it would end below zero under any plan.
pub data NotEnoughStock {}

// How many more pallets a party has once these movements have been made.
spec fn gain(movements: [IndexedMovement], party: Int) -> Int {
  movements.sum(movement => {
    (if movement.to == party { movement.pallets } else { 0 })
      - (if movement.from == party { movement.pallets } else { 0 })
  })
}

// How many more pallets a depot needs to pay what it owes. It's zero for a carrier.
pub fn shortfall(party: Party) -> Int {
  stock = party.stock else return 0
  max(-party.balance - stock, 0)
}

pub fn plan(parties: [Party]) -> Plan {
  require parties.sum(party => party.balance) == 0

  // It's refused only if being settled would leave a depot below zero.
  claim fails == any party in parties { party.stock is some(stock) and stock + party.balance < 0 }

  // Each movement is a real one, between two of the parties.
  claim if succeeds {
    every movement in result.movements {
      movement.from < parties.size
        and movement.to < parties.size
        and movement.from != movement.to
        and movement.pallets > 0
    }
  }

  // It goes from a party that owes to one that's owed.
  claim if succeeds {
    every movement in result.movements {
      parties[movement.from].balance < 0 and parties[movement.to].balance > 0
    }
  }

  // Each party gets just what it's owed, or gives just what it owes.
  claim if succeeds {
    every i in 0..parties.size { gain(result.movements, i) == parties[i].balance }
  }

  // No depot's stock is below zero after any number of the movements.
  claim if succeeds {
    every i in 0..parties.size {
      every done in 0..=result.movements.size {
        if parties[i].stock is some(stock) { stock + gain(result.movements[..done], i) >= 0 }
      }
    }
  }

  // There are fewer movements than parties with a nonzero balance, or there are none of either.
  claim if succeeds {
    result.movements.size < max(parties.count(party => party.balance != 0), 1)
  }

  if parties.any(party => shortfall(party) > 0) { fail NotEnoughStock {} }

  var left: List<Int> = parties.map(party => party.balance), movements = List<IndexedMovement>()

  // The groups only choose who pays whom, so the claims hold whatever they are.
  groups = grouping.split(left)
  loop {
    invariant left.size == parties.size and left.sum() == 0
    invariant every i in 0..parties.size { left[i] + gain(movements, i) == parties[i].balance }
    invariant every i in 0..parties.size {
      min(parties[i].balance, 0) <= left[i] <= max(parties[i].balance, 0)
    }

    invariant every i in 0..parties.size {
      every done in 0..=movements.size { gain(movements[..done], i) >= min(parties[i].balance, 0) }
    }

    invariant movements.size + max(left.count(balance => balance != 0), 1)
      <= max(parties.count(party => party.balance != 0), 1)

    from = next_party(left, groups.numbers, balance => balance < 0) else break
    to = next_party(left, groups.numbers, balance => balance > 0) else break
    pallets = min(-left[from], left[to])
    left[from] += pallets
    left[to] -= pallets
    movements.push(IndexedMovement { from, to, pallets })
  }

  Plan { movements, is_shortest: groups.is_best }
}

// Of the parties whose balance is wanted, returns the first in the group with the lowest number. So
// one group is settled before the next is begun.
fn next_party(balances: [Int], group_numbers: [Int], is_wanted: pure fn(Int) -> Bool) -> Size? {
  claim if result is some(party) { party < balances.size and is_wanted(balances[party]) }
  claim if result is none {
    every balance in balances { not is_wanted(balance) }
  }

  var found: Size? = none
  for party, balance in balances {
    if not is_wanted(balance) { continue }
    if found is some(best) and group_numbers[best] <= group_numbers[party] { continue }
    found = party
  }

  found
}
