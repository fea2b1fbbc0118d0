// Turns balances into the movements that settle them. A party is known by its position in a list.
//
// Pallets only go straight from a party that owes them to one that's owed. So a depot's stock only
// falls or only rises, and if it doesn't end below zero, it's never below zero on the way.
import ./ledger { Balance, Party }

pub data Movement { from: Size, to: Size, pallets: Int }

// Some depot owes more than it holds, so it would end below zero under any plan.
pub data NotEnoughStock {}

// How many more pallets a party has once these movements have been made.
spec fn gain(movements: [Movement], party: Int) -> Int {
  movements.sum(movement => {
    (if movement.to == party { movement.pallets } else { 0 })
      - (if movement.from == party { movement.pallets } else { 0 })
  })
}

// How many more pallets a depot needs to pay what it owes. It's zero for a carrier.
pub fn shortfall(party: Party) -> Int {
  stock = party.stock else return 0
  max(-party.balance - stock, 0)
}

pub fn plan(parties: [Party]) -> List<Movement> {
  require parties.sum(party => party.balance) == 0

  // It's refused only if being settled would leave a depot below zero.
  claim fails == any party in parties { party.stock is some(stock) and stock + party.balance < 0 }

  // Each movement is a real one, between two of the parties.
  claim if succeeds {
    every movement in result {
      movement.from < parties.size
        and movement.to < parties.size
        and movement.from != movement.to
        and movement.pallets > 0
    }
  }

  // Each party gets just what it's owed, or gives just what it owes.
  claim if succeeds {
    every i in 0..parties.size { gain(result, i) == parties[i].balance }
  }

  // No depot's stock is below zero after any number of the movements.
  claim if succeeds {
    every i in 0..parties.size {
      every done in 0..=result.size {
        if parties[i].stock is some(stock) { stock + gain(result[..done], i) >= 0 }
      }
    }
  }

  // There are fewer movements than parties with a nonzero balance, or there are none of either.
  claim if succeeds {
    result.size < max(parties.count(party => party.balance != 0), 1)
  }

  if parties.any(party => shortfall(party) > 0) { fail NotEnoughStock {} }

  var left: List<Int> = parties.map(party => party.balance), movements = List<Movement>()
  loop {
    invariant left.size == parties.size and left.sum() == 0
    invariant every i in 0..parties.size { left[i] + gain(movements, i) == parties[i].balance }
    invariant every i in 0..parties.size {
      min(parties[i].balance, 0) <= left[i] <= max(parties[i].balance, 0)
    }

    invariant every i in 0..parties.size {
      every done in 0..=movements.size { gain(movements[..done], i) >= min(parties[i].balance, 0) }
    }

    invariant movements.size + max(left.count(balance => balance != 0), 1)
      <= max(parties.count(party => party.balance != 0), 1)

    from = left.find_where(balance => balance < 0) else break
    to = left.find_where(balance => balance > 0) else break
    pallets = min(-left[from], left[to])
    left[from] += pallets
    left[to] -= pallets
    movements.push(Movement { from, to, pallets })
  }

  movements
}
