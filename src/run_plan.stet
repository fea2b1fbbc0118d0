// What a run asks of the trucks. It's a plan for as much of each balance as can be settled now.
import sql { Row }
import ./ledger { Party }
import ./parties { StoredParty }
import ./plan_view { MovementView, Shortfall, are_distinct, gain_by_id }
import ./shares

// A party that a run's movements would leave unsettled.
pub data Carried is Row { id: Int, name: Text, balance: Int }

pub data Opening { movements: List<MovementView>, carried: List<Carried> }

spec fn sent_by(movements: [MovementView], id: Int) -> Int {
  movements.sum(movement => if movement.from_id == id { movement.pallets } else { 0 })
}

spec fn sent_to(movements: [MovementView], id: Int) -> Int {
  movements.sum(movement => if movement.to_id == id { movement.pallets } else { 0 })
}

// The party's balance once the movements have been made in full.
spec fn balance_after(movements: [MovementView], row: StoredParty) -> Int {
  row.party.balance - gain_by_id(movements, row.id)
}

pub fn opening(rows: [StoredParty], revision: Int) -> Opening {
  claim every i in 0..result.movements.size {
    result.movements[i].step == i + 1 and result.movements[i].pallets > 0
  }

  // The movements give each party its share.
  claim if are_distinct(rows) {
    every i in 0..rows.size {
      gain_by_id(result.movements, rows[i].id) == shares.amounts(rows.map(row => row.party))[i]
    }
  }

  // Made in full, they leave each balance that's carried, and settle every other.
  claim if are_distinct(rows) {
    every carried in result.carried {
      carried.balance != 0 and any row in rows {
        row.id == carried.id
          and row.party.name == carried.name
          and balance_after(result.movements, row) == carried.balance
      }
    }
  }

  claim if are_distinct(rows) {
    every row in rows {
      balance_after(result.movements, row) == 0
        or any carried in result.carried { carried.id == row.id }
    }
  }

  // Nobody hands over more than they owe or hold, or gets more than they're owed. These totals
  // aren't netted, so that's true in any order, and if some trucks are short or never go.
  claim if are_distinct(rows) {
    every row in rows {
      sent_by(result.movements, row.id) <= max(-row.party.balance, 0)
        and sent_to(result.movements, row.id) <= max(row.party.balance, 0)
        and if row.party.stock is some(stock) { sent_by(result.movements, row.id) <= stock }
    }
  }

  // A party that's settled, as every retired one is, isn't named at all.
  claim if are_distinct(rows) {
    every row in rows {
      if row.party.balance == 0 {
        (every movement in result.movements {
          movement.from_id != row.id and movement.to_id != row.id
        }) and every carried in result.carried { carried.id != row.id }
      }
    }
  }

  // If the pool has a plan, the run is that plan.
  claim if plan_view.outcome(rows, revision) returns :ready(plan) {
    result.movements == plan.movements and result.carried.is_empty()
  }

  amounts = shares.amounts(rows.map(row => row.party))
  settled = List.filled_by(rows.size, i => {
    StoredParty { id: rows[i].id, party: Party { ..copy rows[i].party, balance: amounts[i] } }
  })

  spec has_plan = every row in rows {
    if row.party.stock is some(stock) { stock + row.party.balance >= 0 }
  }

  prove if has_plan {
    every i in 0..rows.size { amounts[i] == rows[i].party.balance }
  }

  prove if has_plan {
    every i in 0..rows.size { settled[i] == rows[i] }
  }

  prove if has_plan { settled == rows }

  :ready(plan) =
    plan_view.outcome(settled, revision) else panic("no depot hands over more than it holds")

  left = List.filled_by(rows.size, i => {
    Carried {
      id: rows[i].id,
      name: rows[i].party.name,
      balance: rows[i].party.balance - amounts[i],
    }
  })

  Opening { movements: plan.movements, carried: left.filter(party => party.balance != 0) }
}

// The movements that a run's sheet should list, unless some depots can't supply them.
pub type Outstanding = ready(List<MovementView>) | short(List<Shortfall>)

spec fn unconfirmed(movements: [MovementView]) -> [MovementView] {
  movements.filter(movement => movement.transfer_id is none)
}

spec fn is_short_for(movements: [MovementView], depot: Shortfall, row: StoredParty) -> Bool {
  depot.id == row.id
    and depot.name == row.party.name
    and depot.short_by > 0
    and row.party.stock is some(stock)
    and stock + depot.short_by == sent_by(movements, row.id)
}

// `rows` are the parties as they are now, and not as they were when the run was opened.
pub fn outstanding(movements: [MovementView], rows: [StoredParty]) -> Outstanding {
  claim if result is :ready(listed) { listed == unconfirmed(movements) }

  // All that the sheet takes from a depot is on its yard, so the trucks can go in any order.
  claim if result is :ready(listed) {
    every row in rows {
      if row.party.stock is some(stock) { sent_by(listed, row.id) <= stock }
    }
  }

  // A refusal names every depot that's short, by how much, and no other party.
  claim if result is :short(depots) {
    not depots.is_empty()
      and (every depot in depots {
        any row in rows { is_short_for(unconfirmed(movements), depot, row) }
      })
      and every row in rows {
        if row.party.stock is some(stock) and stock < sent_by(unconfirmed(movements), row.id) {
          any depot in depots { is_short_for(unconfirmed(movements), depot, row) }
        }
      }
  }

  listed = movements.filter(it => it.transfer_id is none)
  depots = rows
    .map(row => Shortfall { id: row.id, name: row.party.name, short_by: short_by(listed, row) })
    .filter(depot => depot.short_by > 0)

  if depots.is_empty() { :ready(listed) } else { :short(depots) }
}

// How many more pallets a depot needs to make these movements. It's zero for a carrier.
fn short_by(movements: [MovementView], row: StoredParty) -> Int {
  stock = row.party.stock else return 0
  max(movements.sum(it => if it.from_id == row.id { it.pallets } else { 0 }) - stock, 0)
}
