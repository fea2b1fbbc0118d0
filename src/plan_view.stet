// A plan as people see it, with the parties' ids and names in place of their positions in a list.
import csv
import json { Json }
import sql { Row }
import ./parties { StoredParty }
import ./settlement

// A movement as a plan or a run shows it. The last two fields are there once it's confirmed.
pub data MovementView {
  step: Int,
  from_id: Int,
  from: Text,
  to_id: Int,
  to: Text,
  pallets: Int,
  delivered: Int? = none,
  transfer_id: Int? = none,
}

pub MovementView is Row

pub data PlanView is Json {
  revision: Int,
  is_shortest: Bool,
  movements: List<MovementView>,
  open_run: Int? = none,  // It's set as the plan is sent, since a run doesn't end a cached plan.
}

pub data Shortfall { id: Int, name: Text, short_by: Int }

pub type Outcome = ready(PlanView) | short(List<Shortfall>)
pub Outcome is Json

// The id is the table's key, and `Ledger.revise` claims that names stay different.
pub spec fn are_distinct(rows: [StoredParty]) -> Bool {
  every i in 0..rows.size {
    every j in 0..rows.size {
      i == j or (rows[i].id != rows[j].id and rows[i].party.name != rows[j].party.name)
    }
  }
}

// How many more pallets a party has once these movements are made by someone who goes by the ids.
pub spec fn gain_by_id(movements: [MovementView], id: Int) -> Int {
  movements.sum(movement => {
    (if movement.to_id == id { movement.pallets } else { 0 })
      - (if movement.from_id == id { movement.pallets } else { 0 })
  })
}

// The same for someone who goes by the names.
spec fn gain_by_name(movements: [MovementView], name: Text) -> Int {
  movements.sum(movement => {
    (if movement.to == name { movement.pallets } else { 0 })
      - (if movement.from == name { movement.pallets } else { 0 })
  })
}

spec fn is_shortfall_of(depot: Shortfall, row: StoredParty) -> Bool {
  depot.id == row.id
    and depot.name == row.party.name
    and depot.short_by > 0
    and row.party.stock is some(stock)
    and stock + depot.short_by + row.party.balance == 0
}

pub fn outcome(rows: [StoredParty], revision: Int) -> Outcome {
  // It's refused only if being settled would leave a depot below zero.
  claim (result is :short(_)) == any row in rows {
    row.party.stock is some(stock) and stock + row.party.balance < 0
  }

  // A refusal names every depot that's short, by how much, and no other party.
  claim if result is :short(depots) {
    (every depot in depots {
      any row in rows { is_shortfall_of(depot, row) }
    })
      and every row in rows {
        if row.party.stock is some(stock) and stock + row.party.balance < 0 {
          any depot in depots { is_shortfall_of(depot, row) }
        }
      }
  }

  claim if result is :ready(shown) {
    shown.revision == revision
      and shown.movements.size < max(rows.count(row => row.party.balance != 0), 1)
  }

  claim if result is :ready(shown) {
    every i in 0..shown.movements.size {
      shown.movements[i].step == i + 1 and shown.movements[i].pallets > 0
    }
  }

  // Only a run's movements are ever confirmed.
  claim if result is :ready(shown) {
    every movement in shown.movements {
      movement.delivered is none and movement.transfer_id is none
    }
  }

  // Each id is shown with its own party's name.
  claim if result is :ready(shown) {
    every movement in shown.movements {
      (any row in rows {
        row.id == movement.from_id and row.party.name == movement.from
      }) and (any row in rows { row.id == movement.to_id and row.party.name == movement.to })
    }
  }

  claim if are_distinct(rows) and result is :ready(shown) {
    every movement in shown.movements {
      movement.from_id != movement.to_id and movement.from != movement.to
    }
  }

  // Pallets only go from a party that owes to one that's owed, and so no retired party is named.
  claim if are_distinct(rows) and result is :ready(shown) {
    every movement in shown.movements {
      every row in rows {
        (row.id != movement.from_id or row.party.balance < 0)
          and (row.id != movement.to_id or row.party.balance > 0)
      }
    }
  }

  // Whichever of the two the trucks go by, they settle everyone.
  claim if are_distinct(rows) and result is :ready(shown) {
    every row in rows {
      gain_by_id(shown.movements, row.id) == row.party.balance
        and gain_by_name(shown.movements, row.party.name) == row.party.balance
    }
  }

  // Nor do they overdraw a yard on the way.
  claim if are_distinct(rows) and result is :ready(shown) {
    every row in rows {
      every done in 0..=shown.movements.size {
        if row.party.stock is some(stock) {
          stock + gain_by_id(shown.movements[..done], row.id) >= 0
            and stock + gain_by_name(shown.movements[..done], row.party.name) >= 0
        }
      }
    }
  }

  plan = settlement.plan(rows.map(row => row.party)) catch settlement.NotEnoughStock {} {
    return :short(shortfalls(rows))
  }

  var movements = List<MovementView>()
  for index, movement in plan.movements {
    (from, to) = (rows[movement.from], rows[movement.to])
    movements.push(MovementView {
      step: index + 1,
      from_id: from.id,
      from: from.party.name,
      to_id: to.id,
      to: to.party.name,
      pallets: movement.pallets,
    })
  }

  :ready(PlanView { revision, is_shortest: plan.is_shortest, movements })
}

fn shortfalls(rows: [StoredParty]) -> List<Shortfall> {
  rows
    .map(row => Shortfall {
      id: row.id,
      name: row.party.name,
      short_by: settlement.shortfall(row.party),
    })
    .filter(depot => depot.short_by > 0)
}

// The text is a line of headings and then a line for each movement, as that writer would quote
// them.
spec fn is_sheet_of(text: [u8], movements: [MovementView], writer: csv.Writer) -> Bool {
  decreases movements.size

  last = movements.last() else return csv.appends_row(
    text,
    [],
    ["step", "from", "to", "pallets", "from_id", "to_id"],
    writer,
  )

  any before: List<u8> {
    is_sheet_of(before, movements[..movements.size - 1], writer)
      and csv.appends_row(
        text,
        before,
        ["{last.step}", last.from, last.to, "{last.pallets}", "{last.from_id}", "{last.to_id}"],
        writer,
      )
  }
}

pub fn dispatch_sheet(movements: [MovementView]) -> csv.Writer {
  claim is_sheet_of(result.pending_text(), movements, csv.Writer.for_people(','))

  // As :words, a name such as MAR12 would be read as a date. As :codes, a long id would get a '.
  var sheet = csv.Writer.for_people(',', [:general, :codes, :codes, :general, :general, :general])
  sheet.write_row(["step", "from", "to", "pallets", "from_id", "to_id"])
  for done, movement in movements {
    invariant is_sheet_of(sheet.pending_text(), movements[..done], csv.Writer.for_people(','))

    MovementView { step, from, to, pallets, from_id, to_id, .. } = movement
    sheet.write_row(["{step}", from, to, "{pallets}", "{from_id}", "{to_id}"])
  }

  sheet
}

// Nothing is lost or changed in the JSON that's sent, or in the JSON that the cache keeps.
pub proof fn json_reads_back(plan: PlanView, outcome: Outcome) {
  claim json.try_decode<PlanView>(json.encode(plan)) == plan
  claim json.try_decode<Outcome>(json.encode(outcome)) == outcome
}
