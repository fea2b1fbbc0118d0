// Saves a pool's runs. Each change takes the pool's lock, and so takes turns with the ledger's.
import error
import json { Json }
import sql { Row }
import server/auth
import server/db { Tx }
import server/db_group
import server/row
import ./access
import ./ledger { Transfer }
import ./ledger_store
import ./parties
import ./pools
import ./run_plan
import ./run_state { Delivery, Run }

pub data RunKey is Json { pool_id: Int, run_id: Int }

pub fn open_run_id(edit tx: Tx, manager: auth.Owner, pool_id: Int) -> Int? {
  tx.one<Int>("select id from {access.runs(manager)} where pool_id = {pool_id} and status = 'open'")
}

pub fn check_none_open(edit tx: Tx, manager: auth.Owner, pool_id: Int) {
  if open_run_id(edit tx, manager, pool_id) is not none {
    fail error.conflict("the pool already has an open run", code: "run_open")
  }
}

data NewMovement is Row {
  pool_id: Int,
  run_id: Int,
  step: Int,
  from_id: Int,
  to_id: Int,
  pallets: Int,
}

data NewCarried is Row { pool_id: Int, run_id: Int, party_id: Int, balance: Int }

// Returns the new run's id. Fails with 404 unless the pool is the manager's.
pub fn open(edit tx: Tx, manager: auth.Owner, pool_id: Int, reviewed: Int?) -> Int {
  claim ledger_store.update never called and ledger_store.record never called
  claim ledger_store.set_retired never called

  // The lock comes first, so that the parties are those of the revision.
  ledger_store.lock(edit tx, manager, pool_id)
  pool = pools.find(edit tx, manager, pool_id)
  pools.check_reviewed(reviewed, pool.revision)
  check_none_open(edit tx, manager, pool_id)

  opening = run_plan.opening(parties.in_pool(edit tx, manager, pool_id), pool.revision)
  if opening.movements.is_empty() {
    fail error.conflict("nobody who owes pallets has any to hand over", code: "nothing_to_move")
  }

  run_id = row.required(tx.execute_one<Int>("""
    insert into {access.writable_runs(manager)} (pool_id, opened_at, revision, status)
    values ({pool_id}, greatest(now(), {pool.changed_at}), {pool.revision}, 'open') returning id
    """))

  _ = tx.insert_all(
    access.writable_movements(manager),
    opening.movements.map(it => {
      NewMovement {
        pool_id,
        run_id,
        step: it.step,
        from_id: it.from_id,
        to_id: it.to_id,
        pallets: it.pallets,
      }
    }),
  )
  _ = tx.insert_all(
    access.writable_carried(manager),
    opening.carried.map(party => {
      NewCarried { pool_id, run_id, party_id: party.id, balance: party.balance }
    }),
  )

  run_id
}

fn run_tables(edit run: Run, edit tables: db_group.Tables) {
  tables.lock_by(["manager_id", "pool_id"])
  tables.required_row("run (manager_id, pool_id, id)", edit run.heading)
  tables.rows("movement (manager_id, pool_id, run_id, step)", edit run.movements)
}

// Returns the run as it's now stored. Fails with 404 unless it's in that pool of the manager's.
pub fn update(
  edit tx: Tx,
  manager: auth.Owner,
  key: RunKey,
  change: pure fn(edit Run) fails error.Error,
) -> Run {
  group = db_group.owned_tables(access.writable_runs(manager))
    .with_table(access.writable_movements(manager))
    .key(["{key.pool_id}", "{key.run_id}"])
  (_, saved) =
    db_group.update(edit tx, group, Run {}, run_tables, _ => true, run => run.revise(change))
  saved
}

// Records a movement as an ordinary transfer, and returns that with its id. The transfer and the
// confirmation are in one transaction, so neither is saved without the other.
pub fn confirm(
  edit tx: Tx,
  manager: auth.Owner,
  key: RunKey,
  step: Int,
  delivery: Delivery,
) -> (Int, Transfer) {
  claim ledger_store.record.calls.size <= 1
  claim before ledger_store.record(_, _, pool_id, new) {
    pool_id == key.pool_id and Run.transfer_for(_, step, delivery) returned new
  }

  // This changes nothing, but takes the pool's lock before it reads the run.
  locked = update(edit tx, manager, key, _ => {})
  (id, transfer) =
    ledger_store.record(edit tx, manager, key.pool_id, locked.transfer_for(step, delivery))
  _ = update(edit tx, manager, key, run => run.confirm(step, id))
  (id, transfer)
}
