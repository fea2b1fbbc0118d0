// Saves a pool's runs. Each change needs the pool's lock, and so takes turns with the ledger's.
import error
import sql { Row }
import server/auth
import server/db { Tx }
import server/db_group
import server/row
import ./access
import ./ledger { Pool, Transfer }
import ./ledger_store
import ./locks { LockedPool }
import ./parties
import ./pools
import ./run_plan
import ./run_state { Delivery, Heading, Movement, Run }

pub fn open_run_id(edit tx: Tx, manager: auth.Owner, pool_id: Int) -> Int? {
  tx.one<Int>("select id from {access.runs(manager)} where pool_id = {pool_id} and status = 'open'")
}

pub fn check_none_open(edit tx: Tx, manager: auth.Owner, pool_id: Int) {
  if open_run_id(edit tx, manager, pool_id) is not none {
    fail error.conflict("the pool already has an open run", code: "run_open")
  }
}

// Whether the party gives or takes in an unconfirmed movement of an open run.
pub fn is_in_open_run(edit tx: Tx, pool: LockedPool, party_id: Int) -> Bool {
  tx.one<Int>("""
    select m.step
    from {access.runs(pool.manager)} r
    join {access.movements(pool.manager)} m on m.pool_id = r.pool_id and m.run_id = r.id
    where r.pool_id = {pool.id} and r.status = 'open'
      and m.transfer_id is null and {party_id} in (m.from_id, m.to_id)
    limit 1
    """)
    is not none
}

data NewMovement is Row {
  pool_id: Int,
  run_id: Int,
  step: Int,
  from_id: Int,
  to_id: Int,
  pallets: Int,
}

data NewCarried is Row { pool_id: Int, run_id: Int, party_id: Int, balance: Int }

// Returns the new run's id. Fails with 404 unless the pool is the manager's.
pub fn open(edit tx: Tx, pool: LockedPool, reviewed: Int?) -> Int {
  claim ledger_store.update never called and ledger_store.record never called

  Pool { revision, changed_at } = pools.find(edit tx, pool.manager, pool.id)
  pools.check_reviewed(reviewed, revision)
  check_none_open(edit tx, pool.manager, pool.id)

  opening = run_plan.opening(parties.in_pool(edit tx, pool.manager, pool.id), revision)
  if opening.movements.is_empty() {
    fail error.conflict("nobody who owes pallets has any to hand over", code: "nothing_to_move")
  }

  run_id = row.required(tx.execute_one<Int>("""
    insert into {access.writable_runs(pool.manager)} (pool_id, opened_at, revision, status)
    values ({pool.id}, greatest(now(), {changed_at}), {revision}, 'open') returning id
    """))

  _ = tx.insert_all(
    access.writable_movements(pool.manager),
    opening.movements.map(it => {
      NewMovement {
        pool_id: pool.id,
        run_id,
        step: it.step,
        from_id: it.from_id,
        to_id: it.to_id,
        pallets: it.pallets,
      }
    }),
  )
  _ = tx.insert_all(
    access.writable_carried(pool.manager),
    opening.carried.map(party => {
      NewCarried { pool_id: pool.id, run_id, party_id: party.id, balance: party.balance }
    }),
  )

  run_id
}

fn run_tables(edit run: Run, edit tables: db_group.Tables) {
  tables.lock_by(["manager_id", "pool_id"])  // so that db_group needs just one lock of its own
  tables.required_row("run (manager_id, pool_id, id)", edit run.heading)
  tables.rows("movement (manager_id, pool_id, run_id, step)", edit run.movements)
}

// Fails with 404 unless the run is in that pool of the manager's.
pub fn update(
  edit tx: Tx,
  pool: LockedPool,
  run_id: Int,
  change: pure fn(edit Run) fails error.Error,
) {
  key = db_group.owned_tables(access.writable_runs(pool.manager))
    .with_table(access.writable_movements(pool.manager))
    .key(["{pool.id}", "{run_id}"])
  _ = db_group.update(edit tx, key, Run {}, run_tables, _ => true, run => run.revise(change))
}

// Reads a run with only the movement of that step, if it has one. Fails with 404 as `update` does.
fn read_step(edit tx: Tx, pool: LockedPool, run_id: Int, step: Int) -> Run {
  heading = error.found(tx.one<Heading>("""
    select * from {access.runs(pool.manager)} where pool_id = {pool.id} and id = {run_id}
    """))

  movement = tx.one<Movement>("""
    select * from {access.movements(pool.manager)}
    where pool_id = {pool.id} and run_id = {run_id} and step = {step}
    """)

  var run = Run { heading }
  if movement is some(found) { run.movements[step] = found }
  run
}

// Records a movement as an ordinary transfer, and returns that with its id. The transfer and the
// confirmation are in one transaction, so neither is saved without the other.
pub fn confirm(
  edit tx: Tx,
  pool: LockedPool,
  run_id: Int,
  step: Int,
  delivery: Delivery,
) -> (Int, Transfer) {
  claim ledger_store.record.calls.size <= 1
  claim before ledger_store.record(_, recorded_in, new) {
    recorded_in.id == pool.id and Run.transfer_for(_, step, delivery) returned new
  }

  reported = read_step(edit tx, pool, run_id, step).transfer_for(step, delivery)
  (id, transfer) = ledger_store.record(edit tx, pool, reported)
  update(edit tx, pool, run_id, run => run.confirm(step, id))
  (id, transfer)
}
