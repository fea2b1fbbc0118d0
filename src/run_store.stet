// Saves a pool's runs. Each change needs the pool's lock, and so takes turns with the ledger's.
import error
import server/auth
import server/db { Tx }
import server/db_group
import server/row
import ./access
import ./ledger { Pool, Transfer }
import ./ledger_store
import ./locks { LockedPool }
import ./parties
import ./pools
import ./run_plan { Opening }
import ./run_state { Delivery, Heading, Run, StoredMovement }

pub fn open_run_id(edit tx: Tx, manager: auth.Owner, pool_id: Int) -> Int? {
  tx.one<Int>("select id from {access.runs(manager)} where pool_id = {pool_id} and status = 'open'")
}

pub fn check_none_open(edit tx: Tx, manager: auth.Owner, pool_id: Int) {
  if open_run_id(edit tx, manager, pool_id) is not none {
    fail error.conflict("the pool already has an open run", code: "run_open")
  }
}

// Whether the party gives or takes in an unconfirmed movement of an open run.
pub fn is_in_open_run(edit tx: Tx, pool: LockedPool, party_id: Int) -> Bool {
  tx.one<Int>("""
    select m.step
    from {access.runs(pool.manager)} r
    join {access.movements(pool.manager)} m on m.pool_id = r.pool_id and m.run_id = r.id
    where r.pool_id = {pool.id} and r.status = 'open'
      and m.transfer_id is null and {party_id} in (m.from_id, m.to_id)
    limit 1
    """)
    is not none
}

// Returns the new run's id. Fails with 404 unless the pool is the manager's.
pub fn open(edit tx: Tx, pool: LockedPool, reviewed: Int?) -> Int {
  claim ledger_store.update never called and ledger_store.record never called

  Pool { revision, changed_at } = pools.find(edit tx, pool.manager, pool.id)
  pools.check_reviewed(reviewed, revision)
  check_none_open(edit tx, pool.manager, pool.id)

  opening = run_plan.opening(parties.in_pool(edit tx, pool.manager, pool.id), revision)
  if opening.movements.is_empty() {
    fail error.conflict("nobody who owes pallets has any to hand over", code: "nothing_to_move")
  }

  run_id = row.required(tx.execute_one<Int>("""
    insert into {access.writable_runs(pool.manager)} (pool_id, opened_at, revision, status)
    values ({pool.id}, greatest(now(), {changed_at}), {revision}, 'open') returning id
    """))

  insert_opening(edit tx, pool, run_id, opening)
  run_id
}

// Each table's rows go in one statement, with an array for each column.
fn insert_opening(edit tx: Tx, pool: LockedPool, run_id: Int, opening: Opening) {
  Opening { movements, carried } = opening
  tx.execute("""
    insert into {access.writable_movements(pool.manager)}
      (pool_id, run_id, step, from_id, to_id, pallets)
    select {pool.id}, {run_id}, step, from_id, to_id, pallets from unnest(
      {movements.map(it => it.step)}::bigint[], {movements.map(it => it.from_id)}::bigint[],
      {movements.map(it => it.to_id)}::bigint[], {movements.map(it => it.pallets)}::bigint[]
    ) as planned (step, from_id, to_id, pallets)
    """)

  tx.execute("""
    insert into {access.writable_carried(pool.manager)} (pool_id, run_id, party_id, balance)
    select {pool.id}, {run_id}, party_id, balance from unnest(
      {carried.map(it => it.id)}::bigint[], {carried.map(it => it.balance)}::bigint[]
    ) as unsettled (party_id, balance)
    """)
}

fn run_tables(edit run: Run, edit tables: db_group.Tables) {
  tables.lock_by(["manager_id", "pool_id"])  // so that db_group needs just one lock of its own
  tables.required_row("run (manager_id, pool_id, id)", edit run.heading)
  tables.rows("movement (manager_id, pool_id, run_id, step)", edit run.movements)
}

// Fails with 404 unless the run is in that pool of the manager's.
pub fn update(
  edit tx: Tx,
  pool: LockedPool,
  run_id: Int,
  change: pure fn(edit Run) fails error.Error,
) {
  key = db_group.owned_tables(access.writable_runs(pool.manager))
    .with_table(access.writable_movements(pool.manager))
    .key(["{pool.id}", "{run_id}"])
  _ = db_group.update(edit tx, key, Run {}, run_tables, _ => true, run => run.revise(change))
}

// Reads a run with only the movement of that step, if it has one. Fails with 404 as `update` does.
fn read_step(edit tx: Tx, pool: LockedPool, run_id: Int, step: Int) -> Run {
  heading = error.found(tx.one<Heading>("""
    select * from {access.runs(pool.manager)} where pool_id = {pool.id} and id = {run_id}
    """))

  movement = tx.one<StoredMovement>("""
    select * from {access.movements(pool.manager)}
    where pool_id = {pool.id} and run_id = {run_id} and step = {step}
    """)

  var run = Run { heading }
  if movement is some(found) { run.movements[step] = found }
  run
}

// Records a movement as an ordinary transfer, and returns that with its id. The transfer and the
// confirmation are in one transaction, so neither is saved without the other.
pub fn confirm(
  edit tx: Tx,
  pool: LockedPool,
  run_id: Int,
  step: Int,
  delivery: Delivery,
) -> (Int, Transfer) {
  claim ledger_store.record.calls.size <= 1
  claim before ledger_store.record(_, recorded_in, new) {
    recorded_in.id == pool.id and Run.transfer_for(_, step, delivery) returned new
  }

  reported = read_step(edit tx, pool, run_id, step).transfer_for(step, delivery)
  (id, transfer) = ledger_store.record(edit tx, pool, reported)
  update(edit tx, pool, run_id, run => run.confirm(step, id))
  (id, transfer)
}
