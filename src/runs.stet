// The routes for a pool's month-end runs.
import error
import format { Flat }
import json { Json }
import sql { Row }
import server/auth
import server/db { Page, Tx }
import server/http { Created, SignedIn }
import server/owned
import server/sheets
import server/verbs { Verbs }
import ./access
import ./callers { Bearer }
import ./ledger_store
import ./parties
import ./plan_view { MovementView }
import ./plans
import ./pools
import ./run_plan { Carried }
import ./run_state { Delivery, Status }
import ./run_store
import ./transfers { TransferView }
import ./writers { Writer }

// A large run's JSON is more than `change` keeps for a repeat, so `change_then` keeps just its key.
pub fn add_routes(edit router: http.Router<Bearer>) {
  // Opening a run searches for the fewest movements, as a plan does.
  router.with(http.Options { cpu: 2s }, group => {
    group.change_then("POST /pools/:pool_id/runs", open_run, show_opened)
  })

  router.query("GET /pools/:pool_id/runs", list_runs)
  router.query("GET /pools/:pool_id/runs/:run_id", show_run)
  router.query("GET /pools/:pool_id/runs/:run_id/sheet.csv", download_sheet)
  router.change("POST /pools/:pool_id/runs/:run_id/movements/:step/confirm", confirm_movement)
  router.change_then("POST /pools/:pool_id/runs/:run_id/close", close_run, show_closed)
}

data RunKey is Json { pool_id: Int, run_id: Int }
data RunSummary is Json, Row { id: Int, opened_at: Moment, revision: Int, status: Status }

data RunView is Json {
  summary: Flat<RunSummary>,
  movements: List<MovementView>,
  carried: List<Carried>,
}

// A run of another pool gets 404, as someone else's does.
fn find(edit tx: Tx, manager: auth.Owner, key: RunKey) -> RunSummary {
  error.found(
    tx.find<RunSummary>(access.runs(manager).where("pool_id = {key.pool_id}"), key.run_id)
  )
}

// A party is never renamed, so these are the names that the run was opened with.
fn movements_of(edit tx: Tx, manager: auth.Owner, key: RunKey) -> List<MovementView> {
  tx.all<MovementView>("""
    select m.step, m.from_id, giver.name as "from", m.to_id, taker.name as "to", m.pallets,
      t.pallets as delivered, m.transfer_id
    from {access.movements(manager)} m
    join {access.parties(manager)} giver on giver.id = m.from_id
    join {access.parties(manager)} taker on taker.id = m.to_id
    left join {access.transfers(manager)} t on t.id = m.transfer_id
    where m.pool_id = {key.pool_id} and m.run_id = {key.run_id} order by m.step
    """)
}

fn view(edit tx: Tx, manager: auth.Owner, key: RunKey) -> RunView {
  summary = find(edit tx, manager, key)
  movements = movements_of(edit tx, manager, key)
  carried = tx.all<Carried>("""
    select p.id, p.name, c.balance
    from {access.carried(manager)} c join {access.parties(manager)} p on p.id = c.party_id
    where c.pool_id = {key.pool_id} and c.run_id = {key.run_id} order by p.id
    """)

  RunView { summary: Flat(summary), movements, carried }
}

// The revision that the manager reviewed, if the run should only be opened on that.
data NewRun { revision: Int? = none }
NewRun is Json { null_is_none = false }

fn open_run(
  manager: Writer,
  edit tx: Tx,
  pool_id: Int,
  new: NewRun,
) -> http.Noted<db.NoNote, RunKey> {
  pool = manager.lock_pool(edit tx, pool_id)
  run_id = run_store.open(edit tx, pool, new.revision)
  http.Noted { note: (), reply: RunKey { pool_id, run_id } }
}

// This shows the run as it was opened, so that a repeat gets the first reply, as on other routes.
fn show_opened(manager: Writer, edit tx: Tx, key: RunKey) -> Created<RunView>? {
  var run = view(edit tx, manager.owner(), key)
  run.summary.value.status = :open
  for edit movement in run.movements {
    movement.delivered = none
    movement.transfer_id = none
  }

  Created(run)
}

fn list_runs(
  manager: SignedIn<Bearer>,
  edit tx: Tx,
  pool_id: Int,
  paging: owned.Wanted<100>,
) -> Page<RunSummary> {
  _ = pools.find(edit tx, manager.owner(), pool_id)
  tx.page<RunSummary>(
    access.runs(manager.owner()).where("pool_id = {pool_id}"),
    "id",
    paging.page(),
  )
}

fn show_run(manager: SignedIn<Bearer>, edit tx: Tx, pool_id: Int, run_id: Int) -> RunView {
  view(edit tx, manager.owner(), RunKey { pool_id, run_id })
}

// A `query` reads one snapshot, so the stocks have moved by just the confirmations that it sees.
fn download_sheet(
  manager: SignedIn<Bearer>,
  edit tx: Tx,
  pool_id: Int,
  run_id: Int,
) -> http.Response {
  key = RunKey { pool_id, run_id }
  find(edit tx, manager.owner(), key).status.check_open()
  movements = movements_of(edit tx, manager.owner(), key)
  match run_plan.outstanding(movements, parties.in_pool(edit tx, manager.owner(), pool_id)) {
    :ready(listed) =>
      sheets.download("pool-{pool_id}-run-{run_id}.csv", plan_view.dispatch_sheet(listed))
    :short(depots) => plans.not_enough_stock(depots)
  }
}

fn confirm_movement(
  manager: Writer,
  edit tx: Tx,
  pool_id: Int,
  run_id: Int,
  step: Int,
  delivery: Delivery,
) -> Created<TransferView> {
  pool = manager.lock_pool(edit tx, pool_id)
  (id, saved) = run_store.confirm(edit tx, pool, run_id, step, delivery)
  Created(transfers.view(id, saved))
}

fn close_run(
  manager: Writer,
  edit tx: Tx,
  pool_id: Int,
  run_id: Int,
) -> http.Noted<db.NoNote, RunKey> {
  claim ledger_store.update never called and ledger_store.record never called

  pool = manager.lock_pool(edit tx, pool_id)
  run_store.update(edit tx, pool, run_id, run => run.close())
  http.Noted { note: (), reply: RunKey { pool_id, run_id } }
}

fn show_closed(manager: Writer, edit tx: Tx, key: RunKey) -> RunView? {
  view(edit tx, manager.owner(), key)
}
