// The routes for a pool's settlement plan.
import json { Json }
import server/auth
import server/cached
import server/db { Tx }
import server/http { SignedIn }
import server/sheets
import server/verbs { Verbs }
import ./callers { Bearer }
import ./ledger { Pool }
import ./parties
import ./plan_view { Outcome, PlanView, Shortfall }
import ./pools
import ./run_store

pub fn add_routes(edit router: http.Router<Bearer>) {
  // The search for the fewest movements can take 200 ms, which is too near the usual limit.
  router.with(http.Options { cpu: 2s }, group => {
    group.query("GET /pools/:pool_id/plan", show_plan)
    group.query("GET /pools/:pool_id/plan.csv", download_plan)
  })
}

// The revision is part of the cache's key, so a change to the pool ends its entry on every copy of
// the server, and a change to the manager's other pools doesn't. So is the time of that change,
// since a database that's restored gives out the same revisions again. The `ttl` only frees memory.
data PlanOf is Json { pool_id: Int, pool: Pool }

PlanOf is cached.Question<auth.Owner> {
  name = "settlement_plans"
  ttl = 24h
  ends_at_changes = false
  fn answer(self, manager: auth.Owner, edit tx: Tx) -> Outcome {
    plan_view.outcome(parties.in_pool(edit tx, manager, @pool_id), @pool.revision)
  }
}

data ShortDepots is Json { error: Text, code: Text, depots: List<Shortfall> }

pub fn not_enough_stock(depots: [Shortfall]) -> http.Response {
  http.json(409, json.encode(ShortDepots {
    error: "some depots owe more pallets than they hold",
    code: "not_enough_stock",
    depots,
  }))
}

// A `query` reads one snapshot, so the parties are those of the revision.
fn show_plan(manager: SignedIn<Bearer>, edit tx: Tx, pool_id: Int) -> http.Response {
  pool = pools.find(edit tx, manager.owner(), pool_id)
  match cached.get(edit tx, manager.owner(), PlanOf { pool_id, pool }) {
    :ready(plan) => {
      open_run = run_store.open_run_id(edit tx, manager.owner(), pool_id)
      http.json(200, json.encode(PlanView { ..copy plan, open_run }))
    }
    :short(depots) => not_enough_stock(depots)
  }
}

// The revision of the plan that the manager reviewed, so that another isn't dispatched in its
// place.
data Reviewed { revision: Int? = none }
Reviewed is http.Query { null_is_none = false }

fn download_plan(
  manager: SignedIn<Bearer>,
  edit tx: Tx,
  pool_id: Int,
  reviewed: Reviewed,
) -> http.Response {
  pool = pools.find(edit tx, manager.owner(), pool_id)
  pools.check_reviewed(reviewed.revision, pool.revision)

  // An open run's sheet would list the same trucks.
  run_store.check_none_open(edit tx, manager.owner(), pool_id)
  match cached.get(edit tx, manager.owner(), PlanOf { pool_id, pool }) {
    :ready(plan) => sheets.download(
      "pool-{pool_id}-plan-{plan.revision}.csv",
      plan_view.dispatch_sheet(plan.movements),
    )
    :short(depots) => not_enough_stock(depots)
  }
}
