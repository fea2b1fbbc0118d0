// An HTTP service that reconciles the pallets that depots and carriers owe each other. Any number
// of copies can share the database.
//
// What must never happen, and what stops it:
// - A plan leaves a balance unsettled, overdraws a depot or has too many movements.
//   `settlement.plan` has a claim against each, and `plan_view.outcome` repeats them for the ids
//   and names that people see.
// - The CSV's ids send a truck that isn't the plan's. `plan_view.dispatch_sheet` claims that each
//   line has its movement's ids.
// - A stale plan is shown. Plans are cached by the pool's revision and the time of its last
//   change, and `Ledger.revise` claims that every change raises both.
// - A pool's balances don't sum to zero. `Ledger.revise` claims that every change keeps the sum,
//   and the database checks it at each commit.
// - A saved balance isn't what the saved transfers add up to. Every write goes through `amend` or
//   `Posting.post`, which claim it, and the database won't change a saved transfer.
// - A depot's stock isn't its last count moved by the transfers since. Those two claim that too,
//   which holds because `Ledger.revise` dates each change after the last.
// - A transfer with an impossible year passes for a late one, and so leaves its pallets in a stock.
//   `Ledger.record` claims to refuse a time before 2000, and `Posting.post` that the stock drops.
// - A transfer is listed before one that was saved earlier. `ledger_store.record` takes its id
//   under the pool's lock, and the tests' database checks that at each commit.
// - A run takes more from a party than it owes or holds, gives one more than it's owed, or carries
//   the wrong balances. `run_plan.opening` has a claim against each.
// - A run's sheet asks a depot for pallets that have since left its yard. `run_plan.outstanding`
//   claims that it doesn't, from the stocks of the same snapshot.
// - A pool has two open runs. `run_store.open` looks under the pool's lock, and an index refuses
//   it.
// - One truck is on a run's sheet and the plan's CSV. `plans.download_plan` refuses while a run is
//   open, and `runs.download_sheet` once it's closed.
// - A run's movement changes, or is recorded twice. `Run.revise` claims that it's only ever given a
//   transfer's id, and just once, and the database checks that too.
// - A movement is confirmed but not recorded, or the reverse. `run_store.confirm` does both in one
//   transaction, under the pool's lock.
// - A closed run reopens or changes. `Run.revise` claims that it doesn't, and the database won't
//   reopen one.
// - A retired party owes or is owed pallets, so that a plan has to name it or leave it unsettled.
//   `Ledger.revise` claims that no change leaves one so, and the database checks that too.
// - Retiring a party or bringing it back moves a balance or a stock. `amend` claims that it
//   doesn't.
// - A party is retired while an open run has a truck for it. `parties.set_retired` looks under
//   the pool's lock, `amend` claims to refuse it then, and the database checks that too.
// - A transfer or a count is recorded for a retired party. `Posting.post` and `Ledger.revise` claim
//   that none is, and they take turns with retiring under the pool's lock.
// - A token works after it's been replaced. An account has room for one, and the database won't
//   store one for the admin, whose token is a setting.
// - A write is saved after its token's replacement was answered. A claim below says that each
//   calls `writers.hold_token`, which checks the token under a lock that a replacement waits for.
// - A write is saved though its query was ignored. `WritesTakeNoQuery` refuses it, on any route.
// - The list of accounts shows a token or a pool. It reads one table, into an `AccountView`, which
//   has only an id, a name and a role.
// - A manager sees or changes another's pool. A statement can only name a table through
//   access.stet, which limits it to one manager's rows.

import cores
import error
import keys
import settings
import system
import server/config
import server/db { Db }
import server/http
import ./accounts
import ./callers { Bearer, Role }
import ./database
import ./ledger_store
import ./parties
import ./plans
import ./pools
import ./run_store
import ./runs
import ./transfers
import ./writers

// Only these functions write to the database, so each change to a ledger goes through its rules.
claim never uses Db.write except [
  accounts.add_routes,
  pools.add_pool,
  ledger_store.update,
  ledger_store.record,
  run_store.open,
  run_store.update,
]

// Each write holds its caller's token, so that it can't be replaced before the write is saved.
claim before Db.write inside db.change { writers.hold_token returned _ }

fn add_routes(edit router: http.Router<Bearer>) {
  accounts.add_routes(edit router)
  pools.add_routes(edit router)
  parties.add_routes(edit router)
  transfers.add_routes(edit router)
  plans.add_routes(edit router)
  runs.add_routes(edit router)
  router.health("/healthz", () => true)
}

// The usual order of refusals, with one more. The library would ignore a write's query, and so save
// something other than what its caller meant.
data WritesTakeNoQuery {}

WritesTakeNoQuery is http.Order<Bearer> {
  fn answer(
    self,
    edit arrived: http.Arrived<Bearer>,
    steps: http.OrderSteps<Bearer>,
  ) -> http.Response {
    arrived.require_path()
    route = arrived.require_route()
    if route.writes
        and arrived.request().target().cut('?').1 is some(query)
        and not query.is_empty() {
      arrived.require_caller()
      fail error.bad_request("a write takes no query, only a body", code: "unexpected_query")
    }

    arrived.run(steps, route)
  }
}

// HOSTS lists the names that the server answers to, and DATABASE_URL names the database.
pub fn main() {
  system.private_file_modes()  // so that this machine's other users can't read what it saves
  host = settings.host("HOST") else "127.0.0.1"
  port = settings.port("PORT") else 8080
  admin_token = Keys.get("ADMIN_TOKEN") else fail config.invalid("ADMIN_TOKEN", "it isn't set")
  if not keys.has_min_size(admin_token, 16) {
    fail config.invalid("ADMIN_TOKEN", "it's under 16 bytes, so it could be guessed")
  }

  http_config = http.Config { max_body: 65_536, staff_role: Int(Role.staff) }

  // Check the settings first, since a migration can't be undone.
  http_config.validate(host)

  // Every change to a pool takes that pool's lock, so serializable transactions would only add
  // retries.
  var opened = db.open_from_settings(db.all_read_committed())
  opened.migrate<database.Migrations>()
  opened.track_changes()

  // Up to four cores serve requests. They share what's created above, and the database's
  // connections. Each has its own copy of anything that's created inside this call.
  cores.each(config.core_count(port), _ => {
    with Db = opened {
      http.serve(
        host,
        port,
        http_config,
        request => callers.sign_in(request, admin_token),
        http.json_errors,
        add_routes,
        order: WritesTakeNoQuery {},
      )
    }
  })
}
