// An HTTP service that reconciles the pallets that depots and carriers owe each other.
//
// What enforces each rule that must always hold, by its number in NOTES.md:
//
//      1. A plan settles everyone          settlement.plan, plan_view.outcome
//      2. No yard is overdrawn             those two, and run_plan.outstanding
//      3. A plan and its CSV are current   Ledger.revise, plans.PlanOf, plan_view.dispatch_sheet
//      4. Balances and stocks add up       Ledger.revise, ledger_store.amend, Posting.post
//      5. Transfers are listed in order    ledger_store.record
//      6. Refusals and runs move nothing   a rollback, run_store.open, runs.close_run
//      7. A movement is recorded once      Run.revise, run_store.confirm
//      8. A run leaves what it carries     run_plan.opening
//      9. One open run, and one CSV        run_store.check_none_open, Run.revise, Status.check_open
//     10. A retired party is left alone    Ledger.revise, ledger_store.amend, Posting.post
//     11. Managers are kept apart          access.stet, accounts.AccountView
//     12. A replaced token stops working   callers.sign_in, writers.hold_token, the claim below
//
// A pool's rules survive simultaneous requests because each change needs a `locks.LockedPool`. The
// tables in database.stet also enforce parts of 4, 7, 9, 10 and 12.

import cores
import error
import keys
import settings
import system
import server/config
import server/db { Db }
import server/http
import ./accounts
import ./callers { Bearer, Role }
import ./database
import ./ledger_store
import ./parties
import ./plans
import ./pools
import ./run_store
import ./runs
import ./transfers
import ./writers

// Only these functions write to the database, so each change to a ledger goes through its rules.
claim never uses Db.write except [
  accounts.add_routes,
  pools.add_pool,
  ledger_store.update,
  ledger_store.record,
  run_store.open,
  run_store.update,
]

// Each write holds its caller's token, so that it can't be replaced before the write is saved.
claim before Db.write inside db.change { writers.hold_token returned _ }

fn add_routes(edit router: http.Router<Bearer>) {
  accounts.add_routes(edit router)
  pools.add_routes(edit router)
  parties.add_routes(edit router)
  transfers.add_routes(edit router)
  plans.add_routes(edit router)
  runs.add_routes(edit router)
  router.health("/healthz", () => true)
}

// The usual order of refusals, with one more. The library would ignore a write's query, and so save
// something other than what its caller meant.
data WritesTakeNoQuery {}

WritesTakeNoQuery is http.Order<Bearer> {
  fn answer(
    self,
    edit arrived: http.Arrived<Bearer>,
    steps: http.OrderSteps<Bearer>,
  ) -> http.Response {
    arrived.require_path()
    route = arrived.require_route()
    if route.writes
        and arrived.request().target().cut('?').1 is some(query)
        and not query.is_empty() {
      arrived.require_caller()
      fail error.bad_request("a write takes no query, only a body", code: "unexpected_query")
    }

    arrived.run(steps, route)
  }
}

// HOSTS lists the names that the server answers to, and DATABASE_URL names the database.
pub fn main() {
  system.private_file_modes()  // so that this machine's other users can't read what it saves
  host = settings.host("HOST") else "127.0.0.1"
  port = settings.port("PORT") else 8080
  admin_token = Keys.get("ADMIN_TOKEN") else fail config.invalid("ADMIN_TOKEN", "it isn't set")
  if not keys.has_min_size(admin_token, 16) {
    fail config.invalid("ADMIN_TOKEN", "it's under 16 bytes, so it could be guessed")
  }

  http_config = http.Config { max_body: 65_536, staff_role: Int(Role.staff) }

  // Check the settings first, since a migration can't be undone.
  http_config.validate(host)

  // Every change to a pool takes that pool's lock, so serializable transactions would only add
  // retries.
  var opened = db.open_from_settings(db.all_read_committed())
  opened.migrate<database.Migrations>()
  opened.track_changes()

  // Up to four cores serve requests. They share what's created above, and the database's
  // connections. Each has its own copy of anything that's created inside this call.
  cores.each(config.core_count(port), _ => {
    with Db = opened {
      http.serve(
        host,
        port,
        http_config,
        request => callers.sign_in(request, admin_token),
        http.json_errors,
        add_routes,
        order: WritesTakeNoQuery {},
      )
    }
  })
}
