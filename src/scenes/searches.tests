// The library's searches of every route, for a leak between managers or a request that breaks a
// rule.
import server/access_test { Customer }
import server/request_search
import server/scenarios { anonymous }
import server/two_worlds
import ./helpers/server { add_manager, admin, with_server }
import ./helpers/test_pool { add_pool, last_month }
import /src/main

with main

fn set_up_manager(name: Str) -> Customer {
  pool = add_pool(add_manager(name), name)
  (depot, carrier) = (pool.add_depot("{name} depot", 3), pool.add_carrier("{name} carrier"))
  for pallets in [1, 2] { _ = pool.transfer(carrier, depot, pallets) }
  _ = pool.count_yard(depot, 4)
  _ = pool.get("transfers?after={pool.get("transfers?limit=1").text_at("next")}")
  _ = pool.get("plan.csv?revision={pool.get("plan").int_at("revision")}")
  _ = pool.count_yard(depot, 2)
  closed_id = pool.post("runs", `{}`).int_at("id")
  _ = pool.close(closed_id)
  _ = pool.confirm(pool.post("runs", `{}`).int_at("id"), 1, `{"pallets":1}`)
  _ = pool.get("runs/{pool.post("runs", `{}`).int_at("id")}")
  _ = pool.get("runs?after={pool.get("runs?limit=1").text_at("next")}")
  _ = pool.count_yard(depot, 4)
  _ = pool.set_retired(pool.add_carrier("{name} leaver"), true)
  _ = pool.get("parties?all=true")
  _ = add_pool(pool.manager, "{name} too")
  _ = pool.manager.get("/pools?after={pool.manager.get("/pools?limit=1").text_at("next")}")
  _ = admin().get("/accounts?after={admin().get("/accounts?limit=1").text_at("next")}")
  Customer { people: [pool.manager], staff: [admin()], staff_only: ["/accounts/*"] }
}

// This finds each route by itself, including any that's added later.
test "each route keeps managers apart" {
  set_time_limit(5m)
  access_test.run(with_server, set_up_manager)
}

// Ids come from counters that all managers share, so each world adds the same number of rows.
test "nothing that another manager is sent depends on what's in my pool" {
  set_time_limit(5m)
  two_worlds.run(with_server, worlds => {
    (pool, other) = (add_pool(add_manager("ann")), add_pool(add_manager("bo")))
    (leeds, swift) = (pool.add_depot("Leeds", 40), pool.add_carrier("Swift"))
    outsiders = [other.manager, admin(), anonymous()]

    _ = worlds.secretly_either(
      owner: pool.manager,
      outsiders,
      () => pool.post("parties", `{"name":"York","kind":"depot","stock":7}`),
      () => pool.post("parties", `{"name":"Rapid","kind":"carrier"}`),
    )
    _ = worlds.secretly_either(
      owner: pool.manager,
      outsiders,
      () => pool.transfer(swift, leeds, 30),
      () => pool.transfer(leeds, swift, 5, last_month),
    )
    _ = worlds.secretly(owner: pool.manager, outsiders, () => pool.count_yard(leeds, 3))
    _ = pool.get("plan")  // so that it's in the cache

    // Bo tries Ann's names and ids, in his own pool and in hers.
    (york, rapid) = (other.add_depot("York", 9), other.add_carrier("Rapid"))
    intruder = pool.called_by(other.manager)
    for tried in [other, intruder] {
      _ = tried.transfer(york, rapid, 2)
      _ = tried.transfer(leeds, swift, 10)
      _ = tried.count_yard(leeds, 1)
      _ = tried.set_retired(swift, true)
      _ = tried.post("parties", `{"name":"York","kind":"carrier"}`)
      for revision in [4, 5] { _ = tried.get("plan.csv?revision={revision}") }
    }
  })
}

test "nothing that another manager is sent depends on what's in my run" {
  set_time_limit(5m)

  // These pools have no yards to count, so that route is left to the test above.
  two_worlds.run(with_server, except: ["PUT /pools/:pool_id/parties/:id/stock"], worlds => {
    pools = [add_pool(add_manager("ann")), add_pool(add_manager("bo"))]
    for pool in pools {
      _ = pool.transfer(pool.add_carrier("Swift"), pool.add_carrier("Rapid"), 2)
      _ = pool.post("runs", `{}`)
    }

    _ = worlds.secretly_either(
      owner: pools[0].manager,
      [pools[1].manager],
      () => pools[0].confirm(1, 1, `{"pallets":1}`),
      () => pools[0].confirm(1, 1),
    )

    // Bo tries Ann's run and his own, in her pool and in his.
    for tried in pools.map(pool => pool.called_by(pools[1].manager)) {
      for run_id in [1, 2] {
        _ = [tried.sheet(run_id), tried.confirm(run_id, 1), tried.close(run_id)]
      }
    }
  })
}

test "no sequence of requests breaks a rule or gets a 500" (seed: request_search.Seed) {
  set_time_limit(5m)
  request_search.run(with_server, seed, set_up_manager)
}
