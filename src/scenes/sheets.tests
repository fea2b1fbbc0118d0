// A run's sheet for dispatchers.
import csv
import tasks
import ./helpers/server { add_manager, refusal_of, with_server }
import ./helpers/test_pool { add_fresh_pool, add_pool, add_short_pool }
import /src/main

with main

test "a run's sheet is the plan's CSV without the confirmed movements, until the run closes" {
  with_server(() => {
    pool = add_pool(add_manager("ann"))
    leeds = pool.add_depot("Leeds, Süd", 40)
    for name in ["Swift", "=1+1", "MAR12"] { _ = pool.transfer(leeds, pool.add_carrier(name), 4) }
    (plan, run_id) = (pool.get("plan.csv"), pool.open_run().id)

    sheet = pool.sheet(run_id)
    expect sheet.body == plan.body and sheet.header("content-type") == plan.header("content-type")
    expect sheet.header("content-disposition").contains("pool-1-run-1.csv")

    _ = pool.confirm(run_id, 2, `{"pallets":1}`)
    expect csv.rows(pool.sheet(run_id).body, ',')[1..]
      == [["1", "Swift", "Leeds, Süd", "4", "2", "1"], ["3", "'MAR12", "Leeds, Süd", "4", "4", "1"]]

    _ = pool.close(run_id)
    expect refusal_of(pool.sheet(run_id)) == "409 run_closed"
  })
}

test "there's no sheet while a depot holds less than all its unconfirmed movements take" {
  with_server(() => {
    pool = add_pool(add_manager("ann"))
    (leeds, york) = (pool.add_depot("Leeds", 0), pool.add_depot("York", 0))
    for i, depot in [leeds, leeds, york] {
      _ = pool.transfer(pool.add_carrier("C{i}"), depot, 10 + i)
    }

    run = pool.open_run()
    expect run.trips() == ["York>C2 12", "Leeds>C0 10", "Leeds>C1 11"]

    // Leeds could make either of its movements, but not both.
    _ = pool.count_yard(leeds, 20)
    _ = pool.count_yard(york, 0)
    expect refusal_of(pool.sheet(run.id)) == "409 not_enough_stock"
    expect pool.sheet(run.id).body == pool.get("plan").body
    expect pool.sheet(run.id).json_at("depots")
      == `[{"id":1,"name":"Leeds","short_by":1},{"id":2,"name":"York","short_by":12}]`

    // What a short delivery left behind is no longer asked for.
    _ = pool.confirm(run.id, 2, `{"pallets":9}`)
    expect pool.sheet(run.id).json_at("depots") == `[{"id":2,"name":"York","short_by":12}]`
    _ = pool.count_yard(york, 12)
    expect csv.rows(pool.sheet(run.id).body, ',')[1..].map(row => row[0]) == ["1", "3"]

    _ = pool.count_yard(york, 0)
    _ = pool.close(run.id)
    expect refusal_of(pool.sheet(run.id)) == "409 run_closed"
  })
}

test "a sheet that's fetched during a confirmation sees all of it or none" {
  set_time_limit(5m)
  with_server(() => {
    pool = add_short_pool(add_manager("ann"))
    run_id = pool.open_run().id
    statuses = simulate(only: [], () => tasks.map_index(2, i => {
      if i == 0 {
        [pool.confirm(run_id, 1).status()]
      } else {
        List.filled_by(4, _ => pool.sheet(run_id).status())
      }
    }))

    expect statuses == [[201], [200, 200, 200, 200]]
  })
}

test "a truck that's on a run's sheet isn't on the plan's CSV too" {
  with_server(() => {
    pool = add_fresh_pool(add_manager("Ann"))
    for pallets in [10, 60] { _ = pool.transfer(1, 3, pallets) }
    run = pool.open_run()
    for query in ["", "?revision=5"] {
      reply = pool.get("plan.csv{query}")
      expect refusal_of(reply) == "409 run_open"
    }

    expect refusal_of(pool.get("plan.csv?revision=4")) == "409 stale_plan"
    expect pool.movements() == ["Dart>Leeds 70"] and pool.get("plan").int_at("open_run") == run.id
    expect csv.rows(pool.sheet(run.id).body, ',')[1..] == [["1", "Dart", "Leeds", "70", "3", "1"]]
  })
}
