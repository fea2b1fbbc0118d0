// Opening, listing and closing month-end runs.
import csv
import tasks
import server/scenarios { kill, move_clock, start }
import ./helpers/server { add_manager, refusal_of, with_server }
import ./helpers/test_pool {
  ListedMovement, ListedRun, add_pool, add_short_pool, last_month, run_in,
}
import /src/main

with main

test "a run settles what it can of a pool that has no plan, and opening it changes nothing" {
  with_server(() => {
    pool = add_short_pool(add_manager("Ann"))
    before = pool.ledger()
    expect pool.revision() == 8 and pool.balances() == [50, -60, 20, -10]
    expect pool.get("plan").json_at("depots") == `[{"id":2,"name":"York","short_by":35}]`
    expect refusal_of(pool.post("runs", `{"revision":7}`)) == "409 stale_plan"

    run = pool.open_run(each(`{"revision":8}`, `{}`))
    expect run.status == "open" and run.revision == 8 and pool.run(run.id) == run
    expect pool.get("runs/1").json_at("movements.0")
      == `{"step":1,"from_id":2,"from":"York","to_id":1,"to":"Leeds","pallets":25}`
    expect run.trips() == ["York>Leeds 25", "Swift>Hull 10"]
    expect run.balances() == ["Leeds 25", "York -35", "Hull 10"]
    expect run.carried.map(party => party.id) == [1, 2, 3]
    expect pool.ledger() == before

    expect refusal_of(pool.post("runs", `{"revision":7}`)) == "409 stale_plan"
    expect refusal_of(pool.post("runs", `{}`)) == "409 run_open"
    opened_at = pool.get("runs/1").json_at("opened_at")
    expect pool.get("runs").body
      == "\{\"items\":[\{\"id\":1,\"opened_at\":{opened_at},\"revision\":8,\"status\":\"open\"}]}"
  })
}

test "there's no run if nobody who owes has a pallet to give" {
  with_server(() => {
    pool = add_pool(add_manager("ann"))
    expect refusal_of(pool.post("runs", `{}`)) == "409 nothing_to_move"
    expect refusal_of(pool.post("runs", `{"revision":1}`)) == "409 stale_plan"

    _ = pool.transfer(pool.add_carrier("Swift"), pool.add_depot("Leeds", 0), 5, last_month)
    expect refusal_of(pool.post("runs", `{}`)) == "409 nothing_to_move"
    expect pool.get("runs").body == `{"items":[]}`
  })
}

test "transfers, counts and new parties never alter an open run" {
  with_server(() => {
    pool = add_pool(add_manager("ann"))
    (leeds, swift) = (pool.add_depot("Leeds", 40), pool.add_carrier("Swift"))
    _ = pool.transfer(leeds, swift, 30)
    run = pool.open_run()

    expect pool.transfer(swift, leeds, 30).status() == 201
    expect pool.count_yard(leeds, 7).status() == 200 and pool.add_carrier("Rapid") == 3
    expect pool.run(run.id) == run and pool.movements() == []
    expect refusal_of(pool.post("runs", `{}`)) == "409 run_open"
  })
}

test "a run isn't dated before a count that it includes, even if the clock is put back" {
  with_server(() => {
    pool = add_short_pool(add_manager("ann"))
    move_clock(-1h)
    expect pool.parties()[1].counted_at == pool.open_run().opened_at
  })
}

test "a run can be closed twice, keeps its movements, and makes way for the next" {
  with_server(() => {
    pool = add_short_pool(add_manager("ann"))
    (before, run) = (pool.ledger(), pool.open_run())
    for _ in 0..2 {
      reply = pool.close(run.id)
      expect reply.status() == 200 and run_in(reply) == ListedRun { ..copy run, status: "closed" }
    }

    expect pool.ledger() == before
    next = pool.open_run()
    expect next.id != run.id and next.movements == run.movements
    expect pool.close(run.id).status() == 200 and pool.run(next.id) == next
  })
}

test "a pool's runs are listed oldest first, a page at a time" {
  with_server(() => {
    ann = add_manager("ann")
    (pool, other) = (add_short_pool(ann), add_short_pool(ann))
    for _ in 0..2 { _ = pool.close(pool.open_run().id) }
    expect other.open_run().id == 3 and pool.open_run().id == 4

    first = pool.get("runs?limit=2")
    expect first.int_at("items.size") == 2
      and [0, 1].map(i => first.int_at("items.{i}.id")) == [1, 2]
    rest = pool.get("runs?after={first.text_at("next")}")
    expect rest.int_at("items.size") == 1 and rest.int_at("items.0.id") == 4
    expect first.text_at("items.1.status") == "closed" and rest.text_at("items.0.status") == "open"
  })
}

test "a repeated opening or closing gets its first reply, and leaves a later run alone" {
  with_server(() => {
    pool = add_short_pool(add_manager("ann"))
    run = pool.with_key("open").open_run()
    closed = pool.with_key("close").close(run.id)
    expect pool.with_key("open").open_run() == run and pool.get("runs").int_at("items.size") == 1

    next = pool.open_run()
    expect pool.with_key("close").close(run.id).body == closed.body
    expect refusal_of(pool.with_key("close").close(next.id)) == "409 key_reused"
    expect pool.run(next.id) == next
  })
}

test "a short pool is settled over three month-end runs" {
  with_server(() => {
    pool = add_short_pool(add_manager("Ann"))
    first = pool.open_run(`{"revision":8}`)

    // York hands over pallets that the run was counting on.
    expect pool.transfer(2, 4, 10).status() == 201 and pool.stock(1) == 15
    expect refusal_of(pool.sheet(first.id)) == "409 not_enough_stock"
    expect pool.sheet(first.id).json_at("depots") == `[{"id":2,"name":"York","short_by":10}]`
    expect refusal_of(pool.confirm(first.id, 1)) == "409 not_enough_stock"
    expect refusal_of(pool.confirm(first.id, 1, `{"pallets":26}`)) == "409 more_than_planned"
    expect pool.confirm(first.id, 1, `{"pallets":0}`).status() == 400
    expect pool.run(first.id) == first and pool.revision() == 9

    // So its truck is short.
    short = pool.confirm(first.id, 1, `{"pallets":15}`)
    expect short.status() == 201
    expect pool.run(first.id).movements[0] == ListedMovement {
      ..copy first.movements[0],
      delivered: 15,
      transfer_id: short.int_at("id"),
    }

    expect pool.balances() == [35, -35, 20, -20] and pool.stock(1) == 0 and pool.stock(0) == 65
    expect csv.rows(pool.sheet(first.id).body, ',')[1..] == [["2", "Swift", "Hull", "10", "4", "3"]]
    expect refusal_of(pool.confirm(first.id, 1)) == "409 already_confirmed"

    // Swift's truck is confirmed ten times at once.
    expect refusal_of(pool.confirm(first.id, 2, `{"exchanged_at":"1999-12-31T23:59:59Z"}`))
      == "400 too_old"
    replies = tasks.map_index(10, _ => pool.confirm(first.id, 2))
    expect replies.filter(reply => reply.status() != 201).map(reply => refusal_of(reply))
      == List.filled(9, "409 already_confirmed")
    expect pool.transfers().size == 6 and pool.revision() == 11
    expect pool.balances() == [35, -35, 10, -10]
    expect pool.run(first.id).status == "closed" and pool.run(first.id).carried == first.carried
    expect refusal_of(pool.sheet(first.id)) == "409 run_closed"

    // The second run is given up.
    second = pool.open_run()
    expect second.trips() == ["Swift>Leeds 8", "Swift>Hull 2"]
    expect second.balances() == ["Leeds 27", "York -35", "Hull 8"]
    for step in [1, 2] {
      expect pool.close(second.id).status() == 200
      expect refusal_of(pool.confirm(second.id, step)) == "409 run_closed"
    }

    expect pool.run(second.id).movements == second.movements
    expect pool.revision() == 11 and pool.balances() == [35, -35, 10, -10]

    // York finds its pallets, and the third run is the plan.
    _ = pool.count_yard(2, 35)
    expect pool.movements() == ["York>Leeds 35", "Swift>Hull 10"]
    expect not pool.get("plan").contains("open_run")
    third = pool.open_run()
    expect third.trips() == pool.movements() and third.carried == []
    expect pool.get("plan").int_at("open_run") == third.id
      and pool.get("plan").int_at("revision") == 12

    kill()
    start([])
    for step in [2, 1] { expect pool.confirm(third.id, step).status() == 201 }
    expect pool.balances() == [0, 0, 0, 0]
    expect pool.get("plan").body == `{"revision":14,"is_shortest":true,"movements":[]}`
    expect refusal_of(pool.post("runs", `{}`)) == "409 nothing_to_move"

    listed = pool.get("runs")
    expect List.filled_by(listed.int_at("items.size"), i => {
      "{listed.text_at("items.{i}.status")} {listed.int_at("items.{i}.revision")}"
    }) == ["closed 8", "closed 11", "closed 12"]
  })
}

test "a run of twenty billion pallets is one short, and the last carrier goes without it" {
  with_server(() => {
    pool = add_pool(add_manager("Ann"))
    carriers = List.filled_by(20, i => pool.add_carrier("C{i}"))
    depots = List.filled_by(20, i => pool.add_depot("D{i}", 0))
    for i in 0..20 { _ = pool.transfer(carriers[i], depots[i], 1_000_000_000) }
    _ = pool.count_yard(depots[0], 999_999_999)

    run = pool.open_run()
    expect run.movements.size == 20
    expect run.trips().filter(trip => not trip.ends_with(" 1000000000")) == ["D0>C19 999999999"]
    expect run.balances() == ["C19 1", "D0 -1"]
  })
}

test "a run is only found in its own pool, and by that pool's manager" {
  with_server(() => {
    ann = add_manager("Ann")
    (first, pool) = (add_short_pool(ann), add_short_pool(ann))
    _ = first.open_run()
    (run, before) = (pool.open_run(), pool.ledger())

    intruder = pool.called_by(add_manager("Bo"))
    expect intruder.post("runs", `{"revision":0}`).status() == 404
    expect intruder.post("runs", `{}`).status() == 404 and intruder.get("runs").status() == 404
    for tried in [intruder, first] {
      replies = [
        tried.get("runs/{run.id}"),
        tried.sheet(run.id),
        tried.confirm(run.id, 1),
        tried.close(run.id),
      ]
      expect replies.all(reply => reply.status() == 404)
    }

    expect pool.confirm(run.id, 21).status() == 404 and pool.close(99).status() == 404
    expect pool.run(run.id) == run and pool.ledger() == before
  })
}

// ## Races and failures

test "of runs that are opened together one is kept, and it has just the transfers of its revision" {
  set_time_limit(5m)
  with_server(() => {
    pool = add_pool(add_manager("ann"))
    (swift, rapid) = (pool.add_carrier("Swift"), pool.add_carrier("Rapid"))
    _ = pool.transfer(swift, rapid, 1)
    statuses = simulate(only: [], () => tasks.map_index(5, i => {
      if i % 2 == 1 {
        pool.post("runs", `{}`).status()
      } else {
        pool.transfer(swift, rapid, 1).status()
      }
    }))

    expect statuses.sorted() == [201, 201, 201, 201, 409]
    expect pool.get("runs").int_at("items.size") == 1
    run = pool.run(pool.get("runs").int_at("items.0.id"))
    expect run.trips() == ["Rapid>Swift {run.revision - 2}"]
  })
}

test "whatever fails, a run that's retried under its key is opened once, and whole" {
  set_time_limit(5m)
  with_server(() => {
    pool = add_short_pool(add_manager("ann"))
    _ = simulate(() => pool.with_key("k").post("runs", `{}`))
    run = pool.with_key("k").open_run()
    expect run.trips() == ["York>Leeds 25", "Swift>Hull 10"] and run.carried.size == 3
    expect pool.get("runs").int_at("items.size") == 1 and pool.revision() == 8
  })
}
