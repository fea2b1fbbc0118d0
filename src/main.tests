// These tests run the real server beside an empty database, on a simulated network and clock.
import csv
import json
import tasks
import server/scenarios { Reply, kill, move_clock, start, wait }
import ./scenes/helpers/server { add_manager, refusal_of, with_server }
import ./scenes/helpers/test_pool {
  ListedMovement, ListedParty, ListedRun, TestPool, add_fresh_pool, add_pool, add_pool_with_dart,
  add_short_pool, last_month, run_in,
}

with main

test "a run settles what it can of a pool that has no plan, and opening it changes nothing" {
  with_server(() => {
    pool = add_short_pool(add_manager("Ann"))
    before = pool.ledger()
    expect pool.revision() == 8 and pool.balances() == [50, -60, 20, -10]
    expect pool.get("plan").json_at("depots") == `[{"id":2,"name":"York","short_by":35}]`
    expect refusal_of(pool.post("runs", `{"revision":7}`)) == "409 stale_plan"

    run = pool.open_run(each(`{"revision":8}`, `{}`))
    expect run.status == "open" and run.revision == 8 and pool.run(run.id) == run
    expect pool.get("runs/1").json_at("movements.0")
      == `{"step":1,"from_id":2,"from":"York","to_id":1,"to":"Leeds","pallets":25}`
    expect run.trips() == ["York>Leeds 25", "Swift>Hull 10"]
    expect run.balances() == ["Leeds 25", "York -35", "Hull 10"]
    expect run.carried.map(party => party.id) == [1, 2, 3]
    expect pool.ledger() == before

    expect refusal_of(pool.post("runs", `{"revision":7}`)) == "409 stale_plan"
    expect refusal_of(pool.post("runs", `{}`)) == "409 run_open"
    opened_at = pool.get("runs/1").json_at("opened_at")
    expect pool.get("runs").body
      == "\{\"items\":[\{\"id\":1,\"opened_at\":{opened_at},\"revision\":8,\"status\":\"open\"}]}"
  })
}

test "there's no run if nobody who owes has a pallet to give" {
  with_server(() => {
    pool = add_pool(add_manager("ann"))
    expect refusal_of(pool.post("runs", `{}`)) == "409 nothing_to_move"
    expect refusal_of(pool.post("runs", `{"revision":1}`)) == "409 stale_plan"

    _ = pool.transfer(pool.add_carrier("Swift"), pool.add_depot("Leeds", 0), 5, last_month)
    expect refusal_of(pool.post("runs", `{}`)) == "409 nothing_to_move"
    expect pool.get("runs").body == `{"items":[]}`
  })
}

test "transfers, counts and new parties never alter an open run" {
  with_server(() => {
    pool = add_pool(add_manager("ann"))
    (leeds, swift) = (pool.add_depot("Leeds", 40), pool.add_carrier("Swift"))
    _ = pool.transfer(leeds, swift, 30)
    run = pool.open_run()

    expect pool.transfer(swift, leeds, 30).status() == 201
    expect pool.count_yard(leeds, 7).status() == 200 and pool.add_carrier("Rapid") == 3
    expect pool.run(run.id) == run and pool.movements() == []
    expect refusal_of(pool.post("runs", `{}`)) == "409 run_open"
  })
}

test "a run isn't dated before a count that it includes, even if the clock is put back" {
  with_server(() => {
    pool = add_short_pool(add_manager("ann"))
    move_clock(-1h)
    expect pool.parties()[1].counted_at == pool.open_run().opened_at
  })
}

test "of runs that are opened together one is kept, and it has just the transfers of its revision" {
  set_time_limit(5m)
  with_server(() => {
    pool = add_pool(add_manager("ann"))
    (swift, rapid) = (pool.add_carrier("Swift"), pool.add_carrier("Rapid"))
    _ = pool.transfer(swift, rapid, 1)
    statuses = simulate(only: [], () => tasks.map_index(5, i => {
      if i % 2 == 1 {
        pool.post("runs", `{}`).status()
      } else {
        pool.transfer(swift, rapid, 1).status()
      }
    }))

    expect statuses.sorted() == [201, 201, 201, 201, 409]
    expect pool.get("runs").int_at("items.size") == 1
    run = pool.run(pool.get("runs").int_at("items.0.id"))
    expect run.trips() == ["Rapid>Swift {run.revision - 2}"]
  })
}

test "whatever fails, a run that's retried under its key is opened once, and whole" {
  set_time_limit(5m)
  with_server(() => {
    pool = add_short_pool(add_manager("ann"))
    _ = simulate(() => pool.with_key("k").post("runs", `{}`))
    run = pool.with_key("k").open_run()
    expect run.trips() == ["York>Leeds 25", "Swift>Hull 10"] and run.carried.size == 3
    expect pool.get("runs").int_at("items.size") == 1 and pool.revision() == 8
  })
}

test "a run can be closed twice, keeps its movements, and makes way for the next" {
  with_server(() => {
    pool = add_short_pool(add_manager("ann"))
    (before, run) = (pool.ledger(), pool.open_run())
    for _ in 0..2 {
      reply = pool.close(run.id)
      expect reply.status() == 200 and run_in(reply) == ListedRun { ..copy run, status: "closed" }
    }

    expect pool.ledger() == before
    next = pool.open_run()
    expect next.id != run.id and next.movements == run.movements
    expect pool.close(run.id).status() == 200 and pool.run(next.id) == next
  })
}

test "a pool's runs are listed oldest first, a page at a time" {
  with_server(() => {
    ann = add_manager("ann")
    (pool, other) = (add_short_pool(ann), add_short_pool(ann))
    for _ in 0..2 { _ = pool.close(pool.open_run().id) }
    expect other.open_run().id == 3 and pool.open_run().id == 4

    first = pool.get("runs?limit=2")
    expect first.int_at("items.size") == 2
      and [0, 1].map(i => first.int_at("items.{i}.id")) == [1, 2]
    rest = pool.get("runs?after={first.text_at("next")}")
    expect rest.int_at("items.size") == 1 and rest.int_at("items.0.id") == 4
    expect first.text_at("items.1.status") == "closed" and rest.text_at("items.0.status") == "open"
  })
}

test "a repeated opening or closing gets its first reply, and leaves a later run alone" {
  with_server(() => {
    pool = add_short_pool(add_manager("ann"))
    run = pool.with_key("open").open_run()
    closed = pool.with_key("close").close(run.id)
    expect pool.with_key("open").open_run() == run and pool.get("runs").int_at("items.size") == 1

    next = pool.open_run()
    expect pool.with_key("close").close(run.id).body == closed.body
    expect refusal_of(pool.with_key("close").close(next.id)) == "409 key_reused"
    expect pool.run(next.id) == next
  })
}

test "a confirmation is refused for its run's reasons before its transfer's, and changes nothing" {
  with_server(() => {
    pool = add_short_pool(add_manager("ann"))
    run = pool.open_run()
    _ = pool.transfer(2, 4, 10)
    before = pool.ledger()

    refused: List<(Text, Text)> = [
      (`{}`, "409 not_enough_stock"),
      (`{"pallets":26}`, "409 more_than_planned"),
      (`{"pallets":1000000001}`, "409 more_than_planned"),
      (`{"pallets":26,"exchanged_at":"1999-12-31T23:59:59Z"}`, "409 more_than_planned"),
      (`{"exchanged_at":"1999-12-31T23:59:59Z"}`, "400 too_old"),
      (`{"exchanged_at":"2072-02-10T08:00:00Z"}`, "400 in_future"),
    ]

    for (body, refusal) in refused { expect refusal_of(pool.confirm(run.id, 1, body)) == refusal }
    for body in [`{"pallets":0}`, `{"pallets":-1}`, `{"pallets":1,"to_id":3}`] {
      expect pool.confirm(run.id, 1, body).status() == 400
    }

    for step in [-1, 0, 3] { expect pool.confirm(run.id, step).status() == 404 }
    expect pool.ledger() == before and pool.run(run.id) == run

    expect pool.confirm(run.id, 2).status() == 201 and pool.close(run.id).status() == 200
    closed = (pool.ledger(), pool.run(run.id))
    expect refusal_of(pool.confirm(run.id, 2, `{"pallets":26}`)) == "409 already_confirmed"
    expect refusal_of(pool.confirm(run.id, 1, `{"pallets":26}`)) == "409 run_closed"
    expect pool.confirm(run.id, 3).status() == 404
    expect (pool.ledger(), pool.run(run.id)) == closed
  })
}

test "a run that's confirmed in any order closes by itself, and leaves what it carries" {
  with_server(() => {
    pool = add_short_pool(add_manager("ann"))
    var run = pool.with_key("open").open_run()
    opened = copy run
    for step in each([1, 2], [2, 1]) {
      expect pool.run(run.id) == run
      reply = pool.confirm(run.id, step)
      expect reply.status() == 201
      expect reply.body == pool.get("transfers").json_at("items.{pool.transfers().size - 1}")
      run.movements[step - 1].delivered = run.movements[step - 1].pallets
      run.movements[step - 1].transfer_id = reply.int_at("id")
    }

    expect pool.run(run.id) == ListedRun { ..run, status: "closed" }
    expect pool.balances() == [25, -35, 10, 0] and pool.revision() == 10
    expect pool.with_key("open").open_run() == opened
  })
}

test "a truck that left before a yard's count is confirmed with its time, and moves no stock there" {
  with_server(() => {
    pool = add_short_pool(add_manager("ann"))
    run = pool.open_run()
    wait(2h)
    _ = pool.count_yard(2, 0)
    expect refusal_of(pool.confirm(run.id, 1)) == "409 not_enough_stock"
    expect pool.confirm(run.id, 1, `{"exchanged_at":"2027-03-01T10:00:00Z"}`).status() == 201
    expect pool.balances() == [25, -35, 20, -10] and pool.stock(0) == 75 and pool.stock(1) == 0
  })
}

// Each transfer since the pool was set up has to be that of one confirmed movement, and the
// reverse.
fn expect_recorded_as_confirmed(pool: TestPool, run: ListedRun) {
  listed = pool.get("transfers")
  recorded = List.filled_by(listed.int_at("items.size") - 3, i => {
    ["id", "from_id", "to_id", "pallets"].map(key => listed.int_at("items.{i + 3}.{key}"))
  })

  confirmed = run.movements.filter_map(movement => {
    row: List<Int> = [
      try movement.transfer_id,
      movement.from_id,
      movement.to_id,
      try movement.delivered,
    ]
    row
  })

  expect recorded == confirmed.sorted()
}

test "when confirmations race each other, a movement is recorded once and the last closes the run" {
  set_time_limit(5m)
  with_server(() => {
    pool = add_short_pool(add_manager("ann"))
    run_id = pool.open_run().id
    statuses = simulate(only: [], () => tasks.map_index(4, i => {
      pool.confirm(run_id, 1 + i % 2, `{"pallets":5}`).status()
    }))

    expect statuses.sorted() == [201, 201, 409, 409]
    expect pool.run(run_id).status == "closed" and pool.balances() == [45, -55, 15, -5]
    expect_recorded_as_confirmed(pool, pool.run(run_id))
  })
}

test "a confirmation that races a closing is either in the closed run or refused" {
  set_time_limit(5m)
  with_server(() => {
    pool = add_short_pool(add_manager("ann"))
    run_id = pool.open_run().id
    replies = simulate(only: [], () => tasks.map_index(3, i => {
      if i == 0 { pool.close(run_id) } else { pool.confirm(run_id, i) }
    }))

    run = pool.run(run_id)
    expect run_in(replies[0]) == run and run.status == "closed"
    for step in [1, 2] {
      expect replies[step].status()
        == if run.movements[step - 1].transfer_id is none { 409 } else { 201 }
    }

    expect_recorded_as_confirmed(pool, run)
  })
}

test "whatever fails, a movement is recorded just if it shows as confirmed, and a retry is safe" {
  set_time_limit(5m)
  with_server(() => {
    pool = add_short_pool(add_manager("ann"))
    run_id = pool.open_run().id
    _ = pool.confirm(run_id, 2)
    sender = each(pool, pool.with_key("k"))
    _ = simulate(() => sender.confirm(run_id, 1, `{"pallets":5}`))

    run = pool.run(run_id)
    was_saved = run.movements[0].transfer_id is not none
    expect run.status == if was_saved { "closed" } else { "open" }
    expect_recorded_as_confirmed(pool, run)

    status = sender.confirm(run_id, 1, `{"pallets":5}`).status()
    expect status
      == if was_saved and sender.manager.headers == pool.manager.headers { 409 } else { 201 }
    expect pool.balances() == [45, -55, 10, 0]
    expect_recorded_as_confirmed(pool, pool.run(run_id))
  })
}

test "a short pool is settled over three month-end runs" {
  with_server(() => {
    pool = add_short_pool(add_manager("Ann"))
    first = pool.open_run(`{"revision":8}`)

    // York hands over pallets that the run was counting on.
    expect pool.transfer(2, 4, 10).status() == 201 and pool.stock(1) == 15
    expect refusal_of(pool.sheet(first.id)) == "409 not_enough_stock"
    expect pool.sheet(first.id).json_at("depots") == `[{"id":2,"name":"York","short_by":10}]`
    expect refusal_of(pool.confirm(first.id, 1)) == "409 not_enough_stock"
    expect refusal_of(pool.confirm(first.id, 1, `{"pallets":26}`)) == "409 more_than_planned"
    expect pool.confirm(first.id, 1, `{"pallets":0}`).status() == 400
    expect pool.run(first.id) == first and pool.revision() == 9

    // So its truck is short.
    short = pool.confirm(first.id, 1, `{"pallets":15}`)
    expect short.status() == 201
    expect pool.run(first.id).movements[0] == ListedMovement {
      ..copy first.movements[0],
      delivered: 15,
      transfer_id: short.int_at("id"),
    }

    expect pool.balances() == [35, -35, 20, -20] and pool.stock(1) == 0 and pool.stock(0) == 65
    expect csv.rows(pool.sheet(first.id).body, ',')[1..] == [["2", "Swift", "Hull", "10", "4", "3"]]
    expect refusal_of(pool.confirm(first.id, 1)) == "409 already_confirmed"

    // Swift's truck is confirmed ten times at once.
    expect refusal_of(pool.confirm(first.id, 2, `{"exchanged_at":"1999-12-31T23:59:59Z"}`))
      == "400 too_old"
    replies = tasks.map_index(10, _ => pool.confirm(first.id, 2))
    expect replies.filter(reply => reply.status() != 201).map(reply => refusal_of(reply))
      == List.filled(9, "409 already_confirmed")
    expect pool.transfers().size == 6 and pool.revision() == 11
    expect pool.balances() == [35, -35, 10, -10]
    expect pool.run(first.id).status == "closed" and pool.run(first.id).carried == first.carried
    expect refusal_of(pool.sheet(first.id)) == "409 run_closed"

    // The second run is given up.
    second = pool.open_run()
    expect second.trips() == ["Swift>Leeds 8", "Swift>Hull 2"]
    expect second.balances() == ["Leeds 27", "York -35", "Hull 8"]
    for step in [1, 2] {
      expect pool.close(second.id).status() == 200
      expect refusal_of(pool.confirm(second.id, step)) == "409 run_closed"
    }

    expect pool.run(second.id).movements == second.movements
    expect pool.revision() == 11 and pool.balances() == [35, -35, 10, -10]

    // York finds its pallets, and the third run is the plan.
    _ = pool.count_yard(2, 35)
    expect pool.movements() == ["York>Leeds 35", "Swift>Hull 10"]
    expect not pool.get("plan").contains("open_run")
    third = pool.open_run()
    expect third.trips() == pool.movements() and third.carried == []
    expect pool.get("plan").int_at("open_run") == third.id
      and pool.get("plan").int_at("revision") == 12

    kill()
    start([])
    for step in [2, 1] { expect pool.confirm(third.id, step).status() == 201 }
    expect pool.balances() == [0, 0, 0, 0]
    expect pool.get("plan").body == `{"revision":14,"is_shortest":true,"movements":[]}`
    expect refusal_of(pool.post("runs", `{}`)) == "409 nothing_to_move"

    listed = pool.get("runs")
    expect List.filled_by(listed.int_at("items.size"), i => {
      "{listed.text_at("items.{i}.status")} {listed.int_at("items.{i}.revision")}"
    }) == ["closed 8", "closed 11", "closed 12"]
  })
}

test "a run of twenty billion pallets is one short, and the last carrier goes without it" {
  with_server(() => {
    pool = add_pool(add_manager("Ann"))
    carriers = List.filled_by(20, i => pool.add_carrier("C{i}"))
    depots = List.filled_by(20, i => pool.add_depot("D{i}", 0))
    for i in 0..20 { _ = pool.transfer(carriers[i], depots[i], 1_000_000_000) }
    _ = pool.count_yard(depots[0], 999_999_999)

    run = pool.open_run()
    expect run.movements.size == 20
    expect run.trips().filter(trip => not trip.ends_with(" 1000000000")) == ["D0>C19 999999999"]
    expect run.balances() == ["C19 1", "D0 -1"]
  })
}

test "a run is only found in its own pool, and by that pool's manager" {
  with_server(() => {
    ann = add_manager("Ann")
    (first, pool) = (add_short_pool(ann), add_short_pool(ann))
    _ = first.open_run()
    (run, before) = (pool.open_run(), pool.ledger())

    intruder = pool.called_by(add_manager("Bo"))
    expect intruder.post("runs", `{"revision":0}`).status() == 404
    expect intruder.post("runs", `{}`).status() == 404 and intruder.get("runs").status() == 404
    for tried in [intruder, first] {
      replies = [
        tried.get("runs/{run.id}"),
        tried.sheet(run.id),
        tried.confirm(run.id, 1),
        tried.close(run.id),
      ]
      expect replies.all(reply => reply.status() == 404)
    }

    expect pool.confirm(run.id, 21).status() == 404 and pool.close(99).status() == 404
    expect pool.run(run.id) == run and pool.ledger() == before
  })
}

test "retiring a party or bringing it back raises the revision, and asking again doesn't" {
  with_server(() => {
    pool = add_pool_with_dart(add_manager("Ann"))
    id = each(2, 4)
    (listed, shown) = (pool.get("parties").body, pool.get("parties").json_at("items.{id - 1}"))
    for i, retired in [false, true, true, false, false] {
      reply = pool.set_retired(id, retired)
      expect reply.status() == 200
      expect reply.body == shown.replace(`"retired":false`, "\"retired\":{retired}")
      expect pool.revision() == [7, 8, 8, 9, 9][i]
    }

    expect pool.get("parties").body == listed
  })
}

test "a retired party is only listed when all are asked for" {
  with_server(() => {
    pool = add_pool_with_dart(add_manager("Ann"))
    expect pool.parties("").map(party => party.retired) == [false, false, false, false]
    for id in [4, 2] { _ = pool.set_retired(id, true) }

    for query in ["", "?all=false"] { expect pool.parties(query).map(party => party.id) == [1, 3] }
    expect pool.parties("?all=true").map(party => (party.id, party.retired))
      == [(1, false), (2, true), (3, false), (4, true)]
    expect pool.get("parties?all=maybe").status() == 400
  })
}

test "a party can't be retired while it owes or is owed pallets" {
  with_server(() => {
    pool = add_pool_with_dart(add_manager("Ann"))
    before = pool.ledger()
    for id in [1, 3] {
      expect refusal_of(pool.set_retired(id, true)) == "409 not_settled"
      expect pool.set_retired(id, false).status() == 200
    }

    expect pool.ledger() == before and pool.movements() == ["Swift>Leeds 15"]
    _ = pool.transfer(3, 1, 14)
    expect refusal_of(pool.set_retired(3, true)) == "409 not_settled"
    _ = pool.transfer(3, 1, 1)
    for id in [1, 3] { expect pool.set_retired(id, true).status() == 200 }
    expect pool.movements() == []
  })
}

test "only a pool's manager retires its parties, and only by a true or a false" {
  with_server(() => {
    pool = add_pool_with_dart(add_manager("Ann"))
    _ = pool.set_retired(4, true)
    before = pool.ledger()

    intruder = pool.called_by(add_manager("Bo"))
    south = add_pool(pool.manager, "South")
    for retired in [false, true] {
      for (tried, id) in [(intruder, 4), (south, 4), (pool, 99)] {
        expect tried.set_retired(id, retired).status() == 404
      }
    }

    for body in [
      "",
      `{}`,
      `{"retired":"no"}`,
      `{"retired":"false"}`,
      `{"retired":null}`,
      `{"retired":0}`,
    ] {
      expect pool.manager.put("{pool.path}/parties/4/retired", body).status() == 400
    }

    expect pool.set_retired(3, false).status() == 200
    expect pool.ledger() == before
  })
}

test "a repeated retirement gets its first reply, and doesn't retire a party that's been brought back" {
  with_server(() => {
    pool = add_pool_with_dart(add_manager("Ann"))
    first = pool.with_key("k").set_retired(4, true)
    _ = pool.set_retired(4, false)
    expect pool.with_key("k").set_retired(4, true).body == first.body
    expect refusal_of(pool.with_key("k").set_retired(2, true)) == "409 key_reused"
    expect pool.get("parties").json_at("items.3.retired") == "false" and pool.revision() == 9
  })
}

test "party_retired comes before the other 409s of a transfer or a count, and after its other refusals" {
  with_server(() => {
    pool = add_pool_with_dart(add_manager("Ann"))
    for id in [2, 4] { _ = pool.set_retired(id, true) }
    before = pool.ledger()

    refused: List<(Reply, Text)> = [
      (pool.transfer(3, 4, 5), "409 party_retired"),
      (pool.transfer(4, 3, 5, "2026-12-01T09:00:00Z"), "409 party_retired"),
      (pool.transfer(1, 4, 500), "409 party_retired"),
      (pool.transfer(2, 3, 500), "409 party_retired"),
      (pool.transfer(4, 3, 1_000_000_000), "409 party_retired"),
      (pool.transfer(2, 4, 5), "409 party_retired"),
      (pool.transfer(4, 4, 5), "400 same_party"),
      (pool.transfer(4, 3, 5, "1999-12-01T09:00:00Z"), "400 too_old"),
      (pool.transfer(4, 3, 5, "2072-12-01T09:00:00Z"), "400 in_future"),
      (pool.transfer(4, 99, 5), "422 unknown_party"),
      (pool.transfer(99, 4, 5), "422 unknown_party"),
      (pool.transfer(2, 99, 500), "422 unknown_party"),
      (pool.transfer(1, 99, 500), "409 not_enough_stock"),  // Neither of these is retired.
      (pool.count_yard(2, 10), "409 party_retired"),
      (pool.count_yard(4, 10), "409 party_retired"),
    ]

    expect refused.map(it => refusal_of(it.0)) == refused.map(it => it.1)
    expect pool.transfer(3, 4, 0).status() == 400 and pool.count_yard(2, -1).status() == 400
    expect pool.ledger() == before
  })
}

test "a retired party stays in the past, out of plans and new runs, and comes back as it was" {
  with_server(() => {
    pool = add_pool_with_dart(add_manager("Ann"))
    expect pool.revision() == 7 and pool.stock(0) == 85 and pool.movements() == ["Swift>Leeds 15"]
    (transfers, run, york) = (pool.get("transfers").body, pool.run(1), pool.parties()[1])

    for _ in 0..2 {
      expect pool.set_retired(4, true).status() == 200 and pool.revision() == 8
    }

    expect pool.parties("").map(party => party.id) == [1, 2, 3]
    expect pool.get("plan").int_at("revision") == 8 and pool.movements() == ["Swift>Leeds 15"]
    expect refusal_of(pool.get("plan.csv?revision=7")) == "409 stale_plan"
    expect pool.get("transfers").body == transfers and pool.transfers().size == 3
    expect pool.run(1) == run and run.trips() == ["Dart>Leeds 20"] and run.status == "closed"
    expect refusal_of(pool.post("parties", `{"name":"dart","kind":"carrier"}`)) == "409 name_taken"

    expect pool.set_retired(2, true).status() == 200 and pool.revision() == 9
    kill()
    start([])
    expect refusal_of(pool.count_yard(2, 10)) == "409 party_retired"
    expect pool.parties("").map(party => party.id) == [1, 3] and pool.parties()[1].stock == 30

    expect json.decode<ListedParty>(pool.set_retired(2, false).body) == york
    expect pool.revision() == 10
    expect pool.transfer(2, 3, 10).status() == 201 and pool.stock(1) == 20
    expect pool.get("plan").int_at("revision") == 11
    expect pool.movements() == ["Swift>Leeds 15", "Swift>York 10"]
    expect not pool.get("plan.csv").contains("Dart")

    next = pool.open_run()
    expect next.trips() == pool.movements() and next.carried == []
  })
}

test "a party can't be retired while an open run has a truck for it" {
  with_server(() => {
    pool = add_fresh_pool(add_manager("Ann"))
    for pallets in [10, 60] { _ = pool.transfer(1, 3, pallets) }
    run = pool.open_run()
    expect refusal_of(pool.set_retired(3, true)) == "409 not_settled"

    expect pool.transfer(3, 1, 70).status() == 201 and pool.revision() == 6
    before = pool.ledger()
    for id in [3, 1] {
      reply = pool.set_retired(id, true)
      expect refusal_of(reply) == "409 in_open_run"
      expect pool.set_retired(id, false).status() == 200 and pool.ledger() == before
    }

    expect pool.set_retired(2, true).status() == 200 and pool.revision() == 7
    _ = pool.close(run.id)
    expect pool.get("plan.csv").body == "\u{feff}step,from,to,pallets,from_id,to_id\r\n"
    expect pool.set_retired(3, true).status() == 200 and pool.revision() == 8
  })
}

test "a confirmed movement doesn't stop a retirement, but the party's other movement does" {
  with_server(() => {
    pool = add_fresh_pool(add_manager("Ann"))
    swift = pool.add_carrier("Swift")
    _ = (pool.transfer(1, 3, 20), pool.transfer(1, swift, 5))
    run = pool.open_run()
    expect run.trips() == ["Dart>Leeds 20", "Swift>Leeds 5"]

    _ = (pool.confirm(run.id, 1), pool.transfer(swift, 1, 5))
    expect pool.set_retired(3, true).status() == 200
    for id in [1, swift] {
      expect refusal_of(pool.set_retired(id, true)) == "409 in_open_run"
    }

    expect add_pool(pool.manager, "South").set_retired(swift, true).status() == 404
  })
}

test "of a retirement and a transfer that race just one is saved, and a count only comes before it" {
  set_time_limit(5m)
  with_server(() => {
    pool = add_pool(add_manager("ann"))
    (york, swift) = (pool.add_depot("York", 30), pool.add_carrier("Swift"))
    first = each(0..3)
    replies = simulate(only: [], () => tasks.map_index(3, i => match (first + i) % 3 {
      0 => pool.set_retired(york, true)
      1 => pool.transfer(york, swift, 5)
      else => pool.count_yard(york, 10)
    }))

    [retirement, transfer, count] =
      [0, 1, 2].map(kind => replies[(kind + 3 - first) % 3]) else panic("there are three")
    if retirement.status() == 200 {
      expect refusal_of(transfer) == "409 party_retired" and pool.transfers() == []
      expect pool.parties()[0] == json.decode<ListedParty>(retirement.body)
      expect count.status() == if retirement.int_at("stock") == 10 { 200 } else { 409 }
    } else {
      expect refusal_of(retirement) == "409 not_settled" and not pool.parties()[0].retired
      expect transfer.status() == 201 and count.status() == 200
    }

    expect pool.revision() == 2 + replies.count(reply => reply.status() < 300)
  })
}

test "when a run is opened as a party is settled and retired, it has no truck for a retired party" {
  set_time_limit(5m)
  with_server(() => {
    pool = add_fresh_pool(add_manager("Ann"))
    _ = pool.transfer(1, 3, 20)
    (opening, transfer, retirement) = simulate(only: [], () => {
      tasks.all(
        () => pool.post("runs", `{}`),
        () => pool.transfer(3, 1, 20),
        () => pool.set_retired(3, true),
      )
    })

    expect transfer.status() == 201
    expect pool.parties()[2].retired == (retirement.status() == 200)
    if opening.status() == 201 {
      expect refusal_of(retirement) is "409 not_settled" | "409 in_open_run"
    } else {
      expect refusal_of(opening) == "409 nothing_to_move"
      expect retirement.status() == 200 or refusal_of(retirement) == "409 not_settled"
    }
  })
}

test "a party that's retired or brought back several times at once raises the revision once" {
  set_time_limit(5m)
  with_server(() => {
    pool = add_pool(add_manager("ann"))
    dart = pool.add_carrier("Dart")
    retired = each(true, false)
    _ = pool.set_retired(dart, not retired)
    revision = pool.revision()
    statuses =
      simulate(only: [], () => tasks.map_index(3, _ => pool.set_retired(dart, retired).status()))
    expect statuses == [200, 200, 200] and pool.revision() == revision + 1
    expect pool.parties()[0].retired == retired
  })
}
