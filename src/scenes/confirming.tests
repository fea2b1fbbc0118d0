// Confirming a run's movements.
import tasks
import server/scenarios { wait }
import ./helpers/server { add_manager, refusal_of, with_server }
import ./helpers/test_pool { ListedRun, TestPool, add_short_pool, run_in }
import /src/main

with main

test "a confirmation is refused for its run's reasons before its transfer's, and changes nothing" {
  with_server(() => {
    pool = add_short_pool(add_manager("ann"))
    run = pool.open_run()
    _ = pool.transfer(2, 4, 10)
    before = pool.ledger()

    refused: List<(Text, Text)> = [
      (`{}`, "409 not_enough_stock"),
      (`{"pallets":26}`, "409 more_than_planned"),
      (`{"pallets":1000000001}`, "409 more_than_planned"),
      (`{"pallets":26,"exchanged_at":"1999-12-31T23:59:59Z"}`, "409 more_than_planned"),
      (`{"exchanged_at":"1999-12-31T23:59:59Z"}`, "400 too_old"),
      (`{"exchanged_at":"2072-02-10T08:00:00Z"}`, "400 in_future"),
    ]

    for (body, refusal) in refused { expect refusal_of(pool.confirm(run.id, 1, body)) == refusal }
    for body in [`{"pallets":0}`, `{"pallets":-1}`, `{"pallets":1,"to_id":3}`] {
      expect pool.confirm(run.id, 1, body).status() == 400
    }

    for step in [-1, 0, 3] { expect pool.confirm(run.id, step).status() == 404 }
    expect pool.ledger() == before and pool.run(run.id) == run

    expect pool.confirm(run.id, 2).status() == 201 and pool.close(run.id).status() == 200
    closed = (pool.ledger(), pool.run(run.id))
    expect refusal_of(pool.confirm(run.id, 2, `{"pallets":26}`)) == "409 already_confirmed"
    expect refusal_of(pool.confirm(run.id, 1, `{"pallets":26}`)) == "409 run_closed"
    expect pool.confirm(run.id, 3).status() == 404
    expect (pool.ledger(), pool.run(run.id)) == closed
  })
}

test "a run that's confirmed in any order closes by itself, and leaves what it carries" {
  with_server(() => {
    pool = add_short_pool(add_manager("ann"))
    var run = pool.with_key("open").open_run()
    opened = copy run
    for step in each([1, 2], [2, 1]) {
      expect pool.run(run.id) == run
      reply = pool.confirm(run.id, step)
      expect reply.status() == 201
      expect reply.body == pool.get("transfers").json_at("items.{pool.transfers().size - 1}")
      run.movements[step - 1].delivered = run.movements[step - 1].pallets
      run.movements[step - 1].transfer_id = reply.int_at("id")
    }

    expect pool.run(run.id) == ListedRun { ..run, status: "closed" }
    expect pool.balances() == [25, -35, 10, 0] and pool.revision() == 10
    expect pool.with_key("open").open_run() == opened
  })
}

test "a truck that left before a yard's count is confirmed with its time, and moves no stock there" {
  with_server(() => {
    pool = add_short_pool(add_manager("ann"))
    run = pool.open_run()
    wait(2h)
    _ = pool.count_yard(2, 0)
    expect refusal_of(pool.confirm(run.id, 1)) == "409 not_enough_stock"
    expect pool.confirm(run.id, 1, `{"exchanged_at":"2027-03-01T10:00:00Z"}`).status() == 201
    expect pool.balances() == [25, -35, 20, -10] and pool.stock(0) == 75 and pool.stock(1) == 0
  })
}

// ## Races and failures

// Each transfer since the pool was set up has to be that of one confirmed movement, and the
// reverse.
fn expect_recorded_as_confirmed(pool: TestPool, run: ListedRun) {
  listed = pool.get("transfers")
  recorded = List.filled_by(listed.int_at("items.size") - 3, i => {
    ["id", "from_id", "to_id", "pallets"].map(key => listed.int_at("items.{i + 3}.{key}"))
  })

  confirmed = run.movements.filter_map(movement => {
    row: List<Int> = [
      try movement.transfer_id,
      movement.from_id,
      movement.to_id,
      try movement.delivered,
    ]
    row
  })

  expect recorded == confirmed.sorted()
}

test "when confirmations race each other, a movement is recorded once and the last closes the run" {
  set_time_limit(5m)
  with_server(() => {
    pool = add_short_pool(add_manager("ann"))
    run_id = pool.open_run().id
    statuses = simulate(only: [], () => tasks.map_index(4, i => {
      pool.confirm(run_id, 1 + i % 2, `{"pallets":5}`).status()
    }))

    expect statuses.sorted() == [201, 201, 409, 409]
    expect pool.run(run_id).status == "closed" and pool.balances() == [45, -55, 15, -5]
    expect_recorded_as_confirmed(pool, pool.run(run_id))
  })
}

test "a confirmation that races a closing is either in the closed run or refused" {
  set_time_limit(5m)
  with_server(() => {
    pool = add_short_pool(add_manager("ann"))
    run_id = pool.open_run().id
    replies = simulate(only: [], () => tasks.map_index(3, i => {
      if i == 0 { pool.close(run_id) } else { pool.confirm(run_id, i) }
    }))

    run = pool.run(run_id)
    expect run_in(replies[0]) == run and run.status == "closed"
    for step in [1, 2] {
      expect replies[step].status()
        == if run.movements[step - 1].transfer_id is none { 409 } else { 201 }
    }

    expect_recorded_as_confirmed(pool, run)
  })
}

test "whatever fails, a movement is recorded just if it shows as confirmed, and a retry is safe" {
  set_time_limit(5m)
  with_server(() => {
    pool = add_short_pool(add_manager("ann"))
    run_id = pool.open_run().id
    _ = pool.confirm(run_id, 2)
    sender = each(pool, pool.with_key("k"))
    _ = simulate(() => sender.confirm(run_id, 1, `{"pallets":5}`))

    run = pool.run(run_id)
    was_saved = run.movements[0].transfer_id is not none
    expect run.status == if was_saved { "closed" } else { "open" }
    expect_recorded_as_confirmed(pool, run)

    status = sender.confirm(run_id, 1, `{"pallets":5}`).status()
    expect status
      == if was_saved and sender.manager.headers == pool.manager.headers { 409 } else { 201 }
    expect pool.balances() == [45, -55, 10, 0]
    expect_recorded_as_confirmed(pool, pool.run(run_id))
  })
}
