// Retiring a party, and bringing it back.
import json
import tasks
import server/scenarios { Reply, kill, start }
import ./helpers/server { add_manager, refusal_of, with_server }
import ./helpers/test_pool { ListedParty, add_fresh_pool, add_pool, add_pool_with_dart }
import /src/main

with main

test "retiring a party or bringing it back raises the revision, and asking again doesn't" {
  with_server(() => {
    pool = add_pool_with_dart(add_manager("Ann"))
    id = each(2, 4)
    (listed, shown) = (pool.get("parties").body, pool.get("parties").json_at("items.{id - 1}"))
    for i, retired in [false, true, true, false, false] {
      reply = pool.set_retired(id, retired)
      expect reply.status() == 200
      expect reply.body == shown.replace(`"retired":false`, "\"retired\":{retired}")
      expect pool.revision() == [7, 8, 8, 9, 9][i]
    }

    expect pool.get("parties").body == listed
  })
}

test "a retired party is only listed when all are asked for" {
  with_server(() => {
    pool = add_pool_with_dart(add_manager("Ann"))
    expect pool.parties("").map(party => party.retired) == [false, false, false, false]
    for id in [4, 2] { _ = pool.set_retired(id, true) }

    for query in ["", "?all=false"] { expect pool.parties(query).map(party => party.id) == [1, 3] }
    expect pool.parties("?all=true").map(party => (party.id, party.retired))
      == [(1, false), (2, true), (3, false), (4, true)]
    expect pool.get("parties?all=maybe").status() == 400
  })
}

test "a party can't be retired while it owes or is owed pallets" {
  with_server(() => {
    pool = add_pool_with_dart(add_manager("Ann"))
    before = pool.ledger()
    for id in [1, 3] {
      expect refusal_of(pool.set_retired(id, true)) == "409 not_settled"
      expect pool.set_retired(id, false).status() == 200
    }

    expect pool.ledger() == before and pool.movements() == ["Swift>Leeds 15"]
    _ = pool.transfer(3, 1, 14)
    expect refusal_of(pool.set_retired(3, true)) == "409 not_settled"
    _ = pool.transfer(3, 1, 1)
    for id in [1, 3] { expect pool.set_retired(id, true).status() == 200 }
    expect pool.movements() == []
  })
}

test "only a pool's manager retires its parties, and only by a true or a false" {
  with_server(() => {
    pool = add_pool_with_dart(add_manager("Ann"))
    _ = pool.set_retired(4, true)
    before = pool.ledger()

    intruder = pool.called_by(add_manager("Bo"))
    south = add_pool(pool.manager, "South")
    for retired in [false, true] {
      for (tried, id) in [(intruder, 4), (south, 4), (pool, 99)] {
        expect tried.set_retired(id, retired).status() == 404
      }
    }

    for body in [
      "",
      `{}`,
      `{"retired":"no"}`,
      `{"retired":"false"}`,
      `{"retired":null}`,
      `{"retired":0}`,
    ] {
      expect pool.manager.put("{pool.path}/parties/4/retired", body).status() == 400
    }

    expect pool.set_retired(3, false).status() == 200
    expect pool.ledger() == before
  })
}

test "a repeated retirement gets its first reply, and doesn't retire a party that's been brought back" {
  with_server(() => {
    pool = add_pool_with_dart(add_manager("Ann"))
    first = pool.with_key("k").set_retired(4, true)
    _ = pool.set_retired(4, false)
    expect pool.with_key("k").set_retired(4, true).body == first.body
    expect refusal_of(pool.with_key("k").set_retired(2, true)) == "409 key_reused"
    expect pool.get("parties").json_at("items.3.retired") == "false" and pool.revision() == 9
  })
}

test "party_retired comes before the other 409s of a transfer or a count, and after its other refusals" {
  with_server(() => {
    pool = add_pool_with_dart(add_manager("Ann"))
    for id in [2, 4] { _ = pool.set_retired(id, true) }
    before = pool.ledger()

    refused: List<(Reply, Text)> = [
      (pool.transfer(3, 4, 5), "409 party_retired"),
      (pool.transfer(4, 3, 5, "2026-12-01T09:00:00Z"), "409 party_retired"),
      (pool.transfer(1, 4, 500), "409 party_retired"),
      (pool.transfer(2, 3, 500), "409 party_retired"),
      (pool.transfer(4, 3, 1_000_000_000), "409 party_retired"),
      (pool.transfer(2, 4, 5), "409 party_retired"),
      (pool.transfer(4, 4, 5), "400 same_party"),
      (pool.transfer(4, 3, 5, "1999-12-01T09:00:00Z"), "400 too_old"),
      (pool.transfer(4, 3, 5, "2072-12-01T09:00:00Z"), "400 in_future"),
      (pool.transfer(4, 99, 5), "422 unknown_party"),
      (pool.transfer(99, 4, 5), "422 unknown_party"),
      (pool.transfer(2, 99, 500), "422 unknown_party"),
      (pool.transfer(1, 99, 500), "409 not_enough_stock"),  // Neither of these is retired.
      (pool.count_yard(2, 10), "409 party_retired"),
      (pool.count_yard(4, 10), "409 party_retired"),
    ]

    expect refused.map(it => refusal_of(it.0)) == refused.map(it => it.1)
    expect pool.transfer(3, 4, 0).status() == 400 and pool.count_yard(2, -1).status() == 400
    expect pool.ledger() == before
  })
}

test "a retired party stays in the past, out of plans and new runs, and comes back as it was" {
  with_server(() => {
    pool = add_pool_with_dart(add_manager("Ann"))
    expect pool.revision() == 7 and pool.stock(0) == 85 and pool.movements() == ["Swift>Leeds 15"]
    (transfers, run, york) = (pool.get("transfers").body, pool.run(1), pool.parties()[1])

    for _ in 0..2 {
      expect pool.set_retired(4, true).status() == 200 and pool.revision() == 8
    }

    expect pool.parties("").map(party => party.id) == [1, 2, 3]
    expect pool.get("plan").int_at("revision") == 8 and pool.movements() == ["Swift>Leeds 15"]
    expect refusal_of(pool.get("plan.csv?revision=7")) == "409 stale_plan"
    expect pool.get("transfers").body == transfers and pool.transfers().size == 3
    expect pool.run(1) == run and run.trips() == ["Dart>Leeds 20"] and run.status == "closed"
    expect refusal_of(pool.post("parties", `{"name":"dart","kind":"carrier"}`)) == "409 name_taken"

    expect pool.set_retired(2, true).status() == 200 and pool.revision() == 9
    kill()
    start([])
    expect refusal_of(pool.count_yard(2, 10)) == "409 party_retired"
    expect pool.parties("").map(party => party.id) == [1, 3] and pool.parties()[1].stock == 30

    expect json.decode<ListedParty>(pool.set_retired(2, false).body) == york
    expect pool.revision() == 10
    expect pool.transfer(2, 3, 10).status() == 201 and pool.stock(1) == 20
    expect pool.get("plan").int_at("revision") == 11
    expect pool.movements() == ["Swift>Leeds 15", "Swift>York 10"]
    expect not pool.get("plan.csv").contains("Dart")

    next = pool.open_run()
    expect next.trips() == pool.movements() and next.carried == []
  })
}

test "a party can't be retired while an open run has a truck for it" {
  with_server(() => {
    pool = add_fresh_pool(add_manager("Ann"))
    for pallets in [10, 60] { _ = pool.transfer(1, 3, pallets) }
    run = pool.open_run()
    expect refusal_of(pool.set_retired(3, true)) == "409 not_settled"

    expect pool.transfer(3, 1, 70).status() == 201 and pool.revision() == 6
    before = pool.ledger()
    for id in [3, 1] {
      reply = pool.set_retired(id, true)
      expect refusal_of(reply) == "409 in_open_run"
      expect pool.set_retired(id, false).status() == 200 and pool.ledger() == before
    }

    expect pool.set_retired(2, true).status() == 200 and pool.revision() == 7
    _ = pool.close(run.id)
    expect pool.get("plan.csv").body == "\u{feff}step,from,to,pallets,from_id,to_id\r\n"
    expect pool.set_retired(3, true).status() == 200 and pool.revision() == 8
  })
}

test "a confirmed movement doesn't stop a retirement, but the party's other movement does" {
  with_server(() => {
    pool = add_fresh_pool(add_manager("Ann"))
    swift = pool.add_carrier("Swift")
    _ = (pool.transfer(1, 3, 20), pool.transfer(1, swift, 5))
    run = pool.open_run()
    expect run.trips() == ["Dart>Leeds 20", "Swift>Leeds 5"]

    _ = (pool.confirm(run.id, 1), pool.transfer(swift, 1, 5))
    expect pool.set_retired(3, true).status() == 200
    for id in [1, swift] {
      expect refusal_of(pool.set_retired(id, true)) == "409 in_open_run"
    }

    expect add_pool(pool.manager, "South").set_retired(swift, true).status() == 404
  })
}

// ## Races

test "of a retirement and a transfer that race just one is saved, and a count only comes before it" {
  set_time_limit(5m)
  with_server(() => {
    pool = add_pool(add_manager("ann"))
    (york, swift) = (pool.add_depot("York", 30), pool.add_carrier("Swift"))
    first = each(0..3)
    replies = simulate(only: [], () => tasks.map_index(3, i => match (first + i) % 3 {
      0 => pool.set_retired(york, true)
      1 => pool.transfer(york, swift, 5)
      else => pool.count_yard(york, 10)
    }))

    [retirement, transfer, count] =
      [0, 1, 2].map(kind => replies[(kind + 3 - first) % 3]) else panic("there are three")
    if retirement.status() == 200 {
      expect refusal_of(transfer) == "409 party_retired" and pool.transfers() == []
      expect pool.parties()[0] == json.decode<ListedParty>(retirement.body)
      expect count.status() == if retirement.int_at("stock") == 10 { 200 } else { 409 }
    } else {
      expect refusal_of(retirement) == "409 not_settled" and not pool.parties()[0].retired
      expect transfer.status() == 201 and count.status() == 200
    }

    expect pool.revision() == 2 + replies.count(reply => reply.status() < 300)
  })
}

test "when a run is opened as a party is settled and retired, it has no truck for a retired party" {
  set_time_limit(5m)
  with_server(() => {
    pool = add_fresh_pool(add_manager("Ann"))
    _ = pool.transfer(1, 3, 20)
    (opening, transfer, retirement) = simulate(only: [], () => {
      tasks.all(
        () => pool.post("runs", `{}`),
        () => pool.transfer(3, 1, 20),
        () => pool.set_retired(3, true),
      )
    })

    expect transfer.status() == 201
    expect pool.parties()[2].retired == (retirement.status() == 200)
    if opening.status() == 201 {
      expect refusal_of(retirement) is "409 not_settled" | "409 in_open_run"
    } else {
      expect refusal_of(opening) == "409 nothing_to_move"
      expect retirement.status() == 200 or refusal_of(retirement) == "409 not_settled"
    }
  })
}

test "a party that's retired or brought back several times at once raises the revision once" {
  set_time_limit(5m)
  with_server(() => {
    pool = add_pool(add_manager("ann"))
    dart = pool.add_carrier("Dart")
    retired = each(true, false)
    _ = pool.set_retired(dart, not retired)
    revision = pool.revision()
    statuses =
      simulate(only: [], () => tasks.map_index(3, _ => pool.set_retired(dart, retired).status()))
    expect statuses == [200, 200, 200] and pool.revision() == revision + 1
    expect pool.parties()[0].retired == retired
  })
}
