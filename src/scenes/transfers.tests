// Recording transfers and yard counts.
import json
import tasks
import server/scenarios { move_clock, wait }
import ./helpers/server { add_manager, refusal_of, with_server }
import ./helpers/test_pool { ListedParty, add_pool, last_month }
import /src/main

with main

test "a transfer moves both balances, and a depot's stock unless it was before the count" {
  with_server(() => {
    pool = add_pool(add_manager("ann"))
    (leeds, swift) = (pool.add_depot("Leeds", 40), pool.add_carrier("Swift"))
    expect pool.transfer(leeds, swift, 40).status() == 201
    expect pool.transfer(swift, leeds, 15).status() == 201
    expect pool.balances() == [25, -25] and pool.stock(0) == 15

    expect pool.transfer(leeds, swift, 100, last_month).status() == 201
    expect pool.balances() == [125, -125] and pool.stock(0) == 15

    first = pool.get("transfers?limit=2")
    expect first.int_at("items.0.pallets") == 40 and first.int_at("items.1.from_id") == swift
    rest = pool.get("transfers?after={first.text_at("next")}")
    expect rest.int_at("items.size") == 1
      and rest.text_at("items.0.exchanged_at").starts_with("2027-02-10T08:00:00")
  })
}

test "a refused transfer changes nothing" {
  with_server(() => {
    pool = add_pool(add_manager("ann"))
    (leeds, swift) = (pool.add_depot("Leeds", 40), pool.add_carrier("Swift"))
    outsider = add_pool(pool.manager, "South").add_carrier("Other")

    expect refusal_of(pool.transfer(leeds, outsider, 5)) == "422 unknown_party"
    expect pool.transfer(999, swift, 5).status() == 422
    expect refusal_of(pool.transfer(swift, swift, 5)) == "400 same_party"
    expect refusal_of(pool.transfer(leeds, swift, 41)) == "409 not_enough_stock"
    expect refusal_of(pool.transfer(swift, leeds, 1_000_000_000)) == "409 too_many_pallets"
    expect refusal_of(pool.transfer(leeds, swift, 5, "2072-02-10T08:00:00Z")) == "400 in_future"
    for pallets in [0, -5, 1_000_000_001] {
      expect pool.transfer(leeds, swift, pallets).status() == 400
    }

    expect pool.called_by(add_manager("bo")).transfer(leeds, swift, 5).status() == 404

    expect pool.balances() == [0, 0] and pool.stock(0) == 40
    expect pool.get("transfers").int_at("items.size") == 0
  })
}

test "a transfer dated before 2000 is refused, and changes nothing" {
  with_server(() => {
    pool = add_pool(add_manager("Ann"))
    (leeds, swift) = (pool.add_depot("Leeds DC2", 40), pool.add_carrier("Swift"))
    too_old = [
      "0027-01-07T10:00:00Z",
      "0000-01-01T00:00:00+14:00",
      "1999-12-31T23:59:59Z",
      "1999-12-31T23:59:59.999999999Z",
      "2000-01-01T00:30:00+01:00",
    ]

    for at in too_old {
      refusal = pool.transfer(leeds, swift, 30, at)
      expect refusal_of(refusal) == "400 too_old"
      expect pool.balances() == [0, 0] and pool.stock(0) == 40
      expect pool.revision() == 2 and pool.transfers() == []
    }

    first_instant = each("2000-01-01T00:00:00Z", "1999-12-31T23:00:00-01:00")
    expect pool.transfer(leeds, swift, 30, first_instant).status() == 201
    expect pool.balances() == [30, -30] and pool.stock(0) == 40
  })
}

test "a transfer's time can be decades ago or very precise" {
  with_server(() => {
    pool = add_pool(add_manager("ann"))
    (swift, rapid) = (pool.add_carrier("Swift"), pool.add_carrier("Rapid"))
    for at in ["0000-01-01T00:00:00Z", "1969-12-31T23:59:59.123456789+14:00"] {
      expect refusal_of(pool.transfer(swift, rapid, 1, at)) == "400 too_old"
    }

    for at in ["2000-01-01T00:00:00Z", "2000-12-31T23:59:59.123456789+14:00"] {
      expect pool.transfer(swift, rapid, 1, at).status() == 201
    }

    expect pool.get("transfers").int_at("items.size") == 2
  })
}

test "a yard count replaces the stock, and includes the exchanges before it" {
  with_server(() => {
    pool = add_pool(add_manager("ann"))
    (leeds, swift) = (pool.add_depot("Leeds", 40), pool.add_carrier("Swift"))
    _ = pool.transfer(leeds, swift, 10)
    wait(2h)
    expect pool.count_yard(leeds, 25).int_at("stock") == 25

    expect pool.transfer(leeds, swift, 5, "2027-03-01T10:00:00Z").status() == 201
    expect pool.balances() == [15, -15] and pool.stock(0) == 25
    expect pool.transfer(leeds, swift, 5).status() == 201
    expect pool.stock(0) == 20

    expect pool.count_yard(leeds, -1).status() == 400
    expect refusal_of(pool.count_yard(swift, 5)) == "409 not_a_depot"
    expect add_pool(pool.manager, "South").count_yard(leeds, 5).status() == 404
  })
}

// ## Races, failures and wrong clocks

test "transfers at the same time are all counted, and can't overdraw a yard together" {
  with_server(() => {
    pool = add_pool(add_manager("ann"))
    (leeds, swift) = (pool.add_depot("Leeds", 35), pool.add_carrier("Swift"))
    statuses = tasks.map_index(5, _ => pool.transfer(leeds, swift, 10).status())
    expect statuses.sorted() == [201, 201, 201, 409, 409]
    expect pool.balances() == [30, -30] and pool.stock(0) == 5
  })
}

test "whatever fails, a transfer that's retried under its key is recorded once" {
  set_time_limit(5m)
  with_server(() => {
    pool = add_pool(add_manager("ann"))
    (leeds, swift) = (pool.add_depot("Leeds", 40), pool.add_carrier("Swift"))
    keyed = pool.with_key("k")

    _ = simulate(() => keyed.transfer(leeds, swift, 10))
    expect keyed.transfer(leeds, swift, 10).status() == 201
    expect pool.balances() == [10, -10] and pool.get("transfers").int_at("items.size") == 1
  })
}

test "when counts and transfers race, the stock is the last count less the transfers dated from then on" {
  set_time_limit(5m)
  with_server(() => {
    pool = add_pool(add_manager("ann"))
    (leeds, swift) = (pool.add_depot("Leeds", 40), pool.add_carrier("Swift"))
    replies = simulate(only: [], () => tasks.map_index(5, i => {
      if i % 2 == 1 {
        pool.count_yard(leeds, 1_000 * i)
      } else {
        pool.transfer(leeds, swift, i + 1)
      }
    }))

    expect replies.map(reply => reply.status()) == [201, 200, 201, 200, 201]
    counts = [1, 3].map(i => json.decode<ListedParty>(replies[i].body))
    last = counts.max_by(count => count.counted_at else Moment.epoch()) else panic("there are two")
    counted_at = last.counted_at else panic("a depot has a count")
    since = pool.transfers().filter(transfer => transfer.exchanged_at >= counted_at)
    expect pool.parties()[0].counted_at == counted_at
    expect pool.stock(0) == (last.stock else 0) - since.sum(transfer => transfer.pallets)
  })
}

test "transfers that race are listed in the order that they were saved" {
  set_time_limit(5m)
  with_server(() => {
    pool = add_pool(add_manager("ann"))
    (swift, rapid) = (pool.add_carrier("Swift"), pool.add_carrier("Rapid"))
    statuses =
      simulate(only: [], () => tasks.map_index(5, _ => pool.transfer(swift, rapid, 1).status()))

    expect statuses.all(status => status == 201)
    expect pool.transfers().map(transfer => transfer.exchanged_at).is_sorted()
  })
}

test "a pool's changes stay in order when the database's clock is put back" {
  with_server(() => {
    pool = add_pool(add_manager("ann"))
    (leeds, swift) = (pool.add_depot("Leeds", 40), pool.add_carrier("Swift"))
    move_clock(-1h)
    expect pool.transfer(leeds, swift, 10).status() == 201
    expect pool.stock(0) == 30

    move_clock(-1h)
    count = json.decode<ListedParty>(pool.count_yard(leeds, 25).body)
    expect count.counted_at is some(at) and at > pool.transfers()[0].exchanged_at
  })
}

test "after the clock has run ahead, a new count or an undated transfer keeps the stock right" {
  with_server(() => {
    pool = add_pool(add_manager("ann"))
    move_clock(48h)
    (leeds, swift) = (pool.add_depot("Leeds", 40), pool.add_carrier("Swift"))
    move_clock(-47h)

    // This is the limit that README.md gives.
    expect pool.transfer(leeds, swift, 10, "2027-03-01T09:30:00Z").status() == 201
    expect pool.stock(0) == 40

    expect pool.count_yard(leeds, 30).status() == 200
    expect pool.transfer(leeds, swift, 5).status() == 201
    expect pool.balances() == [15, -15] and pool.stock(0) == 25
  })
}
