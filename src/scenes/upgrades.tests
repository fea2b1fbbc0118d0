// The server goes on from data that an earlier build saved.
import csv
import sql { Sql }
import server/scenarios { move_clock }
import ./helpers/server {
  admin, behind_its_back, current_tables, refusal_of, tables_before_admin_rule,
  tables_before_dated_changes, tables_before_open_run_rule, tables_before_retiring, with_saved_rows,
  with_token,
}
import ./helpers/test_pool { TestPool, last_month }
import /src/main

with main

test "a token that an earlier build stored for the admin no longer works" {
  token = "7f23e84c5c03e97f6e9f7a7c52fad290"
  inserts: List<Sql> = [
    "update account set token_hash = sha256('7f23e84c5c03e97f6e9f7a7c52fad290') where id = 1",
  ]

  with_saved_rows(tables_before_admin_rule, inserts, () => {
    expect with_token("old admin", token).get("/pools").status() == 401
    expect admin().get("/pools").status() == 200
  })
}

test "a pool from before changes were dated goes on working" {
  inserts: List<Sql> = [
    "insert into pool (manager_id, name, revision) values (1, 'North', 3)",
    """
      insert into party (manager_id, pool_id, name, balance, stock, counted_at)
      values (1, 1, 'Leeds', 10, 30, now()), (1, 1, 'Swift', -10, null, null)
      """,
    """
      insert into transfer (manager_id, pool_id, from_id, to_id, pallets, exchanged_at)
      values (1, 1, 1, 2, 10, now())
      """,
  ]

  with_saved_rows(tables_before_dated_changes, inserts, () => {
    pool = TestPool { manager: admin(), path: "/pools/1" }
    move_clock(-2h)
    expect pool.transfer(1, 2, 5).status() == 201
    expect pool.stock(0) == 25 and pool.movements() == ["Swift>Leeds 15"]
  })
}

test "a saved transfer from before 2000 still counts, and can be undone and recorded again" {
  inserts: List<Sql> = [
    "insert into pool (manager_id, name, revision) values (1, 'North', 3)",
    """
      insert into party (manager_id, pool_id, name, balance, stock, counted_at)
      values (1, 1, 'Leeds', 30, 40, '2027-02-01Z'), (1, 1, 'Swift', -30, null, null)
      """,
    """
      insert into transfer (manager_id, pool_id, from_id, to_id, pallets, exchanged_at)
      values (1, 1, 1, 2, 10, '0027-02-10 08:00Z'), (1, 1, 1, 2, 20, '0002-12-31 10:00Z BC')
      """,
  ]

  with_saved_rows(current_tables, inserts, () => {
    pool = TestPool { manager: admin(), path: "/pools/1" }
    listed = pool.get("transfers")
    expect [0, 1].map(i => listed.text_at("items.{i}.exchanged_at"))
      == ["0027-02-10T08:00:00.000Z", "-000001-12-31T10:00:00.000Z"]
    expect pool.movements() == ["Swift>Leeds 30"]

    for pallets in [10, 20] {
      expect pool.transfer(2, 1, pallets, "2000-01-01T00:00:00Z").status() == 201
    }

    expect pool.balances() == [0, 0] and pool.stock(0) == 40
    expect pool.transfer(1, 2, 30, last_month).status() == 201
    expect pool.balances() == [30, -30] and pool.stock(0) == 10
  })
}

test "a party from before there was retiring isn't retired, and can be" {
  inserts: List<Sql> = [
    "insert into pool (manager_id, name, revision) values (1, 'North', 1)",
    "insert into party (manager_id, pool_id, name, balance) values (1, 1, 'Dart', 0)",
  ]

  with_saved_rows(tables_before_retiring, inserts, () => {
    pool = TestPool { manager: admin(), path: "/pools/1" }
    expect pool.get("parties").json_at("items.0.retired") == "false"
    expect pool.set_retired(1, true).json_at("retired") == "true" and pool.revision() == 2
  })
}

// An earlier build let parties be retired from an open run. Here Dart (4) was, and the run's one
// movement is 20 pallets from it to Leeds (5). Some of the names are ones that it let through too.
fn with_pool_retired_from_its_run(scene: fn(TestPool)) {
  inserts: List<Sql> = [
    "insert into pool (manager_id, name, revision) values (1, chr(10240), 8)",
    """
      insert into party (manager_id, pool_id, name, balance, stock, counted_at, retired)
      values (1, 1, 'İpek', 0, null, null, false), (1, 1, 'ipek', 0, null, null, false),
        (1, 1, chr(10240), 0, null, null, false), (1, 1, 'Dart', 0, null, null, true),
        (1, 1, 'Leeds', 0, 100, now(), false)
      """,
    """
      insert into transfer (manager_id, pool_id, from_id, to_id, pallets, exchanged_at)
      values (1, 1, 5, 4, 20, now()), (1, 1, 4, 5, 20, now())
      """,
    "insert into run (manager_id, pool_id, opened_at, revision, status) values (1, 1, now(), 6, 'open')",
    """
      insert into movement (manager_id, pool_id, run_id, step, from_id, to_id, pallets)
      values (1, 1, 1, 1, 4, 5, 20)
      """,
  ]

  with_saved_rows(tables_before_open_run_rule, inserts, () => {
    scene(TestPool { manager: admin(), path: "/pools/1" })
  })
}

test "a party that was retired from an open run stays so, and can be brought back, but just once" {
  with_pool_retired_from_its_run(pool => {
    before = pool.ledger()
    expect pool.set_retired(4, true).status() == 200 and pool.ledger() == before
    expect pool.set_retired(4, false).status() == 200 and pool.revision() == 9
    expect refusal_of(pool.set_retired(4, true)) == "409 in_open_run"
  })
}

test "an open run keeps a retired party's movement, which is confirmed once it's brought back" {
  with_pool_retired_from_its_run(pool => {
    id = each(4, 5)
    behind_its_back("alter table party disable trigger user")
    behind_its_back("update party set retired = id = {id}")

    (before, run) = (pool.ledger(), pool.run(1))
    expect refusal_of(pool.confirm(1, 1, `{"pallets":21}`)) == "409 more_than_planned"
    expect refusal_of(pool.confirm(1, 1)) == "409 party_retired"
    expect pool.ledger() == before and pool.run(1) == run
    expect csv.rows(pool.sheet(1).body, ',')[1..] == [["1", "Dart", "Leeds", "20", "4", "5"]]

    _ = pool.set_retired(id, false)
    expect pool.confirm(1, 1).status() == 201
  })
}

test "a run's sheet still checks the stock of a depot that has been retired" {
  with_pool_retired_from_its_run(pool => {
    behind_its_back("update party set stock = 10, counted_at = now() where id = 4")
    expect pool.sheet(1).json_at("depots") == `[{"id":4,"name":"Dart","short_by":10}]`
  })
}

test "names that are already saved keep working, even if they'd now be refused" {
  with_pool_retired_from_its_run(pool => {
    expect admin().get("/pools").text_at("items.0.name") == "\u{2800}"
    listed = pool.get("parties?all=true")
    expect List.filled_by(listed.int_at("items.size"), i => listed.text_at("items.{i}.name"))
      == ["İpek", "ipek", "\u{2800}", "Dart", "Leeds"]

    expect pool.transfer(1, 2, 5).status() == 201 and pool.movements() == ["ipek>İpek 5"]
    expect pool.post("parties", `{"name":"Swift","kind":"carrier"}`).status() == 201

    _ = (pool.transfer(3, 5, 1), pool.close(1))
    expect csv.rows(pool.get("plan.csv").body, ',').size == 3
    expect pool.open_run().trips().sorted() == ["Leeds>\u{2800} 1", "ipek>İpek 5"]
  })
}
