// A pool's settlement plan.
import csv
import tasks
import ./helpers/server { add_manager, back_up, behind_its_back, refusal_of, restore, with_server }
import ./helpers/test_pool { add_pool, add_short_pool, last_month }
import /src/main

with main

test "a plan nets the transfers, a late one makes a fresh plan, and carrying that out settles the pool" {
  with_server(() => {
    pool = add_pool(add_manager("ann"))
    expect pool.movements() == []
    (leeds, swift, york) =
      (pool.add_depot("Leeds", 40), pool.add_carrier("Swift"), pool.add_depot("York", 0))
    _ = pool.transfer(leeds, swift, 30)
    _ = pool.transfer(swift, york, 30)
    expect pool.get("plan").body
      == `{"revision":5,"is_shortest":true,"movements":[{"step":1,"from_id":3,"from":"York","to_id":1,"to":"Leeds","pallets":30}]}`

    _ = pool.transfer(york, swift, 12, last_month)
    expect pool.movements() == ["Swift>Leeds 12", "York>Leeds 18"]
    expect add_manager("bo").get("{pool.path}/plan").status() == 404

    _ = pool.transfer(swift, leeds, 12)
    _ = pool.transfer(york, leeds, 18)
    expect pool.balances() == [0, 0, 0] and pool.movements() == []
  })
}

test "there's no plan while a depot owes more than it holds" {
  with_server(() => {
    pool = add_pool(add_manager("ann"))
    (leeds, swift) = (pool.add_depot("Leeds", 0), pool.add_carrier("Swift"))
    _ = pool.transfer(swift, leeds, 30)
    expect pool.movements() == ["Leeds>Swift 30"]

    _ = pool.count_yard(leeds, 22)
    refusal = pool.get("plan")
    expect refusal_of(refusal) == "409 not_enough_stock"
    expect refusal.json_at("depots") == `[{"id":1,"name":"Leeds","short_by":8}]`

    _ = pool.count_yard(leeds, 30)
    expect pool.movements() == ["Leeds>Swift 30"]
  })
}

// ## Its cache

test "a plan is kept until its own pool changes" {
  with_server(() => {
    pool = add_pool(add_manager("ann"))
    (swift, rapid) = (pool.add_carrier("Swift"), pool.add_carrier("Rapid"))
    _ = pool.transfer(swift, rapid, 5)
    expect pool.movements() == ["Rapid>Swift 5"]

    behind_its_back("update party set name = upper(name)")
    _ = add_pool(pool.manager, "South").add_carrier("Other")
    expect pool.movements() == ["Rapid>Swift 5"]

    _ = pool.transfer(swift, rapid, 1)
    expect pool.movements() == ["RAPID>SWIFT 6"]
  })
}

test "a plan isn't kept for a transfer that the database has lost" {
  with_server(() => {
    pool = add_pool(add_manager("ann"))
    (swift, rapid) = (pool.add_carrier("Swift"), pool.add_carrier("Rapid"))
    back_up()
    _ = pool.transfer(swift, rapid, 100)
    expect pool.movements() == ["Rapid>Swift 100"]

    restore()
    _ = pool.transfer(rapid, swift, 30)
    expect pool.balances() == [-30, 30]
    expect pool.movements() == ["Swift>Rapid 30"]
  })
}

test "a plan includes the caller's transfer, while others record theirs" {
  with_server(() => {
    pool = add_pool(add_manager("ann"))
    hub = pool.add_carrier("Hub")
    carriers = List.filled_by(4, i => pool.add_carrier("C{i}"))
    _ = tasks.map_index(4, i => {
      _ = pool.movements()
      expect pool.transfer(hub, carriers[i], i + 1).status() == 201
      expect pool.movements().has("C{i}>Hub {i + 1}")
    })
  })
}

test "a plan names its pool's run just while that's open, even if the plan is cached" {
  with_server(() => {
    ann = add_manager("ann")
    (pool, other) = (add_short_pool(ann), add_short_pool(ann))
    refusal = other.get("plan").body
    _ = other.open_run()
    expect other.get("plan").body == refusal

    _ = pool.count_yard(2, 60)
    (plan, sheet) = (pool.get("plan").body, pool.get("plan.csv").body)
    expect not plan.contains("open_run")
    for _ in 0..2 {
      run_id = pool.open_run().id
      expect pool.get("plan").body == "{plan.trim_suffix("}")},\"open_run\":{run_id}}"
      expect refusal_of(pool.get("plan.csv?revision=9")) == "409 run_open"

      _ = pool.close(run_id)
      expect pool.get("plan").body == plan and pool.get("plan.csv?revision=9").body == sheet
    }
  })
}

// ## Its CSV

test "the download has the plan's movements in order, and no name runs as a formula" {
  with_server(() => {
    pool = add_pool(add_manager("ann"))
    expect pool.get("plan.csv").body == "\u{feff}step,from,to,pallets,from_id,to_id\r\n"
    (leeds, swift, sum) =
      (pool.add_depot("Leeds, Süd", 40), pool.add_carrier("Swift"), pool.add_carrier("=1+1"))
    _ = pool.transfer(leeds, swift, 30)
    _ = pool.transfer(leeds, sum, 4)

    sheet = pool.get("plan.csv")
    expect sheet.header("content-type") == "text/csv; charset=utf-8"
    expect sheet.header("content-disposition").contains("pool-1-plan-5.csv")
    expect csv.rows(sheet.body, ',') == [
      ["step", "from", "to", "pallets", "from_id", "to_id"],
      ["1", "Swift", "Leeds, Süd", "30", "2", "1"],
      ["2", "'=1+1", "Leeds, Süd", "4", "3", "1"],
    ]
  })
}

test "no name in the download is one that a spreadsheet would turn into a date or a time" {
  with_server(() => {
    pool = add_pool(add_manager("ann"))
    name = each("MAR12", "Dec 2", "1 May", "3 PM")
    _ = pool.transfer(pool.add_carrier("SEP1"), pool.add_carrier(name), 30)
    expect csv.rows(pool.get("plan.csv").body, ',')[1] == ["1", "'{name}", "'SEP1", "30", "2", "1"]
  })
}

test "the download's ids name a party whose name is marked, or looks like another's" {
  with_server(() => {
    pool = add_pool(add_manager("Ann"))
    (leeds, swift) = (pool.add_depot("Leeds DC2", 40), pool.add_carrier("Swift"))
    expect pool.transfer(leeds, swift, 30, "2000-01-01T00:00:00Z").status() == 201
    expect csv.rows(pool.get("plan.csv").body, ',')[1..]
      == [["1", "Swift", "'Leeds DC2", "30", "2", "1"]]

    cyrillic = "Sw\u{456}ft"
    expect pool.transfer(swift, pool.add_carrier(cyrillic), 30).status() == 201
    expect csv.rows(pool.get("plan.csv").body, ',')[1..]
      == [["1", cyrillic, "'Leeds DC2", "30", "3", "1"]]
  })
}

test "there's no download of a plan that's out of date or can't be carried out" {
  with_server(() => {
    pool = add_pool(add_manager("ann"))
    (leeds, swift) = (pool.add_depot("Leeds", 5), pool.add_carrier("Swift"))
    _ = pool.transfer(swift, leeds, 5, last_month)
    reviewed = pool.get("plan").int_at("revision")
    expect pool.get("plan.csv?revision={reviewed}").status() == 200
    expect pool.get("plan.csv?revision=").status() == 400

    _ = pool.transfer(swift, leeds, 1, last_month)
    expect refusal_of(pool.get("plan.csv?revision={reviewed}")) == "409 stale_plan"
    expect refusal_of(pool.get("plan.csv")) == "409 not_enough_stock"
  })
}
