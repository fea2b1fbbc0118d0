// What Postgres itself refuses, whoever sends it.
import error
import ./helpers/server { add_manager, behind_its_back, with_server, with_unaudited_server }
import ./helpers/test_pool { add_pool, add_pool_with_dart, add_short_pool }
import /src/main

with main

test "the database refuses to change a saved transfer" {
  with_unaudited_server(() => {
    pool = add_pool(add_manager("ann"))
    _ = pool.transfer(pool.add_carrier("Swift"), pool.add_carrier("Rapid"), 5)
    expect behind_its_back("update transfer set pallets = 6") fails error.Error { status: 500, .. }
    expect behind_its_back("delete from transfer") fails error.Error { status: 500, .. }
    expect pool.transfers().map(transfer => transfer.pallets) == [5]
  })
}

test "the tests' audit notices balances that sum to zero but don't follow from the transfers" {
  with_server(() => {
    pool = add_pool(add_manager("ann"))
    _ = pool.transfer(pool.add_carrier("Swift"), pool.add_carrier("Rapid"), 5)
    expect behind_its_back("update party set balance = 0") fails error.Error { status: 500, .. }
  })
}

test "the database refuses balances that don't sum to zero" {
  with_unaudited_server(() => {
    pool = add_pool(add_manager("ann"))
    _ = pool.add_carrier("Swift")
    expect behind_its_back("update party set balance = 1") fails error.Error { status: 500, .. }
    expect pool.balances() == [0]
  })
}

test "the database refuses to reopen a run, or to open a second" {
  with_unaudited_server(() => {
    pool = add_short_pool(add_manager("ann"))
    run = pool.open_run()
    expect behind_its_back("""
      insert into run (manager_id, pool_id, opened_at, revision, status)
      values (2, 1, now(), 8, 'open')
      """) fails error.Error { status: 409, .. }

    _ = pool.close(run.id)
    expect behind_its_back("update run set status = 'open'") fails error.Error { status: 500, .. }
  })
}

test "the database refuses to change a movement, or to confirm it by another's transfer" {
  with_unaudited_server(() => {
    pool = add_short_pool(add_manager("ann"))
    run_id = pool.open_run().id
    expect pool.confirm(run_id, 1, `{"pallets":5}`).int_at("id") == 4
    expect pool.transfer(2, 1, 5).int_at("id") == 5 and pool.transfer(4, 3, 11).int_at("id") == 6
    expect pool.transfer(4, 3, 1).int_at("id") == 7
    run = pool.run(run_id)

    for (step, transfer_id) in [(1, none), (1, some(5)), (2, some(5)), (2, some(6))] {
      expect behind_its_back(
        "update movement set transfer_id = {transfer_id} where step = {step}"
      ) fails error.Error { status: 500, .. }
    }

    expect behind_its_back(
      "update movement set pallets = 1, transfer_id = 7 where step = 2"
    ) fails error.Error { status: 500, .. }
    expect behind_its_back("delete from movement") fails error.Error { status: 500, .. }
    expect pool.run(run_id) == run
  })
}

test "the database refuses to retire a party that isn't settled" {
  with_unaudited_server(() => {
    _ = add_pool_with_dart(add_manager("Ann"))
    behind_its_back("update party set retired = true where id = 4")
    expect behind_its_back("update party set retired = true where id = 3") fails error.Error {
      status: 400,
      ..,
    }
  })
}

test "the database refuses to retire a party that an open run has a truck for" {
  with_unaudited_server(() => {
    pool = add_pool_with_dart(add_manager("Ann"))
    _ = (pool.open_run(), pool.transfer(3, 1, 15))
    behind_its_back("update party set retired = true where id = 4")
    for id in [1, 3] {
      expect behind_its_back("update party set retired = true where id = {id}") fails error.Error {
        status: 500,
        ..,
      }
    }
  })
}
