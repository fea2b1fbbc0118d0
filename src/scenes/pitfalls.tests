// What README.md and NOTES.md warn of, in the order that one manager might meet it.
import csv
import json
import server/scenarios { TestClient }
import ./helpers/server { add_account, add_manager, new_token, refusal_of, with_server, with_token }
import ./helpers/test_pool { TestPool, add_fresh_pool }
import /src/main

with main

test "a manager meets each documented pitfall in turn" {
  with_server(() => {
    (ann, sam) = (add_manager("Ann"), add_account("Sam", :staff))
    var pool = add_fresh_pool(ann)
    send_nulls(pool)
    retire_an_empty_depot(pool)
    type_in_a_late_count(pool)
    close_a_run_with_a_truck_out(pool)
    retry_with_a_new_token(edit pool)
    reach_a_pool_as_staff(edit pool, sam)
    add_the_longest_name(pool)
  })
}

fn send_nulls(pool: TestPool) {
  transfer = pool.post("transfers", `{"from_id":1,"to_id":3,"pallets":20,"exchanged_at":null}`)
  expect transfer.status() == 201 and pool.stock(0) == 80
  expect pool.open_run().trips() == ["Dart>Leeds 20"]

  confirmed = pool.confirm(1, 1, `{"pallets":null,"exchanged_at":null}`)
  expect confirmed.status() == 201 and confirmed.int_at("pallets") == 20
  expect pool.run(1).status == "closed" and pool.stock(0) == 100 and pool.revision() == 5
}

fn retire_an_empty_depot(pool: TestPool) {
  _ = (pool.transfer(1, 2, 20), pool.count_yard(2, 0))
  expect refusal_of(pool.set_retired(2, true)) == "409 not_settled"
  expect refusal_of(pool.transfer(2, 3, 20)) == "409 not_enough_stock"

  _ = pool.count_yard(2, 20)
  expect pool.transfer(2, 3, 20).status() == 201
  retired = pool.set_retired(2, true)
  expect retired.status() == 200 and retired.int_at("stock") == 0
  expect pool.balances() == [20, -20] and pool.revision() == 10
}

fn type_in_a_late_count(pool: TestPool) {
  expect pool.stock(0) == 80
  dated = `{"stock":100,"counted_at":"2026-12-01T09:00:00Z"}`
  expect pool.manager.put("{pool.path}/parties/1/stock", dated).status() == 400
  expect pool.revision() == 10

  expect pool.count_yard(1, 100).status() == 200
  expect pool.stock(0) == 100 and pool.balances() == [20, -20] and pool.revision() == 11
}

fn close_a_run_with_a_truck_out(pool: TestPool) {
  _ = pool.close(pool.open_run().id)
  expect pool.open_run().id == 3
  expect csv.rows(pool.sheet(3).body, ',')[1..] == [["1", "Dart", "Leeds", "20", "3", "1"]]
  expect refusal_of(pool.confirm(2, 1)) == "409 run_closed"
}

fn retry_with_a_new_token(edit pool: TestPool) {
  first = pool.with_key("k").confirm(3, 1, `{"pallets":5}`)
  expect first.status() == 201
  new_ann = new_token(2)
  expect pool.with_key("k").confirm(3, 1, `{"pallets":5}`).status() == 401

  pool.manager = new_ann
  repeat = pool.with_key("k").confirm(3, 1, `{"pallets":5}`)
  expect repeat.status() == 201 and repeat.body == first.body
  expect pool.balances() == [15, -15] and pool.revision() == 12
}

fn reach_a_pool_as_staff(edit pool: TestPool, sam: TestClient) {
  expect pool.called_by(sam).get("parties").status() == 404
  expect sam.post("/accounts/99/token", "").status() == 404

  as_ann = with_token("Sam as Ann", sam.post("/accounts/2/token", "").text_at("token"))
  expect pool.get("parties").status() == 401
  pool.manager = as_ann
  expect pool.get("parties").status() == 200

  issued = sam.post("/accounts/3/token", "")
  expect issued.status() == 201
  expect with_token("new Sam", issued.text_at("token")).get("/accounts").status() == 200
  expect sam.get("/accounts").status() == 401
}

fn add_the_longest_name(pool: TestPool) {
  for (letters, status) in [(101, 400), (100, 201)] {
    body = json.object().put("name", "\u{e9}".repeat(letters)).put("kind", "carrier").finish()
    expect pool.post("parties", body).status() == status
  }

  expect pool.revision() == 13
}
