// These tests run the real server beside an empty database, on a simulated network and clock.
import json
import keys { FakeKeys }
import tasks
import server/db { Schema }
import server/scenarios {
  Reply, TestClient, anonymous, as_user, becomes_true, day, kill, start, wait,
}
import server/test_db

with scenarios

const admin_token: Str = "the admin's token for tests"

// The test database accepts any client, so its password is empty.
with Keys, KeyChecks =
  FakeKeys.with_keys([("DATABASE_URL", "".bytes), ("ADMIN_TOKEN", admin_token.bytes)])

fn with_server(scene: fn()) { test_db.run(main, database.Migrations.steps, scene) }

fn with_token(name: Str, token: Str) -> TestClient {
  as_user(name).with_header("authorization", "Bearer {token}")
}

fn admin() -> TestClient { with_token("admin", admin_token) }

fn add_manager(name: Str) -> TestClient {
  body = json.object().text("name", name).text("role", "manager").finish()
  id = admin().post("/accounts", body).int_at("id")
  with_token(name, admin().post("/accounts/{id}/token", "").text_at("token"))
}

// A pool, as its manager calls it.
data TestPool { manager: TestClient, path: Text }

fn add_pool(manager: TestClient, name: Str = "North") -> TestPool {
  id = manager.post("/pools", json.object().put("name", name).finish()).int_at("id")
  TestPool { manager, path: "/pools/{id}" }
}

fn TestPool.get(self, rest: Str) -> Reply { @manager.get("{@path}/{rest}") }
fn TestPool.post(self, rest: Str, body: Str) -> Reply { @manager.post("{@path}/{rest}", body) }

fn TestPool.add_depot(self, name: Str, stock: Int) -> Int {
  body = json.object().put("name", name).put("kind", "depot").put("stock", stock).finish()
  @post("parties", body).int_at("id")
}

fn TestPool.add_carrier(self, name: Str) -> Int {
  @post("parties", json.object().put("name", name).put("kind", "carrier").finish()).int_at("id")
}

test "only staff hand out tokens, and a new token ends the last one" {
  with_server(() => {
    ann = add_manager("ann")
    expect ann.post("/pools", `{"name":"North"}`).status() == 201
    expect anonymous().post("/pools", `{"name":"North"}`).status() == 401
    expect ann.post("/accounts/2/token", "").status() == 403
    expect admin().post("/accounts/2/token", "").status() == 201
    expect ann.post("/pools", `{"name":"South"}`).status() == 401
  })
}

test "a pool needs a name" {
  with_server(() => {
    ann = add_manager("ann")
    expect ann.post("/pools", `{"name":"North"}`).text_at("name") == "North"
    for body in [`{}`, `{"name":""}`, `{"name":"  "}`, `{"name":"a\nb"}`, `{"name":"a\u0000"}`] {
      expect ann.post("/pools", body).status() == 400
    }
  })
}

test "a pool lists its depots and carriers, and only to its manager" {
  with_server(() => {
    (pool, bo) = (add_pool(add_manager("ann")), add_manager("bo"))
    (leeds, swift) = (pool.add_depot("Leeds", 40), pool.add_carrier("Swift"))

    listed = pool.get("parties")
    expect listed.int_at("items.0.id") == leeds and listed.text_at("items.0.kind") == "depot"
    expect listed.int_at("items.0.stock") == 40
    expect listed.json_at("items.1") == `{"id":2,"name":"Swift","kind":"carrier","balance":0}`
    expect swift == 2 and listed.int_at("items.size") == 2

    expect pool.manager.get("/pools").int_at("items.size") == 1
    expect bo.get("/pools").int_at("items.size") == 0
    expect bo.get("{pool.path}/parties").status() == 404
    expect bo.post("{pool.path}/parties", `{"name":"Rogue","kind":"carrier"}`).status() == 404
  })
}

test "only a depot has a stock, and it can't be negative" {
  with_server(() => {
    pool = add_pool(add_manager("ann"))
    expect pool.post("parties", `{"name":"Leeds","kind":"depot"}`).status() == 400
    expect pool.post("parties", `{"name":"Leeds","kind":"depot","stock":-1}`).status() == 400
    expect pool.post("parties", `{"name":"Swift","kind":"carrier","stock":0}`).status() == 400
    expect pool.get("parties").int_at("items.size") == 0
  })
}

test "when one name is added to a pool twice at once, only one is kept" {
  with_server(() => {
    pool = add_pool(add_manager("ann"))
    bodies = [`{"name":"Swift","kind":"carrier"}`, `{"name":" SWIFT","kind":"carrier"}`]
    statuses = tasks.map_index(2, i => pool.post("parties", bodies[i]).status())
    expect statuses.sorted() == [201, 409]
    expect add_pool(pool.manager, "South").post("parties", bodies[0]).status() == 201
  })
}
