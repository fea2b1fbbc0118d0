// A client for one pool's routes, and the pools that scenes begin with.
import json { Json }
import server/scenarios { Reply, TestClient }

// A pool, as its manager calls it.
pub data TestPool { manager: TestClient, path: Text }

pub fn add_pool(manager: TestClient, name: Str = "North") -> TestPool {
  id = manager.post("/pools", json.object().put("name", name).finish()).int_at("id")
  TestPool { manager, path: "/pools/{id}" }
}

pub fn TestPool.called_by(self, caller: TestClient) -> TestPool {
  TestPool { manager: caller, path: @path }
}

pub fn TestPool.with_key(self, key: Str) -> TestPool {
  @called_by(@manager.with_header("idempotency-key", key))
}

pub fn TestPool.get(self, rest: Str) -> Reply { @manager.get("{@path}/{rest}") }
pub fn TestPool.post(self, rest: Str, body: Str) -> Reply { @manager.post("{@path}/{rest}", body) }

data ListedPool is Json { id: Int, revision: Int }

// This reads the list of pools, since a refused plan has no revision.
pub fn TestPool.revision(self) -> Int {
  pools = json.decode<List<ListedPool>>(@manager.get("/pools").json_at("items"))
  (pools.first_where(pool => "/pools/{pool.id}" == @path) else panic("it's listed")).revision
}

// Everything that a transfer or a count would change.
pub fn TestPool.ledger(self) -> (Int, List<ListedParty>, List<ListedTransfer>) {
  (@revision(), @parties(), @transfers())
}

// ## Parties

pub fn TestPool.add_depot(self, name: Str, stock: Int) -> Int {
  body = json.object().put("name", name).put("kind", "depot").put("stock", stock).finish()
  @post("parties", body).int_at("id")
}

pub fn TestPool.add_carrier(self, name: Str) -> Int {
  @post("parties", json.object().put("name", name).put("kind", "carrier").finish()).int_at("id")
}

pub fn TestPool.count_yard(self, depot_id: Int, stock: Int) -> Reply {
  @manager.put("{@path}/parties/{depot_id}/stock", json.object().put("stock", stock).finish())
}

pub fn TestPool.set_retired(self, id: Int, retired: Bool) -> Reply {
  @manager.put("{@path}/parties/{id}/retired", json.object().put("retired", retired).finish())
}

pub data ListedParty {
  id: Int,
  balance: Int,
  stock: Int? = none,
  counted_at: Moment? = none,
  retired: Bool,
}

pub ListedParty is Json

pub fn TestPool.parties(self, query: Str = "?all=true") -> List<ListedParty> {
  json.decode<List<ListedParty>>(@get("parties{query}").json_at("items"))
}

pub fn TestPool.balances(self) -> List<Int> {
  listed = @get("parties")
  List.filled_by(listed.int_at("items.size"), i => listed.int_at("items.{i}.balance"))
}

pub fn TestPool.stock(self, position: Int) -> Int {
  @get("parties").int_at("items.{position}.stock")
}

// ## Transfers

// The clock starts on 2027-03-01, so this is before any yard's count.
pub const last_month: Str = "2027-02-10T08:00:00Z"

pub fn TestPool.transfer(self, from_id: Int, to_id: Int, pallets: Int, at: Str? = none) -> Reply {
  var body = json.object().put("from_id", from_id).put("to_id", to_id).put("pallets", pallets)
  if at is some(exchanged_at) { body = body.put("exchanged_at", exchanged_at) }
  @post("transfers", body.finish())
}

pub data ListedTransfer { from_id: Int, to_id: Int, pallets: Int, exchanged_at: Moment }

pub ListedTransfer is Json

pub fn TestPool.transfers(self) -> List<ListedTransfer> {
  json.decode<List<ListedTransfer>>(@get("transfers").json_at("items"))
}

// ## Plans and runs

// Each of the plan's movements, as in "Leeds>Swift 10".
pub fn TestPool.movements(self) -> List<Text> {
  plan = @get("plan")
  List.filled_by(plan.int_at("movements.size"), i => {
    at = "movements.{i}"
    "{plan.text_at("{at}.from")}>{plan.text_at("{at}.to")} {plan.int_at("{at}.pallets")}"
  })
}

pub data ListedMovement is Json {
  step: Int,
  from_id: Int,
  from: Text,
  to_id: Int,
  to: Text,
  pallets: Int,
  delivered: Int? = none,
  transfer_id: Int? = none,
}

pub data ListedBalance { id: Int, name: Text, balance: Int }

pub data ListedRun is Json {
  id: Int,
  opened_at: Moment,
  revision: Int,
  status: Text,
  movements: List<ListedMovement>,
  carried: List<ListedBalance>,
}

pub fn run_in(reply: Reply) -> ListedRun { json.decode_strict<ListedRun>(reply.body) }
pub fn TestPool.run(self, id: Int) -> ListedRun { run_in(@get("runs/{id}")) }

pub fn TestPool.open_run(self, body: Str = `{}`) -> ListedRun {
  reply = @post("runs", body)
  expect reply.status() == 201
  run_in(reply)
}

pub fn ListedRun.trips(self) -> List<Text> {
  @movements.map(it => "{it.from}>{it.to} {it.pallets}")
}

pub fn ListedRun.balances(self) -> List<Text> { @carried.map(it => "{it.name} {it.balance}") }

pub fn TestPool.sheet(self, run_id: Int) -> Reply { @get("runs/{run_id}/sheet.csv") }

pub fn TestPool.confirm(self, run_id: Int, step: Int, body: Str = `{}`) -> Reply {
  @post("runs/{run_id}/movements/{step}/confirm", body)
}

pub fn TestPool.close(self, run_id: Int) -> Reply { @post("runs/{run_id}/close", "") }

// ## Pools to begin with

// The depots Leeds (1), which holds 100, and York (2), and the carrier Dart (3).
pub fn add_fresh_pool(manager: TestClient) -> TestPool {
  pool = add_pool(manager)
  _ = (pool.add_depot("Leeds", 100), pool.add_depot("York", 0), pool.add_carrier("Dart"))
  pool
}

// A pool in which York owes 60 pallets and holds 25. The ids are 1 to 4 in a server's first pool.
pub fn add_short_pool(manager: TestClient) -> TestPool {
  pool = add_pool(manager)
  (leeds, york, hull) =
    (pool.add_depot("Leeds", 100), pool.add_depot("York", 0), pool.add_depot("Hull", 100))
  swift = pool.add_carrier("Swift")
  _ = pool.transfer(leeds, york, 40)
  _ = pool.transfer(hull, york, 20)
  _ = pool.transfer(leeds, swift, 10)
  _ = pool.count_yard(york, 25)
  pool
}

// Leeds (1) is owed 15 pallets by Swift (3). York (2) is settled, and so is Dart (4), by run 1.
pub fn add_pool_with_dart(manager: TestClient) -> TestPool {
  pool = add_pool(manager)
  (leeds, _) = (pool.add_depot("Leeds", 100), pool.add_depot("York", 30))
  (swift, dart) = (pool.add_carrier("Swift"), pool.add_carrier("Dart"))
  _ = pool.transfer(leeds, dart, 20)
  _ = pool.confirm(pool.open_run().id, 1)
  _ = pool.transfer(leeds, swift, 15)
  pool
}
