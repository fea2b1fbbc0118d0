// Generated histories, in which the server is compared with a plain diary after each action. The
// diary shares no code with the server, so that one slip can't change both.
import csv
import json
import time
import server/scenarios { kill, start, wait }
import ./helpers/server { add_manager, back_up, refusal_of, restore, with_server }
import ./helpers/test_pool {
  ListedBalance, ListedMovement, ListedRun, ListedTransfer, TestPool, add_pool, last_month, run_in,
}
import /src/main

with main

// Parties 1 and 2 are depots, and 3 and 4 are carriers.
type PartyId = Int where 1 <= it <= 4
type DepotId = Int where 1 <= it <= 2
type FewPallets = Int where 1 <= it <= 6
type HoursLate = Int where 0 <= it <= 3
type Year = Int where 0 <= it <= 9999

// ## The diary

// A model that keeps no totals. It works each one out from all that has been reported.
data Diary {
  transfers: List<ListedTransfer> = [],
  counts: Map<Int, (Int, Moment)> = Map(),
  retired: Set<Int> = Set(),
}

const model_names: List<Text> = ["Leeds", "York", "Swift", "=Rapid"]

// Adds the four parties to an empty pool. Each depot holds four pallets.
fn begin_diary(pool: TestPool) -> Diary {
  var diary = Diary {}
  for name in model_names[..2] { diary.counts[pool.add_depot(name, 4)] = (4, Clock.now()) }
  for name in model_names[2..] { _ = pool.add_carrier(name) }
  diary
}

fn id_named(cell: Str) -> Int {
  1 + (model_names.find(csv.unescape_formula(cell)) else panic("no party has that name"))
}

fn Diary.received(self, id: Int, since: Moment = Moment.epoch()) -> Int {
  recent = @transfers.filter(transfer => transfer.exchanged_at >= since)
  recent.filter(transfer => transfer.to_id == id).sum(transfer => transfer.pallets)
    - recent.filter(transfer => transfer.from_id == id).sum(transfer => transfer.pallets)
}

fn Diary.stock(self, id: Int) -> Int? {
  (count, counted_at) = try @counts.get(id)
  count + @received(id, counted_at)
}

// Sends the transfer with `at` as its time, and adds it to the diary if it should be accepted.
fn Diary.report(edit self, pool: TestPool, transfer: ListedTransfer, at: Str?) {
  ListedTransfer { from_id, to_id, pallets, exchanged_at } = transfer
  var after = copy self
  after.transfers.push(transfer)
  is_possible = from_id != to_id and "{exchanged_at}" >= "2000" and exchanged_at <= Clock.now()
  is_overdrawn = (after.stock(from_id) else 0) < 0
  is_retired = @retired.has(from_id) or @retired.has(to_id)

  revision = pool.revision()
  reply = pool.transfer(from_id, to_id, pallets, at)
  status = reply.status()
  expect status
    == if not is_possible { 400 } else if is_retired or is_overdrawn { 409 } else { 201 }
  if status == 409 {
    expect (reply.text_at("code") == "party_retired") == is_retired
  }

  expect pool.revision() == revision + if status == 201 { 1 } else { 0 }
  if status == 201 { self = after }
}

// Sends the count, and adds it to the diary if it should be accepted.
fn Diary.count(edit self, pool: TestPool, depot_id: Int, stock: Int) {
  reply = pool.count_yard(depot_id, stock)
  if @retired.has(depot_id) {
    expect refusal_of(reply) == "409 party_retired"
    return
  }

  expect reply.status() == 200
  @counts[depot_id] = (stock, Clock.now())
}

// The same for retiring a party or bringing it back.
fn Diary.set_retired(edit self, pool: TestPool, id: Int, retired: Bool, runs: [ListedRun] = []) {
  trucks = runs
    .filter(run => run.status == "open")
    .flat_map(run => run.movements.filter(it => it.transfer_id is none))
  (revision, was_retired) = (pool.revision(), @retired.has(id))
  reply = pool.set_retired(id, retired)
  if retired and @received(id) != 0 {
    expect refusal_of(reply) == "409 not_settled"
  } else if retired and trucks.any(truck => truck.from_id == id or truck.to_id == id) {
    expect refusal_of(reply) == "409 in_open_run"
  } else {
    expect reply.status() == 200
    if retired { @retired.add(id) } else { @retired.retain(other => other != id) }
  }

  expect pool.revision() == revision + if @retired.has(id) == was_retired { 0 } else { 1 }
  expect pool.parties("").map(party => party.id) == [1, 2, 3, 4].filter(it => not @retired.has(it))
}

fn expect_parties_to_agree(pool: TestPool, diary: Diary) {
  expect pool.parties().map(party => (party.balance, party.stock, party.retired))
    == [1, 2, 3, 4].map(id => (-diary.received(id), diary.stock(id), diary.retired.has(id)))
}

// Sends the trucks by the plan's JSON, and expects the CSV's names and ids to say the same. While a
// run is open, the CSV has to be refused instead.
fn expect_plan_to_settle(pool: TestPool, diary: Diary, has_open_run: Bool = false) {
  (plan, sheet) = (pool.get("plan"), pool.get("plan.csv"))
  if has_open_run { expect refusal_of(sheet) == "409 run_open" }

  short = [1, 2].filter(id => (diary.stock(id) else 0) < diary.received(id))
  if not short.is_empty() {
    expect plan.status() == 409 and sheet.status() == 409
    expect has_open_run or sheet.body == plan.body
    expect List.filled_by(plan.int_at("depots.size"), i => plan.int_at("depots.{i}.id")) == short
    return
  }

  movements = json.decode<List<ListedMovement>>(plan.json_at("movements"))
  if not has_open_run {
    rows = csv.rows(sheet.body, ',')[1..]
    expect rows.size == movements.size
    for i, row in rows {
      ListedMovement { step, from_id, to_id, pallets, .. } = movements[i]
      expect id_named(row[1]) == from_id and id_named(row[2]) == to_id
      expect row[0] == "{step}" and row[3..] == ["{pallets}", "{from_id}", "{to_id}"]
    }
  }

  var after = copy diary
  for i, movement in movements {
    ListedMovement { step, from_id, to_id, pallets, .. } = movement
    expect step == i + 1 and not diary.retired.has(from_id) and not diary.retired.has(to_id)
    after.transfers.push(ListedTransfer { from_id, to_id, pallets, exchanged_at: Clock.now() })
    expect (after.stock(from_id) else 0) >= 0
  }

  expect [1, 2, 3, 4].all(id => after.received(id) == 0)
}

// ## Histories without runs

type Action =
  | hand_over(from_id: PartyId, to_id: PartyId, pallets: FewPallets, hours_late: HoursLate)
  | mistype_year(from_id: PartyId, to_id: PartyId, pallets: FewPallets, year: Year)
  | count(depot_id: DepotId, stock: FewPallets)
  | set_retired(id: PartyId, retired: Bool)
  | restart
  | lose_last_change

test "the server agrees with a plain diary of transfers and counts" (actions: [Action; 12]) {
  set_time_limit(5m)
  with_server(() => {
    pool = add_pool(add_manager("ann"))
    var diary = begin_diary(pool)

    back_up()
    var backed_up = copy diary
    for action in actions {
      wait(1h)
      if action is not :restart | :lose_last_change {
        back_up()
        backed_up = diary
      }

      match action {
        :hand_over(from_id, to_id, pallets, hours_late) => {
          // A late transfer falls between two earlier actions.
          exchanged_at = Clock.now() - if hours_late == 0 { 0s } else { 1h * hours_late - 30m }
          at: Text? = if hours_late == 0 { none } else { "{exchanged_at}" }
          diary.report(pool, ListedTransfer { from_id, to_id, pallets, exchanged_at }, at)
        }
        :mistype_year(from_id, to_id, pallets, year) => {
          at = "{year.zero_pad(4)}-01-07T10:00:00Z"
          exchanged_at = time.parse(at) else panic("every year has that day")
          diary.report(pool, ListedTransfer { from_id, to_id, pallets, exchanged_at }, at)
        }
        :count(depot_id, stock) => diary.count(pool, depot_id, stock)
        :set_retired(id, retired) => diary.set_retired(pool, id, retired)
        :restart => {
          kill()
          start([])
        }
        :lose_last_change => {
          restore()
          diary = backed_up
        }
      }

      expect_parties_to_agree(pool, diary)
      expect_plan_to_settle(pool, diary)
    }
  })
}

// ## Histories with runs

type RunAction =
  | hand_over(from_id: PartyId, to_id: PartyId, pallets: FewPallets)
  | count(depot_id: DepotId, stock: FewPallets)
  | open
  | confirm(step: PartyId)
  | deliver(step: DepotId, pallets: FewPallets)
  | close
  | set_retired(id: PartyId, retired: Bool)
  | settle_and_retire(id: PartyId)
  | restart

// Passes a party's balance to another, by a late transfer that moves no stock.
fn Diary.settle(edit self, pool: TestPool, id: Int) {
  (owes, other) = (@received(id), 1 + id % 4)
  if owes == 0 { return }

  (from_id, to_id) = if owes > 0 { (id, other) } else { (other, id) }
  exchanged_at = time.parse(last_month) else panic("it's a valid time")
  @report(pool, ListedTransfer { from_id, to_id, pallets: owes.abs(), exchanged_at }, last_month)
}

// What a party would hand over in a run that was opened now.
fn Diary.due(self, id: Int) -> Int {
  owes = max(@received(id), 0)
  min(owes, @stock(id) else owes)
}

fn taken_from(movements: [ListedMovement], id: Int) -> Int {
  movements.filter(movement => movement.from_id == id).sum(movement => movement.pallets)
}

// Opens a run if there should be one, and checks it against the diary.
fn Diary.open_run(self, pool: TestPool, edit runs: List<ListedRun>) {
  reply = pool.post("runs", `{}`)
  if runs.any(run => run.status == "open") {
    expect refusal_of(reply) == "409 run_open"
    return
  }

  if [1, 2, 3, 4].all(id => @due(id) == 0) {
    expect refusal_of(reply) == "409 nothing_to_move"
    return
  }

  run = run_in(reply)
  var carried = List<ListedBalance>()
  for id in 1..=4 {
    gets = run.movements.filter(movement => movement.to_id == id).sum(movement => movement.pallets)
    expect taken_from(run.movements, id) == @due(id) and gets <= max(-@received(id), 0)
    balance = -@received(id) + @due(id) - gets
    if @retired.has(id) {
      expect taken_from(run.movements, id) == 0 and gets == 0 and balance == 0
    }

    if balance != 0 {
      carried.push(ListedBalance { id, name: model_names[id - 1], balance })
    }
  }

  expect run.carried == carried and run.revision == pool.revision() and run.status == "open"
  runs.push(run)
}

// Sends the confirmation, and adds it to the diary and the run if it should be accepted.
fn Diary.confirm(edit self, pool: TestPool, edit run: ListedRun, step: Int, short: Int?) {
  body = if short is some(pallets) { json.object().put("pallets", pallets).finish() } else { "\{}" }
  reply = pool.confirm(run.id, step, body)
  if step > run.movements.size {
    expect reply.status() == 404
    return
  }

  ListedMovement { from_id, to_id, pallets: planned, transfer_id, .. } = run.movements[step - 1]
  pallets = short else planned
  if transfer_id is not none {
    expect refusal_of(reply) == "409 already_confirmed"
  } else if run.status == "closed" {
    expect refusal_of(reply) == "409 run_closed"
  } else if pallets > planned {
    expect refusal_of(reply) == "409 more_than_planned"
  } else if @stock(from_id) is some(stock) and stock < pallets {
    expect refusal_of(reply) == "409 not_enough_stock"
  } else {
    expect reply.status() == 201
    @transfers.push(ListedTransfer { from_id, to_id, pallets, exchanged_at: Clock.now() })
    run.movements[step - 1].delivered = pallets
    run.movements[step - 1].transfer_id = reply.int_at("id")
    if run.movements.all(movement => movement.transfer_id is not none) { run.status = "closed" }
  }
}

fn expect_sheet_to_be_safe(pool: TestPool, diary: Diary, run: ListedRun) {
  sheet = pool.sheet(run.id)
  left = run.movements.filter(movement => movement.transfer_id is none)
  expect run.status == "closed"
    or not left.any(it => diary.retired.has(it.from_id) or diary.retired.has(it.to_id))

  short =
    [1, 2].map(id => (id, taken_from(left, id) - (diary.stock(id) else 0))).filter(it => it.1 > 0)
  if run.status == "closed" {
    expect refusal_of(sheet) == "409 run_closed"
  } else if short.is_empty() {
    expect csv.rows(sheet.body, ',')[1..].map(row => [row[0], row[3], row[4], row[5]])
      == left.map(it => ["{it.step}", "{it.pallets}", "{it.from_id}", "{it.to_id}"])
  } else {
    expect refusal_of(sheet) == "409 not_enough_stock"
    expect short == List.filled_by(sheet.int_at("depots.size"), i => {
      (sheet.int_at("depots.{i}.id"), sheet.int_at("depots.{i}.short_by"))
    })
  }
}

test "runs agree with the diary, whatever is recorded while they're open" (
  owed: [FewPallets; 3],
  actions: [RunAction; 12],
) {
  set_time_limit(5m)
  with_server(() => {
    pool = add_pool(add_manager("ann"))
    var diary = begin_diary(pool), runs = List<ListedRun>()

    // Both depots begin in debt, and may be short.
    exchanged_at = time.parse(last_month) else panic("it's a valid time")
    for i, (from_id, to_id) in [(3, 1), (4, 1), (4, 2)] {
      diary.report(
        pool,
        ListedTransfer { from_id, to_id, pallets: owed[i], exchanged_at },
        last_month,
      )
    }

    diary.open_run(pool, edit runs)
    for action in actions {
      wait(1h)
      latest = runs.size - 1
      match action {
        :hand_over(from_id, to_id, pallets) => diary.report(
          pool,
          ListedTransfer { from_id, to_id, pallets, exchanged_at: Clock.now() },
          none,
        )
        :count(depot_id, stock) => diary.count(pool, depot_id, stock)
        :set_retired(id, retired) => diary.set_retired(pool, id, retired, runs)
        :settle_and_retire(id) => {
          diary.settle(pool, id)
          diary.set_retired(pool, id, true, runs)
        }
        :open => diary.open_run(pool, edit runs)
        :confirm(step) => diary.confirm(pool, edit runs[latest], step, none)
        :deliver(step, pallets) => diary.confirm(pool, edit runs[latest], step, pallets)
        :close => {
          runs[latest].status = "closed"
          expect run_in(pool.close(runs[latest].id)) == runs[latest]
        }
        :restart => {
          kill()
          start([])
        }
      }

      expect_parties_to_agree(pool, diary)
      expect pool.transfers().size == diary.transfers.size
      expect runs.map(run => pool.run(run.id)) == runs
      expect_sheet_to_be_safe(pool, diary, runs[runs.size - 1])
      expect_plan_to_settle(pool, diary, runs.any(run => run.status == "open"))

      // A dispatcher is never offered two files at once.
      files = runs.map(run => pool.sheet(run.id)) + [pool.get("plan.csv")]
      expect files.count(file => file.status() == 200) <= 1
    }
  })
}
