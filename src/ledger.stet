// A pool's parties and their balances, and the rules for changing them. Nothing here touches the
// database.
import error
import json { Json }
import maps
import sql { Row }
import time
import ./names

pub const max_pallets = 1_000_000_000

// Each change loads all of a pool's parties, so there has to be a limit.
pub const max_parties = 1_000

// A transfer that's dated before this has a mistyped year. If it were taken for a late one, its
// pallets would stay in the giver's stock.
const earliest_exchange = time.parse("2000-01-01T00:00:00Z") else panic("it's a valid time")

pub type Pallets = Int where 1 <= it <= max_pallets
pub type Stock = Int where 0 <= it <= max_pallets

// Above zero, a party is owed that many pallets. Below zero, it owes them.
pub type Balance = Int where -max_pallets <= it <= max_pallets

pub type Kind = depot | carrier
pub Kind is Json

// Only a depot has a `stock`, and the time when its yard was last counted.
pub data Party {
  name: Text,
  balance: Balance = 0,
  stock: Stock?,
  counted_at: Moment?,
  retired: Bool = false,
}

pub Party is Row

pub fn Party.kind(self) -> Kind {
  if @stock is none { :carrier } else { :depot }
}

// One party handed pallets to another, who then owes that many more.
pub data Transfer { from_id: Int, to_id: Int, pallets: Pallets, exchanged_at: Moment }
pub Transfer is Row

// A transfer as a manager reports it. Only a late one needs its `exchanged_at`.
pub data NewTransfer { from_id: Int, to_id: Int, pallets: Pallets, exchanged_at: Moment? = none }
pub NewTransfer is Json

// The revision goes up with every change, so it tells whether a plan is still current.
// `changed_at` is the time of the latest change, and so during a change it's the time now.
pub data Pool { revision: Int = 0, changed_at: Moment = Moment.epoch() }
pub Pool is Row

pub data Ledger { pool: Pool = Pool {}, parties: Map<Int, Party> = Map() }

pub fn Ledger.sums_to_zero(self) -> Bool { maps.sum(@parties, party => party.balance) == 0 }

// People go by names, so two parties that shared one would be sent each other's trucks.
spec fn Ledger.names_differ(self) -> Bool {
  every a: Int, b: Int {
    if a != b and @parties.get(a) is some(one) and @parties.get(b) is some(other) {
      one.name != other.name
    }
  }
}

// A plan settles everyone and names no retired party, so those have to be settled already.
spec fn Ledger.retired_are_settled(self) -> Bool {
  every id: Int {
    if @parties.get(id) is some(party) and party.retired { party.balance == 0 }
  }
}

// Every saved change goes through here, so these claims are proved for each `change` in the
// program.
//
// Requests can get the pool's lock in another order than they read the `clock`, and a clock can be
// put back. So each change is dated after the last one, whatever the clock says. Otherwise a count
// could be dated before a transfer whose pallets it has just overwritten.
pub fn Ledger.revise<T: Owned>(
  edit self,
  clock: Moment,
  change: pure fn(edit Ledger) -> T fails error.Error,
) -> T {
  claim if succeeds and (old self).sums_to_zero() { @sums_to_zero() }
  claim if succeeds { @pool.revision == old @pool.revision + 1 }
  claim if succeeds { @pool.changed_at > old @pool.changed_at }

  // The pool's time only runs ahead of the clock by as much as it has to.
  claim if succeeds { @pool.changed_at == max(clock, old @pool.changed_at + 1us) }

  // No party is removed or renamed, and a depot never becomes a carrier, whose stock has no floor.
  claim every id: Int {
    if succeeds and (old @parties).get(id) is some(before) {
      @parties.get(id) is some(after)
        and after.name == before.name
        and (after.stock is none) == (before.stock is none)
    }
  }

  claim if succeeds and (old self).names_differ() { @names_differ() }
  claim if succeeds and (old self).retired_are_settled() { @retired_are_settled() }

  // All that can happen to a retired party is that it's brought back, just as it was.
  claim every id: Int {
    if succeeds and (old @parties).get(id) is some(before) and before.retired {
      @parties.get(id) is some(after) and after == Party { ..before, retired: after.retired }
    }
  }

  now = max(clock, @pool.changed_at + 1us)
  if now == @pool.changed_at { panic("the pool's last change is at the very end of time") }

  @pool.changed_at = now
  @pool.revision += 1
  change(edit self)
}

// Adds a depot if there's a `stock`, and otherwise a carrier.
pub fn Ledger.add_party(edit self, name: Str, stock: Stock?) {
  claim every id: Int { @balance_of(id) == (old self).balance_of(id) }
  claim if succeeds {
    @parties.size == old @parties.size + 1 and any _, party in @parties {
      party.name == name and party.stock == stock and not party.retired
    }
  }

  // No other party changes, so no yard is taken to have been counted.
  claim every id: Int {
    if (old @parties).get(id) is some(party) { @parties.get(id) == party }
  }

  // It's refused only if the pool is full or the name is taken.
  claim succeeds
    == (old @parties.size < 1_000
      and every _, party in old @parties { names.key(party.name) != names.key(name) })

  if @parties.size >= max_parties {
    fail error.conflict("the pool has as many parties as it may", code: "pool_full")
  }

  // A dispatcher tells parties apart by their names.
  key = names.key(name)
  if @parties.any((_, party) => names.key(party.name) == key) {
    fail error.conflict("the pool has a party of that name", code: "name_taken")
  }

  maps.add(edit @parties, Party { name, stock, counted_at: stock.map(_ => @pool.changed_at) })
}

// Replaces a depot's stock with what has just been counted on its yard.
pub fn Ledger.count_yard(edit self, depot_id: Int, stock: Stock) {
  claim every id: Int { @balance_of(id) == (old self).balance_of(id) }
  claim every id: Int { id == depot_id or @parties.get(id) == (old @parties).get(id) }
  claim succeeds
    == ((old @parties).get(depot_id) is some(party)
      and party.stock is not none
      and not party.retired)
  claim if succeeds {
    @parties.get(depot_id) is some(depot)
      and depot.stock == stock
      and depot.counted_at == @pool.changed_at
  }

  edit depot = @parties.get(depot_id) else fail error.not_found()
  if depot.retired { fail party_retired() }
  if depot.kind() != :depot {
    fail error.conflict("a carrier has no yard", code: "not_a_depot")
  }

  depot.stock = stock
  depot.counted_at = @pool.changed_at
}

// A party is `in_open_run` if it gives or takes in an unconfirmed movement of one.
pub fn Ledger.retire(edit self, party_id: Int, in_open_run: Bool) {
  claim every id: Int { id == party_id or @parties.get(id) == (old @parties).get(id) }
  claim succeeds
    == ((old @parties).get(party_id) is some(party) and party.balance == 0 and not in_open_run)
  claim if succeeds {
    (old @parties).get(party_id) is some(before)
      and @parties.get(party_id) == Party { ..before, retired: true }
  }

  edit party = @parties.get(party_id) else fail error.not_found()
  if party.balance != 0 {
    fail error.conflict("the party still owes or is owed pallets", code: "not_settled")
  }

  if in_open_run {
    fail error.conflict("an open run still has a movement for the party", code: "in_open_run")
  }

  party.retired = true
}

pub fn Ledger.bring_back(edit self, party_id: Int) {
  claim every id: Int { id == party_id or @parties.get(id) == (old @parties).get(id) }
  claim succeeds == (old @parties).has(party_id)
  claim if succeeds {
    (old @parties).get(party_id) is some(before)
      and @parties.get(party_id) == Party { ..before, retired: false }
  }

  edit party = @parties.get(party_id) else fail error.not_found()
  party.retired = false
}

// Moves the balances of the transfer's two parties, and the stock of either that's a depot.
// Returns the transfer to save.
pub fn Ledger.record(edit self, new: NewTransfer) -> Transfer {
  claim every id: Int {
    if succeeds {
      @balance_of(id) == (old self).balance_of(id) + credit(result, id)
    }
  }

  claim if not (old @parties).has(new.from_id) or not (old @parties).has(new.to_id) { fails }
  claim if fails { @parties == old @parties }

  // A fair transfer is accepted, and no other is. A reported time has to be in 2000 or later.
  spec now = (old @pool).changed_at
  spec at = new.exchanged_at else now
  claim succeeds
    == (at <= now
      and (new.exchanged_at is none or at >= Moment.from_seconds(946_684_800))
      and new.from_id != new.to_id
      and (old @parties).get(new.from_id)?.retired == false
      and (old @parties).get(new.to_id)?.retired == false
      and (old self).has_room(new.from_id, -new.pallets, at)
      and (old self).has_room(new.to_id, new.pallets, at))

  NewTransfer { from_id, to_id, pallets, .. } = new
  if new.exchanged_at is some(reported) {
    error.check(reported >= earliest_exchange, "exchanged_at is before 2000", code: "too_old")
  }

  exchanged_at = new.exchanged_at else @pool.changed_at
  error.check(exchanged_at <= @pool.changed_at, "exchanged_at is in the future", code: "in_future")
  error.check(from_id != to_id, "a transfer needs two different parties", code: "same_party")

  if @is_retired(from_id) or @is_retired(to_id) {
    are_in_pool = @parties.has(from_id) and @parties.has(to_id)
    fail if are_in_pool { party_retired() } else { unknown_party() }
  }

  giver = @party(from_id).after_receiving(-pallets, exchanged_at)
  taker = @party(to_id).after_receiving(pallets, exchanged_at)
  @parties[from_id] = giver
  @parties[to_id] = taker
  Transfer { from_id, to_id, pallets, exchanged_at }
}

spec fn Ledger.balance_of(self, id: Int) -> Int { @parties.get(id)?.balance else 0 }

// What a transfer should add to the balance of the party with this id.
spec fn credit(transfer: Transfer, id: Int) -> Int {
  if id == transfer.from_id {
    transfer.pallets
  } else if id == transfer.to_id {
    -transfer.pallets
  } else {
    0
  }
}

// The party is in the pool, and its balance and stock would stay in range after it got `pallets`.
spec fn Ledger.has_room(self, id: Int, pallets: Int, at: Moment) -> Bool {
  party = @parties.get(id) else return false
  if not -1_000_000_000 <= party.balance - pallets <= 1_000_000_000 { return false }

  stock = party.stock else return true
  counted_at = party.counted_at else return true
  at < counted_at or 0 <= stock + pallets <= 1_000_000_000
}

fn Ledger.party(self, id: Int) -> Party { @parties.get(id) else fail unknown_party() }

fn Ledger.is_retired(self, id: Int) -> Bool { @parties.get(id)?.retired == true }

// `pallets` is negative for the party that hands them over.
fn Party.after_receiving(self, pallets: Balance, exchanged_at: Moment) -> Party {
  var after = Party { ..copy self, balance: Balance.of(@balance - pallets) else fail too_many() }

  // An exchange from before the yard's last count is already in that count.
  if @stock is some(stock) and @counted_at is some(counted_at) and exchanged_at >= counted_at {
    if stock + pallets < 0 {
      fail error.conflict("the depot doesn't hold that many pallets", code: "not_enough_stock")
    }

    after.stock = Stock.of(stock + pallets) else fail too_many()
  }

  after
}

// A transfer with an outsider would have only one side in the pool, and break its zero sum.
fn unknown_party() -> error.Error {
  error.new(422, "both parties have to be in the pool", code: "unknown_party")
}

fn party_retired() -> error.Error {
  error.conflict("a retired party has to be brought back first", code: "party_retired")
}

fn too_many() -> error.Error {
  error.conflict("a balance or a stock would pass a billion pallets", code: "too_many_pallets")
}
