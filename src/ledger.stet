// A pool's parties and their balances, and the rules for changing them. Nothing here touches the
// database.
import error
import json { Json }
import maps
import sql { Row }
import unicode

pub const max_pallets = 1_000_000_000

// Each change loads all of a pool's parties, so there has to be a limit.
pub const max_parties = 1_000

pub type Pallets = Int where 1 <= it <= max_pallets
pub type Stock = Int where 0 <= it <= max_pallets

// Above zero, a party is owed that many pallets. Below zero, it owes them.
pub type Balance = Int where -max_pallets <= it <= max_pallets

pub type Kind = depot | carrier
pub Kind is Json

// Only a depot has a `stock`, and the time when its yard was last counted.
pub data Party { name: Text, balance: Balance = 0, stock: Stock?, counted_at: Moment? }
pub Party is Row

pub fn Party.kind(self) -> Kind {
  if @stock is none { :carrier } else { :depot }
}

// One party handed pallets to another, who then owes that many more.
pub data Transfer { from_id: Int, to_id: Int, pallets: Pallets, exchanged_at: Moment }
pub Transfer is Row

// The revision goes up with every change, so it tells whether a plan is still current.
pub data Pool { revision: Int = 0 }
pub Pool is Row

pub data Ledger { pool: Pool = Pool {}, parties: Map<Int, Party> = Map() }

pub fn Ledger.sums_to_zero(self) -> Bool { maps.sum(@parties, party => party.balance) == 0 }

// Every saved change goes through here, so these claims are proved for each `change` in the
// program.
pub fn Ledger.revise(edit self, change: pure fn(edit Ledger) fails error.Error) {
  claim if succeeds and (old self).sums_to_zero() { @sums_to_zero() }
  claim if succeeds { @pool.revision > old @pool.revision }

  change(edit self)
  @pool.revision += 1
}

// Adds a depot if there's a `stock`, and otherwise a carrier.
pub fn Ledger.add_party(edit self, name: Str, stock: Stock?, now: Moment) {
  claim every id: Int { @balance_of(id) == (old self).balance_of(id) }

  if @parties.size >= max_parties {
    fail error.conflict("the pool has as many parties as it may", code: "pool_full")
  }

  // A dispatcher tells parties apart by their names.
  key = unicode.name_key(name)
  if @parties.any((_, party) => unicode.name_key(party.name) == key) {
    fail error.conflict("the pool has a party of that name", code: "name_taken")
  }

  maps.add(edit @parties, Party { name, stock, counted_at: stock.map(_ => now) })
}

// Replaces a depot's stock with what has just been counted on its yard.
pub fn Ledger.count_yard(edit self, depot_id: Int, stock: Stock, now: Moment) {
  claim every id: Int { @balance_of(id) == (old self).balance_of(id) }

  edit depot = @parties.get(depot_id) else fail error.not_found()
  if depot.kind() != :depot {
    fail error.conflict("a carrier has no yard", code: "not_a_depot")
  }

  depot.stock = stock
  depot.counted_at = now
}

// Moves the balances of the transfer's two parties, and the stock of either that's a depot.
pub fn Ledger.record(edit self, transfer: Transfer) {
  claim every id: Int {
    if succeeds {
      @balance_of(id) == (old self).balance_of(id) + credit(transfer, id)
    }
  }

  claim if not (old @parties).has(transfer.from_id) or not (old @parties).has(transfer.to_id) {
    fails
  }

  error.check(
    transfer.from_id != transfer.to_id,
    "a transfer needs two different parties",
    code: "same_party",
  )
  giver = @party(transfer.from_id).after_receiving(-transfer.pallets, transfer.exchanged_at)
  taker = @party(transfer.to_id).after_receiving(transfer.pallets, transfer.exchanged_at)
  @parties[transfer.from_id] = giver
  @parties[transfer.to_id] = taker
}

spec fn Ledger.balance_of(self, id: Int) -> Int { @parties.get(id)?.balance else 0 }

// What a transfer should add to the balance of the party with this id.
spec fn credit(transfer: Transfer, id: Int) -> Int {
  if id == transfer.from_id {
    transfer.pallets
  } else if id == transfer.to_id {
    -transfer.pallets
  } else {
    0
  }
}

// A transfer with an outsider would have only one side in the pool, and break its zero sum.
fn Ledger.party(self, id: Int) -> Party {
  @parties.get(id)
    else fail error.new(422, "both parties have to be in the pool", code: "unknown_party")
}

// `pallets` is negative for the party that hands them over.
fn Party.after_receiving(self, pallets: Balance, exchanged_at: Moment) -> Party {
  var after = Party { ..copy self, balance: Balance.of(@balance - pallets) else fail too_many() }

  // An exchange from before the yard's last count is already in that count.
  if @stock is some(stock) and @counted_at is some(counted_at) and exchanged_at >= counted_at {
    if stock + pallets < 0 {
      fail error.conflict("the depot doesn't hold that many pallets", code: "not_enough_stock")
    }

    after.stock = Stock.of(stock + pallets) else fail too_many()
  }

  after
}

fn too_many() -> error.Error {
  error.conflict("a balance or a stock would pass a billion pallets", code: "too_many_pallets")
}
