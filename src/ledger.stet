// A pool's parties and their balances, and the rules for changing them. Nothing here touches the
// database.
import error
import json { Json }
import maps
import sql { Row }
import unicode

pub const max_pallets = 1_000_000_000

// Each change loads all of a pool's parties, so there has to be a limit.
pub const max_parties = 1_000

pub type Stock = Int where 0 <= it <= max_pallets

// Above zero, a party is owed that many pallets. Below zero, it owes them.
pub type Balance = Int where -max_pallets <= it <= max_pallets

pub type Kind = depot | carrier
pub Kind is Json

// Only a depot has a `stock`, and the time when its yard was last counted.
pub data Party { name: Text, balance: Balance = 0, stock: Stock?, counted_at: Moment? }
pub Party is Row

pub fn Party.kind(self) -> Kind {
  if @stock is none { :carrier } else { :depot }
}

// The revision goes up with every change, so it tells whether a plan is still current.
pub data Pool { revision: Int = 0 }
pub Pool is Row

pub data Ledger { pool: Pool = Pool {}, parties: Map<Int, Party> = Map() }

pub fn Ledger.sums_to_zero(self) -> Bool { maps.sum(@parties, party => party.balance) == 0 }

// Every saved change goes through here, so these claims are proved for each `change` in the
// program.
pub fn Ledger.revise(edit self, change: pure fn(edit Ledger) fails error.Error) {
  claim if succeeds and (old self).sums_to_zero() { @sums_to_zero() }
  claim if succeeds { @pool.revision > old @pool.revision }

  change(edit self)
  @pool.revision += 1
}

// Adds a depot if there's a `stock`, and otherwise a carrier.
pub fn Ledger.add_party(edit self, name: Str, stock: Stock?, now: Moment) {
  if @parties.size >= max_parties {
    fail error.conflict("the pool has as many parties as it may", code: "pool_full")
  }

  // A dispatcher tells parties apart by their names.
  key = unicode.name_key(name)
  if @parties.any((_, party) => unicode.name_key(party.name) == key) {
    fail error.conflict("the pool has a party of that name", code: "name_taken")
  }

  maps.add(edit @parties, Party { name, stock, counted_at: stock.map(_ => now) })
}
