// The routes for a pool's depots and carriers.
import error
import json { Json }
import maps
import sql { Row }
import server/auth
import server/db { Tx }
import server/http { Created, SignedIn }
import server/row_ids { Id }
import server/verbs { Verbs }
import ./access { Parties }
import ./callers { Bearer }
import ./ledger { Kind, Party, Stock }
import ./ledger_store { Amendment }
import ./names { Name }
import ./pools
import ./run_store
import ./writers { Writer }

pub fn add_routes(edit router: http.Router<Bearer>) {
  router.change("POST /pools/:pool_id/parties", add_party)
  router.query("GET /pools/:pool_id/parties", list_parties)
  router.change("PUT /pools/:pool_id/parties/:id/stock", count_yard)
  router.change("PUT /pools/:pool_id/parties/:id/retired", set_retired)
}

pub data StoredParty is Row { id: Int, party: Party }

pub fn in_pool(edit tx: Tx, manager: auth.Owner, pool_id: Int) -> List<StoredParty> {
  tx.all<StoredParty>(
    "select * from {access.parties(manager)} where pool_id = {pool_id} order by id"
  )
}

// A `change` replies with this, and it has a name, so it needs an `Id`, as a `PoolView` does.
data PartyView is Json {
  id: Id<Parties>,
  name: Text,
  kind: Kind,
  balance: Int,
  stock: Stock?,
  counted_at: Moment?,
  retired: Bool,
}

fn view(id: Int, party: Party) -> PartyView {
  PartyView {
    id: Id<Parties>(id),
    name: party.name,
    kind: party.kind(),
    balance: party.balance,
    stock: party.stock,
    counted_at: party.counted_at,
    retired: party.retired,
  }
}

data NewParty is Json { name: Name, kind: Kind, stock: Stock? = none }

fn add_party(manager: Writer, edit tx: Tx, pool_id: Int, new: NewParty) -> Created<PartyView> {
  error.check(
    (new.kind == :depot) == (new.stock is not none),
    "a depot needs a stock, and a carrier has none",
  )

  pool = manager.lock_pool(edit tx, pool_id)
  saved = ledger_store.update(edit tx, pool, :add_party(new.name, new.stock))

  id = maps.last_key(saved.parties)
  Created(view(id, saved.parties[id]))
}

data YardCount is Json { stock: Stock }

fn count_yard(manager: Writer, edit tx: Tx, pool_id: Int, id: Int, count: YardCount) -> PartyView {
  pool = manager.lock_pool(edit tx, pool_id)
  saved = ledger_store.update(edit tx, pool, :count_yard(id, count.stock))

  view(id, saved.parties[id])
}

data Retirement is Json { retired: Bool }

fn set_retired(
  manager: Writer,
  edit tx: Tx,
  pool_id: Int,
  id: Int,
  wanted: Retirement,
) -> PartyView {
  pool = manager.lock_pool(edit tx, pool_id)
  amendment: Amendment = if wanted.retired {
    :retire(id, in_open_run: run_store.is_in_open_run(edit tx, pool, id))
  } else {
    :bring_back(id)
  }

  saved = ledger_store.update(edit tx, pool, amendment)
  view(id, saved.parties[id])
}

data PartyList is Json { items: List<PartyView> }

// Retired parties are left out, unless `all` are asked for.
data Listing is http.Query { all: Bool = false }

// This has no pages, so that the balances are all from one moment and sum to zero.
fn list_parties(
  manager: SignedIn<Bearer>,
  edit tx: Tx,
  pool_id: Int,
  listing: Listing,
) -> PartyList {
  _ = pools.find(edit tx, manager.owner(), pool_id)
  views = in_pool(edit tx, manager.owner(), pool_id).map(row => view(row.id, row.party))
  PartyList { items: views.filter(party => listing.all or not party.retired) }
}
