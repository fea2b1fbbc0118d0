// The routes for a pool's transfers.
import error
import json { Json }
import sql { Row }
import server/db { Page, Tx }
import server/http { Created, SignedIn }
import server/owned
import server/verbs { Verbs }
import ./access
import ./ledger { Pallets, Transfer }
import ./ledger_store
import ./pools

pub fn add_routes(edit router: http.Router<Text>) {
  router.change("POST /pools/:pool_id/transfers", record_transfer)
  router.query("GET /pools/:pool_id/transfers", list_transfers)
}

// Only a late transfer needs its `exchanged_at`.
data NewTransfer is Json {
  from_id: Int,
  to_id: Int,
  pallets: Pallets,
  exchanged_at: Moment? = none,
}

data TransferView is Json, Row {
  id: Int,
  from_id: Int,
  to_id: Int,
  pallets: Int,
  exchanged_at: Moment,
}

fn record_transfer(
  manager: SignedIn<Text>,
  edit tx: Tx,
  pool_id: Int,
  new: NewTransfer,
) -> Created<TransferView> {
  now = ledger_store.now(edit tx)
  exchanged_at = new.exchanged_at else now
  error.check(exchanged_at <= now, "exchanged_at is in the future", code: "in_future")

  NewTransfer { from_id, to_id, pallets, .. } = new
  transfer = Transfer { from_id, to_id, pallets, exchanged_at }
  id = ledger_store.record(edit tx, manager.owner(), pool_id, transfer)
  Created(TransferView { id, from_id, to_id, pallets, exchanged_at })
}

fn list_transfers(
  manager: SignedIn<Text>,
  edit tx: Tx,
  pool_id: Int,
  paging: owned.Wanted<100>,
) -> Page<TransferView> {
  _ = pools.find(edit tx, manager.owner(), pool_id)
  rows = access.transfers(manager.owner()).where("pool_id = {pool_id}")
  tx.page<TransferView>(rows, "id", paging.page())
}
