// The routes for a pool's transfers.
import json { Json }
import sql { Row }
import server/db { Page, Tx }
import server/http { Created, SignedIn }
import server/owned
import server/verbs { Verbs }
import ./access
import ./ledger { NewTransfer, Transfer }
import ./ledger_store
import ./pools

pub fn add_routes(edit router: http.Router<Text>) {
  router.change("POST /pools/:pool_id/transfers", record_transfer)
  router.query("GET /pools/:pool_id/transfers", list_transfers)
}

data TransferView is Json, Row {
  id: Int,
  from_id: Int,
  to_id: Int,
  pallets: Int,
  exchanged_at: Moment,
}

fn record_transfer(
  manager: SignedIn<Text>,
  edit tx: Tx,
  pool_id: Int,
  new: NewTransfer,
) -> Created<TransferView> {
  (id, saved) = ledger_store.record(edit tx, manager.owner(), pool_id, new)
  Transfer { from_id, to_id, pallets, exchanged_at } = saved
  Created(TransferView { id, from_id, to_id, pallets, exchanged_at })
}

fn list_transfers(
  manager: SignedIn<Text>,
  edit tx: Tx,
  pool_id: Int,
  paging: owned.Wanted<100>,
) -> Page<TransferView> {
  _ = pools.find(edit tx, manager.owner(), pool_id)
  rows = access.transfers(manager.owner()).where("pool_id = {pool_id}")
  tx.page<TransferView>(rows, "id", paging.page())
}
