// The routes for a pool's transfers.
import json { Json }
import sql { Row }
import server/db { Page, Tx }
import server/http { Created, SignedIn }
import server/owned
import server/verbs { Verbs }
import ./access
import ./callers { Bearer }
import ./ledger { NewTransfer, Transfer }
import ./ledger_store
import ./pools
import ./writers { Writer }

pub fn add_routes(edit router: http.Router<Bearer>) {
  router.change("POST /pools/:pool_id/transfers", record_transfer)
  router.query("GET /pools/:pool_id/transfers", list_transfers)
}

pub data TransferView is Json, Row {
  id: Int,
  from_id: Int,
  to_id: Int,
  pallets: Int,
  exchanged_at: Moment,
}

pub fn view(id: Int, transfer: Transfer) -> TransferView {
  Transfer { from_id, to_id, pallets, exchanged_at } = transfer
  TransferView { id, from_id, to_id, pallets, exchanged_at }
}

fn record_transfer(
  manager: Writer,
  edit tx: Tx,
  pool_id: Int,
  new: NewTransfer,
) -> Created<TransferView> {
  pool = manager.lock_pool(edit tx, pool_id)
  (id, saved) = ledger_store.record(edit tx, pool, new)
  Created(view(id, saved))
}

fn list_transfers(
  manager: SignedIn<Bearer>,
  edit tx: Tx,
  pool_id: Int,
  paging: owned.Wanted<100>,
) -> Page<TransferView> {
  _ = pools.find(edit tx, manager.owner(), pool_id)
  rows = access.transfers(manager.owner()).where("pool_id = {pool_id}")
  tx.page<TransferView>(rows, "id", paging.page())
}
