// Saves changes to a ledger. Each one locks its pool, so a pool's changes take turns.
import error
import server/auth
import server/db { Tx }
import server/db_group
import server/row
import ./access
import ./ledger { Ledger, NewTransfer, Transfer }

fn ledger_tables(edit stored: Ledger, edit tables: db_group.Tables) {
  tables.required_row("pool (manager_id, id)", edit stored.pool)
  tables.rows("party (manager_id, pool_id, id)", edit stored.parties)
}

fn ledger_key(manager: auth.Owner, pool_id: Int) -> db_group.Key {
  db_group.owned_tables(access.writable_pools(manager))
    .with_table(access.writable_parties(manager))
    .key(["{pool_id}"])
}

// Returns the ledger as it's now stored. Fails with 404 unless the pool is the manager's.
pub fn update(
  edit tx: Tx,
  manager: auth.Owner,
  pool_id: Int,
  change: pure fn(edit Ledger) fails error.Error,
) -> Ledger {
  clock = read_clock(edit tx)
  key = ledger_key(manager, pool_id)
  (_, saved) = db_group.update(
    edit tx,
    key,
    Ledger {},
    ledger_tables,
    Ledger.sums_to_zero,
    stored => stored.revise(clock, change),
  )

  saved
}

// A pool's transfers pile up, so a change loads only the new one, under the pool's lock.
data Posting { ledger: Ledger = Ledger {}, transfer: Transfer? = none }

fn transfer_tables(edit transfer: Transfer?, edit tables: db_group.Tables) {
  tables.lock_by(["manager_id", "pool_id"])
  tables.row("transfer (manager_id, pool_id, id)", edit transfer)
}

// Saves a transfer together with the balances that it moves, and returns it with its id.
pub fn record(edit tx: Tx, manager: auth.Owner, pool_id: Int, new: NewTransfer) -> (Int, Transfer) {
  clock = read_clock(edit tx)
  id = db_group.next_id(edit tx, "transfer (id)")
  pool_key = ledger_key(manager, pool_id)
  transfer_key =
    db_group.owned_tables(access.writable_transfers(manager)).key(["{pool_id}", "{id}"])

  (_, saved) = db_group.update_several(
    edit tx,
    Posting {},
    (posting, groups) => {
      groups.add(pool_key, edit posting.ledger, ledger_tables, Ledger.sums_to_zero)
      groups.add(transfer_key, edit posting.transfer, transfer_tables, _ => true)
    },
    posting => {
      posting.transfer = posting.ledger.revise(clock, stored => stored.record(new))
    },
  )

  (id, saved.transfer else panic("the transfer has just been saved"))
}

// The database's clock, which all copies of the server share. It says when the transaction began.
fn read_clock(edit tx: Tx) -> Moment { row.required(tx.one<Moment>("select now()")) }
