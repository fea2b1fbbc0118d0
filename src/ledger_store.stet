// Saves changes to the ledger of a pool that's locked.
//
// All that's saved is what `amend` or `Posting.post` leaves. Neither loads the pool's transfers, so
// their claims are about any list of `saved` ones: if the ledger agreed with those, it still does.
import error
import server/db { Tx }
import server/db_group
import ./access
import ./ledger { Ledger, NewTransfer, Party, Transfer }
import ./ledger_rules { balances_add_up, is_all_in_the_past, stock_adds_up }
import ./locks { LockedPool }

fn ledger_tables(edit stored: Ledger, edit tables: db_group.Tables) {
  tables.required_row("pool (manager_id, id)", edit stored.pool)
  tables.rows("party (manager_id, pool_id, id)", edit stored.parties)
}

fn ledger_key(pool: LockedPool) -> db_group.Key {
  db_group.owned_tables(access.writable_pools(pool.manager))
    .with_table(access.writable_parties(pool.manager))
    .key(["{pool.id}"])
}

// A change that saves no transfer. The claims are proved for each `change` in the program.
fn amend(edit stored: Ledger, clock: Moment, change: pure fn(edit Ledger) fails error.Error) {
  claim every saved: List<Transfer> {
    if succeeds and balances_add_up(old stored, saved) { balances_add_up(stored, saved) }
  }

  claim every saved: List<Transfer> {
    if succeeds and is_all_in_the_past(old stored, saved) { is_all_in_the_past(stored, saved) }
  }

  // A stock is either left alone or counted afresh, and no saved transfer comes after that count.
  claim every saved: List<Transfer>, id: Int {
    if succeeds
        and is_all_in_the_past(old stored, saved)
        and stored.parties.get(id) is some(depot)
        and depot.stock is some(stock) {
      ((old stored).parties.get(id) is some(before)
          and before == Party { ..depot, retired: before.retired })
        or stock_adds_up(stored, saved, id, stock, stored.pool.changed_at)
    }
  }

  stored.revise(clock, change)
}

// Returns the ledger as it's now stored. Fails with 404 unless the pool is the manager's.
pub fn update(
  edit tx: Tx,
  pool: LockedPool,
  change: pure fn(edit Ledger) fails error.Error,
) -> Ledger {
  key = ledger_key(pool)
  (_, saved) = db_group.update(
    edit tx,
    key,
    Ledger {},
    ledger_tables,
    Ledger.sums_to_zero,
    stored => amend(edit stored, pool.clock, change),
  )

  saved
}

// Asking for the state that a party already has isn't a change, so it leaves the revision alone.
fn amend_retired(
  edit stored: Ledger,
  clock: Moment,
  party_id: Int,
  retired: Bool,
  in_open_run: Bool,
) {
  spec is_repeat = (old stored).parties.get(party_id)?.retired == retired
  claim if is_repeat { succeeds and identical(stored, old stored) }
  claim if succeeds and not is_repeat { stored.pool.revision == old stored.pool.revision + 1 }
  claim if succeeds { stored.parties.get(party_id)?.retired == retired }

  // An open run's truck is never left with a party that's newly retired.
  claim if succeeds and in_open_run and stored.parties.get(party_id)?.retired == true { is_repeat }

  // No balance, stock or count changes.
  claim every id: Int {
    if succeeds and (old stored).parties.get(id) is some(before) {
      stored.parties.get(id) is some(after)
        and after.balance == before.balance
        and after.stock == before.stock
        and after.counted_at == before.counted_at
    }
  }

  if stored.parties.get(party_id)?.retired == retired { return }
  amend(edit stored, clock, revised => revised.set_retired(party_id, retired, in_open_run))
}

// Returns the party as it's now stored. Fails with 404 unless it's in that pool of the manager's.
pub fn set_retired(edit tx: Tx, pool: LockedPool, id: Int, retired: Bool) -> Party {
  in_open_run = is_in_open_run(edit tx, pool, id)
  key = ledger_key(pool)
  (_, saved) = db_group.update(
    edit tx,
    key,
    Ledger {},
    ledger_tables,
    Ledger.sums_to_zero,
    stored => amend_retired(edit stored, pool.clock, id, retired, in_open_run),
  )

  saved.parties[id]
}

fn is_in_open_run(edit tx: Tx, pool: LockedPool, party_id: Int) -> Bool {
  tx.one<Int>("""
    select m.step
    from {access.runs(pool.manager)} r
    join {access.movements(pool.manager)} m on m.pool_id = r.pool_id and m.run_id = r.id
    where r.pool_id = {pool.id} and r.status = 'open'
      and m.transfer_id is null and {party_id} in (m.from_id, m.to_id)
    limit 1
    """)
    is not none
}

// A pool's transfers pile up, so a change loads only the new one, under the pool's lock.
data Posting { ledger: Ledger = Ledger {}, transfer: Transfer? = none }

fn Posting.post(edit self, clock: Moment, new: NewTransfer) {
  // What's saved is what the manager reported.
  claim if succeeds {
    @transfer is some(added)
      and added.from_id == new.from_id
      and added.to_id == new.to_id
      and added.pallets == new.pallets
      and added.exchanged_at == (new.exchanged_at else @ledger.pool.changed_at)
  }

  claim every saved: List<Transfer> {
    if succeeds and balances_add_up(old @ledger, saved) and @transfer is some(added) {
      balances_add_up(@ledger, saved + [added])
    }
  }

  claim every saved: List<Transfer> {
    if succeeds and is_all_in_the_past(old @ledger, saved) and @transfer is some(added) {
      is_all_in_the_past(@ledger, saved + [added])
    }
  }

  claim every saved: List<Transfer>, id: Int, count: Int, counted_at: Moment {
    if succeeds
        and stock_adds_up(old @ledger, saved, id, count, counted_at)
        and @transfer is some(added) {
      stock_adds_up(@ledger, saved + [added], id, count, counted_at)
    }
  }

  // Pallets that leave a yard now are never still in its stock, where a plan could ask for them.
  claim if succeeds
      and new.exchanged_at is none
      and is_all_in_the_past(old @ledger, [])
      and (old @ledger).parties.get(new.from_id) is some(giver)
      and giver.counted_at is not none
      and giver.stock is some(held) {
    @ledger.parties.get(new.from_id)?.stock is some(left) and left == held - new.pallets
  }

  // Nor are those of a dated transfer, unless it could really have come before the yard's count,
  // which is from the start of 2000 on.
  claim if succeeds
      and new.exchanged_at is some(at)
      and (old @ledger).parties.get(new.from_id) is some(giver)
      and giver.counted_at is some(counted_at)
      and giver.stock is some(held)
      and not Moment.from_seconds(946_684_800) <= at < counted_at {
    @ledger.parties.get(new.from_id)?.stock is some(left) and left == held - new.pallets
  }

  // No transfer names a party that's retired.
  claim every id: Int {
    if succeeds and (old @ledger).parties.get(id)?.retired == true and @transfer is some(added) {
      added.from_id != id and added.to_id != id
    }
  }

  // A saved transfer is never replaced.
  claim if succeeds { old @transfer is none }

  if @transfer is not none { panic("a new transfer's id is unused") }
  @transfer = @ledger.revise(clock, stored => stored.record(new))
}

fn transfer_tables(edit transfer: Transfer?, edit tables: db_group.Tables) {
  tables.lock_by(["manager_id", "pool_id"])  // so that db_group needs just one lock of its own
  tables.row("transfer (manager_id, pool_id, id)", edit transfer)
}

fn transfer_key(pool: LockedPool, id: Int) -> db_group.Key {
  db_group.owned_tables(access.writable_transfers(pool.manager)).key(["{pool.id}", "{id}"])
}

// Saves a transfer together with the balances that it moves, and returns it with its id.
pub fn record(edit tx: Tx, pool: LockedPool, new: NewTransfer) -> (Int, Transfer) {
  // Under the lock, a pool's transfers get their ids in the order that they're saved.
  id = db_group.next_id(edit tx, "transfer (id)")
  pool_key = ledger_key(pool)
  new_key = transfer_key(pool, id)

  (_, saved) = db_group.update_several(
    edit tx,
    Posting {},
    (posting, groups) => {
      groups.add(pool_key, edit posting.ledger, ledger_tables, Ledger.sums_to_zero)
      groups.add(new_key, edit posting.transfer, transfer_tables, _ => true)
    },
    posting => posting.post(pool.clock, new),
  )

  (id, saved.transfer else panic("the transfer has just been saved"))
}
