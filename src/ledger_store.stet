// Saves changes to the ledger of a pool that's locked.
//
// All that's saved is what `amend` or `Posting.post` leaves. Neither loads the pool's transfers, so
// their claims are about any list of `saved` ones: if the ledger agreed with those, it still does.
import server/db { Tx }
import server/db_group
import ./access
import ./ledger { Ledger, NewTransfer, Party, Stock, Transfer }
import ./ledger_rules { balances_add_up, is_all_in_the_past, stock_adds_up }
import ./locks { LockedPool }

fn ledger_tables(edit stored: Ledger, edit tables: db_group.Tables) {
  tables.required_row("pool (manager_id, id)", edit stored.pool)
  tables.rows("party (manager_id, pool_id, id)", edit stored.parties)
}

fn ledger_key(pool: LockedPool) -> db_group.Key {
  db_group.owned_tables(access.writable_pools(pool.manager))
    .with_table(access.writable_parties(pool.manager))
    .key(["{pool.id}"])
}

// A change that saves no transfer.
pub type Amendment =
  | add_party(name: Text, stock: Stock?)
  | count_yard(depot_id: Int, stock: Stock)
  | retire(party_id: Int, in_open_run: Bool)
  | bring_back(party_id: Int)

// The party that's to be retired or brought back, and whether it should end up retired.
spec fn Amendment.retirement(self) -> (Int, Bool)? {
  match self {
    :retire(party_id, _) => (party_id, true)
    :bring_back(party_id) => (party_id, false)
    :add_party(_, _) | :count_yard(_, _) => none
  }
}

fn amend(edit stored: Ledger, clock: Moment, amendment: Amendment) {
  claim every saved: List<Transfer> {
    if succeeds and balances_add_up(old stored, saved) { balances_add_up(stored, saved) }
  }

  claim every saved: List<Transfer> {
    if succeeds and is_all_in_the_past(old stored, saved) { is_all_in_the_past(stored, saved) }
  }

  // A stock is either left alone or counted afresh, and no saved transfer comes after that count.
  claim every saved: List<Transfer>, id: Int {
    if succeeds
        and is_all_in_the_past(old stored, saved)
        and stored.parties.get(id) is some(depot)
        and depot.stock is some(stock) {
      ((old stored).parties.get(id) is some(before)
          and before == Party { ..depot, retired: before.retired })
        or stock_adds_up(stored, saved, id, stock, stored.pool.changed_at)
    }
  }

  // Asking for the state that a party already has isn't a change, so it leaves the revision alone.
  spec is_repeat = amendment.retirement() is some((party_id, retired))
    and (old stored).parties.get(party_id)?.retired == retired
  claim if is_repeat { succeeds and identical(stored, old stored) }
  claim if succeeds and not is_repeat { stored.pool.revision == old stored.pool.revision + 1 }
  claim if succeeds and amendment.retirement() is some((party_id, retired)) {
    stored.parties.get(party_id)?.retired == retired
  }

  // An open run's truck is never left with a party that's newly retired.
  claim if succeeds and amendment is :retire(_, in_open_run) and in_open_run { is_repeat }

  // Retiring a party or bringing it back changes no balance, stock or count.
  claim every id: Int {
    if succeeds
        and amendment.retirement() is not none
        and (old stored).parties.get(id) is some(before) {
      stored.parties.get(id) is some(after)
        and after.balance == before.balance
        and after.stock == before.stock
        and after.counted_at == before.counted_at
    }
  }

  if amendment.is_already_so(stored) { return }
  stored.revise(clock, revised => match amendment {
    :add_party(name, stock) => revised.add_party(name, stock)
    :count_yard(depot_id, stock) => revised.count_yard(depot_id, stock)
    :retire(party_id, in_open_run) => revised.retire(party_id, in_open_run)
    :bring_back(party_id) => revised.bring_back(party_id)
  })
}

fn Amendment.is_already_so(self, stored: Ledger) -> Bool {
  match self {
    :retire(party_id, _) => stored.parties.get(party_id)?.retired == true
    :bring_back(party_id) => stored.parties.get(party_id)?.retired == false
    :add_party(_, _) | :count_yard(_, _) => false
  }
}

// Returns the ledger as it's now stored. Fails with 404 unless the pool is the manager's.
pub fn update(edit tx: Tx, pool: LockedPool, amendment: Amendment) -> Ledger {
  (_, saved) = db_group.update(
    edit tx,
    ledger_key(pool),
    Ledger {},
    ledger_tables,
    Ledger.sums_to_zero,
    stored => amend(edit stored, pool.clock, amendment),
  )

  saved
}

// A pool's transfers pile up, so a change loads only the new one, under the pool's lock.
data Posting { ledger: Ledger = Ledger {}, transfer: Transfer? = none }

fn Posting.post(edit self, clock: Moment, new: NewTransfer) {
  // What's saved is what the manager reported.
  claim if succeeds {
    @transfer is some(added)
      and added.from_id == new.from_id
      and added.to_id == new.to_id
      and added.pallets == new.pallets
      and added.exchanged_at == (new.exchanged_at else @ledger.pool.changed_at)
  }

  claim every saved: List<Transfer> {
    if succeeds and balances_add_up(old @ledger, saved) and @transfer is some(added) {
      balances_add_up(@ledger, saved + [added])
    }
  }

  claim every saved: List<Transfer> {
    if succeeds and is_all_in_the_past(old @ledger, saved) and @transfer is some(added) {
      is_all_in_the_past(@ledger, saved + [added])
    }
  }

  claim every saved: List<Transfer>, id: Int, count: Int, counted_at: Moment {
    if succeeds
        and stock_adds_up(old @ledger, saved, id, count, counted_at)
        and @transfer is some(added) {
      stock_adds_up(@ledger, saved + [added], id, count, counted_at)
    }
  }

  // Pallets that leave a yard now are never still in its stock, where a plan could ask for them.
  claim if succeeds
      and new.exchanged_at is none
      and is_all_in_the_past(old @ledger, [])
      and (old @ledger).parties.get(new.from_id) is some(giver)
      and giver.counted_at is not none
      and giver.stock is some(held) {
    @ledger.parties.get(new.from_id)?.stock is some(left) and left == held - new.pallets
  }

  // Nor are those of a dated transfer, unless it could really have come before the yard's count,
  // which is from the start of 2000 on.
  claim if succeeds
      and new.exchanged_at is some(at)
      and (old @ledger).parties.get(new.from_id) is some(giver)
      and giver.counted_at is some(counted_at)
      and giver.stock is some(held)
      and not Moment.from_seconds(946_684_800) <= at < counted_at {
    @ledger.parties.get(new.from_id)?.stock is some(left) and left == held - new.pallets
  }

  // No transfer names a party that's retired.
  claim every id: Int {
    if succeeds and (old @ledger).parties.get(id)?.retired == true and @transfer is some(added) {
      added.from_id != id and added.to_id != id
    }
  }

  // A saved transfer is never replaced.
  claim if succeeds { old @transfer is none }

  if @transfer is not none { panic("a new transfer's id is unused") }
  @transfer = @ledger.revise(clock, stored => stored.record(new))
}

fn transfer_tables(edit transfer: Transfer?, edit tables: db_group.Tables) {
  tables.lock_by(["manager_id", "pool_id"])  // so that db_group needs just one lock of its own
  tables.row("transfer (manager_id, pool_id, id)", edit transfer)
}

fn transfer_key(pool: LockedPool, id: Int) -> db_group.Key {
  db_group.owned_tables(access.writable_transfers(pool.manager)).key(["{pool.id}", "{id}"])
}

// Saves a transfer together with the balances that it moves, and returns it with its id.
pub fn record(edit tx: Tx, pool: LockedPool, new: NewTransfer) -> (Int, Transfer) {
  // Under the lock, a pool's transfers get their ids in the order that they're saved.
  id = db_group.next_id(edit tx, "transfer (id)")
  pool_key = ledger_key(pool)
  new_key = transfer_key(pool, id)

  (_, saved) = db_group.update_several(
    edit tx,
    Posting {},
    (posting, groups) => {
      groups.add(pool_key, edit posting.ledger, ledger_tables, Ledger.sums_to_zero)
      groups.add(new_key, edit posting.transfer, transfer_tables, _ => true)
    },
    posting => posting.post(pool.clock, new),
  )

  (id, saved.transfer else panic("the transfer has just been saved"))
}
