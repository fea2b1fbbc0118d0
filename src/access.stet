// Which rows a caller may reach. A statement takes each table from one of these functions, and the
// library adds the owner's condition, so a handler can't forget it.
import sql { Row }
import server/auth
import server/http { Staff }
import server/row_ids
import server/tables
import ./callers { Bearer }

pub type Accounts {}

Accounts is tables.OfMember {
  name = "account"
  member_column = "id"
}

pub type Pools {}

Pools is tables.OfMember {
  name = "pool"
  member_column = "manager_id"
}

pub Pools is row_ids.Table {
  Key = Int
  fn column() -> row_ids.Column { Pools.whole().ids_in("id") }
}

pub type Parties {}

Parties is tables.OfMember {
  name = "party"
  member_column = "manager_id"
}

pub Parties is row_ids.Table {
  Key = Int
  fn column() -> row_ids.Column { Parties.whole().ids_in("id") }
}

pub type Transfers {}

Transfers is tables.OfMember {
  name = "transfer"
  member_column = "manager_id"
}

pub type Runs {}

Runs is tables.OfMember {
  name = "run"
  member_column = "manager_id"
}

pub type Movements {}

Movements is tables.OfMember {
  name = "movement"
  member_column = "manager_id"
}

pub type CarriedBalances {}

CarriedBalances is tables.OfMember {
  name = "carried"
  member_column = "manager_id"
}

pub fn account_with_token<R: Row + Owned>(hash: [u8; 32]) -> R? {
  Accounts.whole().find_by_token<R>("token_hash", hash)
}

pub fn own_account(caller: auth.Owner) -> sql.Rows<Accounts> { Accounts.readable(caller) }

pub fn accounts_for_staff(staff: Staff<Bearer>) -> sql.Writable<Accounts, sql.Everyone> {
  Accounts.whole().for_staff(staff)
}

pub fn pools(manager: auth.Owner) -> sql.Rows<Pools> { Pools.readable(manager) }
pub fn writable_pools(manager: auth.Owner) -> sql.Writable<Pools> { Pools.writable(manager) }

pub fn parties(manager: auth.Owner) -> sql.Rows<Parties> { Parties.readable(manager) }
pub fn writable_parties(manager: auth.Owner) -> sql.Writable<Parties> { Parties.writable(manager) }

pub fn transfers(manager: auth.Owner) -> sql.Rows<Transfers> { Transfers.readable(manager) }

pub fn writable_transfers(manager: auth.Owner) -> sql.Writable<Transfers> {
  Transfers.writable(manager)
}

pub fn runs(manager: auth.Owner) -> sql.Rows<Runs> { Runs.readable(manager) }
pub fn writable_runs(manager: auth.Owner) -> sql.Writable<Runs> { Runs.writable(manager) }

pub fn movements(manager: auth.Owner) -> sql.Rows<Movements> { Movements.readable(manager) }

pub fn writable_movements(manager: auth.Owner) -> sql.Writable<Movements> {
  Movements.writable(manager)
}

pub fn carried(manager: auth.Owner) -> sql.Rows<CarriedBalances> {
  CarriedBalances.readable(manager)
}

pub fn writable_carried(manager: auth.Owner) -> sql.Writable<CarriedBalances> {
  CarriedBalances.writable(manager)
}
