// Who is calling, and which rows they may reach. A statement takes each table from one of these
// functions, and the library adds the owner's condition, so a handler can't forget it.

import error
import json { Json }
import keys
import sql { Row }
import server/auth
import server/db { Tx }
import server/http { SignedIn, Staff }
import server/row_ids { Id }
import server/tables
import server/verbs

// ## Callers

// In order of rank, since the library knows a role by its number.
pub type Role = manager | staff
pub Role is Json
pub Role is Row

// The first migration adds this account, which is staff.
pub const admin_id = 1

// An account, and the hash of the token that it signed in with. The admin has no stored token.
pub type Bearer { account_id: Int, token_hash: [u8; 32]? }

fn Bearer.account(self) -> Text { "{@account_id}" }

data TokenOwner is Row { id: Int, role: Role }

// The admin's token is a setting. Every other is stored, as its hash.
pub fn sign_in(request: http.SignInRequest, admin_token: keys.Key) -> auth.SignIn<Bearer> {
  proof = auth.verify_key("ADMIN_TOKEN", request.bearer(), admin_token) catch e {
    return auth.key_unavailable(e)
  }

  if proof is not none {
    admin = Bearer { account_id: admin_id, token_hash: none }
    return auth.by_proof_lookup_with_id(proof, _ => :found(admin, Int(Role.staff)), Bearer.account)
  }

  auth.by_hash_with_id(request.bearer(), hash => {
    owner = Accounts.whole().find_by_token<TokenOwner>("token_hash", hash) else return :unknown
    :found(Bearer { account_id: owner.id, token_hash: hash }, Int(owner.role))
  }, Bearer.account)
}

// ## Callers that write
//
// `sign_in` runs when a request's headers arrive, and the token may be replaced after that. So a
// write looks at it again in its own transaction, and keeps it from being replaced until that ends.

// Any account, for a write to its own pools.
pub check Writer { caller: SignedIn<Bearer> }

pub Writer is verbs.Caller<Bearer> {
  checks = ["current token"]
  fn admit(take by: SignedIn<Bearer>, _given: (), edit tx: Tx) -> Writer {
    hold_token(edit tx, by)
    Writer { caller: by }
  }
}

pub fn Writer.owner(self) -> auth.Owner { @caller.owner() }

pub check StaffWriter { pub readonly staff: Staff<Bearer> }

pub StaffWriter is verbs.Caller<Bearer> {
  checks = ["current token"]
  fn admit(take by: Staff<Bearer>, _given: (), edit tx: Tx) -> StaffWriter {
    hold_token(edit tx, http.caller_of_staff(by))
    StaffWriter { staff: by }
  }
}

// Staff who may replace the token of the account in the path, since no write is holding it.
pub check TokenIssuer { pub readonly staff: Staff<Bearer>, pub readonly target_id: Int }

pub data InAccount { id: Int }

pub TokenIssuer is verbs.Caller<Bearer> {
  checks = ["current token"]
  fn admit(take by: Staff<Bearer>, given: InAccount, edit tx: Tx) -> TokenIssuer {
    // The lower id is locked first, or two who replace each other's tokens would deadlock.
    if given.id <= by.id.account_id { lock_out_writes(edit tx, given.id) }
    hold_token(edit tx, http.caller_of_staff(by))
    if given.id > by.id.account_id { lock_out_writes(edit tx, given.id) }
    TokenIssuer { staff: by, target_id: given.id }
  }
}

// Fails with 401 if the token has been replaced. Otherwise it can't be until the transaction ends.
//
// An account's writes share its lock. That's an advisory one, since there a new write queues behind
// a replacement that's waiting. A row's `for share` would let it go first.
fn hold_token(edit tx: Tx, caller: SignedIn<Bearer>) {
  Bearer { account_id, token_hash } = caller.id
  locked = tx.one<Text>("""
    select pg_advisory_xact_lock_shared(hashtextextended('token', {account_id}))
    where current_setting('transaction_read_only') = 'off'
    """)

  // `change_then` admits its caller again, just to read the reply to a write that has been saved.
  if locked is none { return }

  // This is a statement of its own, so that it sees a replacement that the lock waited for.
  is_current = tx.one<Bool>(
    "select token_hash is not distinct from {token_hash} from {Accounts.readable(caller.owner())}"
  )
  if is_current != true { fail error.new(401, "sign in to do this") }
}

// Waits for the account's writes, and holds up its later ones until the transaction ends.
fn lock_out_writes(edit tx: Tx, account_id: Int) {
  _ = tx.one<Text>("select pg_advisory_xact_lock(hashtextextended('token', {account_id}))")
}

// ## Tables

pub type Accounts {}

Accounts is tables.OfMember {
  name = "account"
  member_column = "id"
}

pub type Pools {}

Pools is tables.OfMember {
  name = "pool"
  member_column = "manager_id"
}

pub Pools is row_ids.Table {
  Key = Int
  fn column() -> row_ids.Column { Pools.whole().ids_in("id") }
}

pub type Parties {}

Parties is tables.OfMember {
  name = "party"
  member_column = "manager_id"
}

pub Parties is row_ids.Table {
  Key = Int
  fn column() -> row_ids.Column { Parties.whole().ids_in("id") }
}

pub type Transfers {}

Transfers is tables.OfMember {
  name = "transfer"
  member_column = "manager_id"
}

pub type Runs {}

Runs is tables.OfMember {
  name = "run"
  member_column = "manager_id"
}

pub type Movements {}

Movements is tables.OfMember {
  name = "movement"
  member_column = "manager_id"
}

pub type CarriedBalances {}

CarriedBalances is tables.OfMember {
  name = "carried"
  member_column = "manager_id"
}

pub fn accounts_for_staff(staff: Staff<Bearer>) -> sql.Writable<Accounts, sql.Everyone> {
  Accounts.whole().for_staff(staff)
}

pub fn pools(manager: auth.Owner) -> sql.Rows<Pools> { Pools.readable(manager) }
pub fn writable_pools(manager: auth.Owner) -> sql.Writable<Pools> { Pools.writable(manager) }

pub fn parties(manager: auth.Owner) -> sql.Rows<Parties> { Parties.readable(manager) }
pub fn writable_parties(manager: auth.Owner) -> sql.Writable<Parties> { Parties.writable(manager) }

pub fn transfers(manager: auth.Owner) -> sql.Rows<Transfers> { Transfers.readable(manager) }

pub fn writable_transfers(manager: auth.Owner) -> sql.Writable<Transfers> {
  Transfers.writable(manager)
}

pub fn runs(manager: auth.Owner) -> sql.Rows<Runs> { Runs.readable(manager) }
pub fn writable_runs(manager: auth.Owner) -> sql.Writable<Runs> { Runs.writable(manager) }

pub fn movements(manager: auth.Owner) -> sql.Rows<Movements> { Movements.readable(manager) }

pub fn writable_movements(manager: auth.Owner) -> sql.Writable<Movements> {
  Movements.writable(manager)
}

pub fn carried(manager: auth.Owner) -> sql.Rows<CarriedBalances> {
  CarriedBalances.readable(manager)
}

pub fn writable_carried(manager: auth.Owner) -> sql.Writable<CarriedBalances> {
  CarriedBalances.writable(manager)
}
