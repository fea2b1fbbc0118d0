// The callers of routes that save.
//
// `sign_in` runs when a request's headers arrive, and the token may be replaced after that. So a
// write looks at it again in its own transaction, and keeps it from being replaced until that ends.
import error
import server/auth
import server/db { Tx }
import server/http { SignedIn, Staff }
import server/verbs
import ./access
import ./callers { Bearer }
import ./locks { LockedPool }

// Any account, for a write to its own pools.
pub check Writer { caller: SignedIn<Bearer> }

pub Writer is verbs.Caller<Bearer> {
  checks = ["current token"]
  fn admit(take by: SignedIn<Bearer>, _given: (), edit tx: Tx) -> Writer {
    hold_token(edit tx, by)
    Writer { caller: by }
  }
}

pub fn Writer.owner(self) -> auth.Owner { @caller.owner() }

pub fn Writer.lock_pool(self, edit tx: Tx, pool_id: Int) -> LockedPool {
  locks.lock_pool(edit tx, @caller, pool_id)
}

pub check StaffWriter { pub readonly staff: Staff<Bearer> }

pub StaffWriter is verbs.Caller<Bearer> {
  checks = ["current token"]
  fn admit(take by: Staff<Bearer>, _given: (), edit tx: Tx) -> StaffWriter {
    hold_token(edit tx, http.caller_of_staff(by))
    StaffWriter { staff: by }
  }
}

// Staff who may replace the token of the account in the path, since no write is holding it.
pub check TokenIssuer { pub readonly staff: Staff<Bearer>, pub readonly target_id: Int }

pub data InAccount { id: Int }

pub TokenIssuer is verbs.Caller<Bearer> {
  checks = ["current token"]
  fn admit(take by: Staff<Bearer>, given: InAccount, edit tx: Tx) -> TokenIssuer {
    // The lower id is locked first, or two who replace each other's tokens would deadlock.
    if given.id <= by.id.account_id { locks.lock_token(edit tx, given.id, :to_replace) }
    hold_token(edit tx, http.caller_of_staff(by))
    if given.id > by.id.account_id { locks.lock_token(edit tx, given.id, :to_replace) }
    TokenIssuer { staff: by, target_id: given.id }
  }
}

// Fails with 401 if the token has been replaced. Otherwise it can't be until the transaction ends.
pub fn hold_token(edit tx: Tx, caller: SignedIn<Bearer>) {
  // The token goes unchecked in just one case. Once a write is saved, `change_then` admits its
  // caller again, in a snapshot, to read the reply. That's owed even if the token is now replaced.
  if not can_save(tx) { return }

  Bearer { account_id, token_hash } = caller.id
  locks.lock_token(edit tx, account_id, :to_write)

  // This is a statement of its own, so that it sees a replacement that the lock waited for.
  is_current = tx.one<Bool>(
    "select token_hash is not distinct from {token_hash} from {access.own_account(caller.owner())}"
  )
  if is_current != true { fail error.new(401, "sign in to do this") }
}

// A change has an actor, who is making it, and a snapshot has none. Asking Postgres instead would
// cost every write another round trip.
fn can_save(tx: Tx) -> Bool {
  _ = tx.actor() catch error.Error { status: 500, .. } { return false }
  true
}
