// The callers of routes that save.
//
// `sign_in` runs when a request's headers arrive, and the token may be replaced after that. So a
// write looks at it again in its own transaction, and keeps it from being replaced until that ends.
import error
import server/auth
import server/db { Tx }
import server/http { SignedIn, Staff }
import server/verbs
import ./access
import ./callers { Bearer }

// Any account, for a write to its own pools.
pub check Writer { caller: SignedIn<Bearer> }

pub Writer is verbs.Caller<Bearer> {
  checks = ["current token"]
  fn admit(take by: SignedIn<Bearer>, _given: (), edit tx: Tx) -> Writer {
    hold_token(edit tx, by)
    Writer { caller: by }
  }
}

pub fn Writer.owner(self) -> auth.Owner { @caller.owner() }

pub check StaffWriter { pub readonly staff: Staff<Bearer> }

pub StaffWriter is verbs.Caller<Bearer> {
  checks = ["current token"]
  fn admit(take by: Staff<Bearer>, _given: (), edit tx: Tx) -> StaffWriter {
    hold_token(edit tx, http.caller_of_staff(by))
    StaffWriter { staff: by }
  }
}

// Staff who may replace the token of the account in the path, since no write is holding it.
pub check TokenIssuer { pub readonly staff: Staff<Bearer>, pub readonly target_id: Int }

pub data InAccount { id: Int }

pub TokenIssuer is verbs.Caller<Bearer> {
  checks = ["current token"]
  fn admit(take by: Staff<Bearer>, given: InAccount, edit tx: Tx) -> TokenIssuer {
    // The lower id is locked first, or two who replace each other's tokens would deadlock.
    if given.id <= by.id.account_id { lock_out_writes(edit tx, given.id) }
    hold_token(edit tx, http.caller_of_staff(by))
    if given.id > by.id.account_id { lock_out_writes(edit tx, given.id) }
    TokenIssuer { staff: by, target_id: given.id }
  }
}

// Fails with 401 if the token has been replaced. Otherwise it can't be until the transaction ends.
//
// An account's writes share its lock. That's an advisory one, since there a new write queues behind
// a replacement that's waiting. A row's `for share` would let it go first.
fn hold_token(edit tx: Tx, caller: SignedIn<Bearer>) {
  Bearer { account_id, token_hash } = caller.id
  locked = tx.one<Text>("""
    select pg_advisory_xact_lock_shared(hashtextextended('token', {account_id}))
    where current_setting('transaction_read_only') = 'off'
    """)

  // `change_then` admits its caller again, just to read the reply to a write that has been saved.
  if locked is none { return }

  // This is a statement of its own, so that it sees a replacement that the lock waited for.
  is_current = tx.one<Bool>(
    "select token_hash is not distinct from {token_hash} from {access.own_account(caller.owner())}"
  )
  if is_current != true { fail error.new(401, "sign in to do this") }
}

// Waits for the account's writes, and holds up its later ones until the transaction ends.
fn lock_out_writes(edit tx: Tx, account_id: Int) {
  _ = tx.one<Text>("select pg_advisory_xact_lock(hashtextextended('token', {account_id}))")
}
