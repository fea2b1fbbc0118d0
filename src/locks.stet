// The locks that a write takes: first its token's, and then its pool's. Each is held until the
// transaction ends.
//
// They're advisory locks, since there a newcomer queues behind whoever is already waiting. A row's
// `for share` would let a stream of writes keep going ahead of their token's replacement.
import server/auth
import server/db { Tx }
import server/http { SignedIn }
import server/row
import ./callers { Bearer }

// An account's writes share its token's lock. A replacement has it alone, so it waits for those
// that are under way, and holds up later ones.
pub type Purpose = to_write | to_replace

pub fn lock_token(edit tx: Tx, account_id: Int, purpose: Purpose) {
  is_shared = purpose == :to_write
  _ = tx.one<Text>("""
    select case when {is_shared} then pg_advisory_xact_lock_shared(key)
      else pg_advisory_xact_lock(key) end
    from hashtextextended('token', {account_id}) as key
    """)
}

// Only `lock_pool` makes one of these, and nothing in a pool can be changed without one. So a
// pool's changes take turns, and what one of them reads stays true until it's saved.
pub check LockedPool {
  pub readonly manager: auth.Owner,
  pub readonly id: Int,

  // When the transaction began, by the database's clock, which all copies of the server share.
  pub readonly clock: Moment,
}

// This doesn't look for the pool, so any 404 comes from reading it. The key has the caller's id, so
// that nobody can hold up another's pool.
pub fn lock_pool(edit tx: Tx, manager: SignedIn<Bearer>, id: Int) -> LockedPool {
  name: Text = "pool {id}"
  clock = row.required(tx.one<Moment>("""
    select now() from pg_advisory_xact_lock(hashtextextended({name}, {manager.id.account_id}))
    """))

  LockedPool { manager: manager.owner(), id, clock }
}
