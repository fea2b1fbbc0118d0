// The locks that writes take. Each is held until its transaction ends.
//
// They're advisory locks, since there a newcomer queues behind whoever is already waiting. A row's
// `for share` would let a stream of writes keep going ahead of their token's replacement.
import server/db { Tx }

// An account's writes share its token's lock. A replacement has it alone, so it waits for those
// that are under way, and holds up later ones.
pub type Purpose = to_write | to_replace

pub fn lock_token(edit tx: Tx, account_id: Int, purpose: Purpose) {
  is_shared = purpose == :to_write
  _ = tx.one<Text>("""
    select case when {is_shared} then pg_advisory_xact_lock_shared(key)
      else pg_advisory_xact_lock(key) end
    from hashtextextended('token', {account_id}) as key
    """)
}
