// The routes for pools.
import error
import json { Json }
import sql { Row }
import server/auth
import server/db { Page, Tx }
import server/http { Created, SignedIn }
import server/owned
import server/row
import server/row_ids { Id }
import server/verbs { Verbs }
import ./access { Pools }
import ./callers { Bearer }
import ./ledger { Pool }
import ./names { Name }
import ./writers { Writer }

pub fn add_routes(edit router: http.Router<Bearer>) {
  router.change("POST /pools", add_pool)
  router.read("GET /pools", list_pools)
}

// Someone else's pool gets 404, as if it didn't exist.
pub fn find(edit tx: Tx, manager: auth.Owner, pool_id: Int) -> Pool {
  error.found(tx.one<Pool>("select * from {access.pools(manager)} where id = {pool_id}"))
}

// Refuses to act on a pool that has changed since the revision that its manager reviewed.
pub fn check_reviewed(reviewed: Int?, revision: Int) {
  if reviewed is some(wanted) and wanted != revision {
    fail error.conflict("the pool has changed, so review its new plan", code: "stale_plan")
  }
}

// A `change` can only reply with a row's text if it has that row's `Id`, by which the library
// checks that the row is still there before it repeats the reply. Any other id can be a plain Int.
data PoolView is Json, Row { id: Id<Pools>, name: Text, revision: Int }

data NewPool is Json { name: Name }

pub fn add_pool(manager: Writer, edit tx: Tx, new: NewPool) -> Created<PoolView> {
  Created(
    row.required(
      tx.execute_one<PoolView>(
        "insert into {access.writable_pools(manager.owner())} (name) values ({new.name}) returning *"
      )
    )
  )
}

fn list_pools(manager: SignedIn<Bearer>, paging: owned.Wanted<100>) -> Page<PoolView> {
  db.page<PoolView>(access.pools(manager.owner()), "id", paging.page())
}
