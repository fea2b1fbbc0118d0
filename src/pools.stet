// The routes for pools.
import json { Json }
import sql { Row }
import server/db { Tx }
import server/http { Created, SignedIn }
import server/row
import server/row_ids { Id }
import server/verbs { Verbs }
import ./access { Pools }
import ./names { Name }

pub fn add_routes(edit router: http.Router<Text>) { router.change("POST /pools", add_pool) }

data NewPool is Json { name: Name }
data PoolView is Json, Row { id: Id<Pools>, name: Text }

fn add_pool(manager: SignedIn<Text>, edit tx: Tx, new: NewPool) -> Created<PoolView> {
  Created(
    row.required(
      tx.execute_one<PoolView>(
        "insert into {access.writable_pools(manager.owner())} (name) values ({new.name}) returning *"
      )
    )
  )
}
