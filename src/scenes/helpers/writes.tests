// For the scenes that try a rule on every route that writes. Add a new one to `every_write`.
import server/scenarios { TestClient }
import server/test_db
import ./server { add_account, add_manager }
import ./test_pool { add_fresh_pool }

// A request to each route that writes. Each would be saved, after `set_up_for_every_write`.
pub const every_write: List<(Text, Text, Text)> = [
  ("POST", "/accounts", `{"name":"Mole","role":"staff"}`),
  ("POST", "/accounts/2/token", `{}`),
  ("POST", "/pools", `{"name":"South"}`),
  ("POST", "/pools/1/parties", `{"name":"Swift","kind":"carrier"}`),
  ("PUT", "/pools/1/parties/1/stock", `{"stock":5}`),
  ("PUT", "/pools/1/parties/2/retired", `{"retired":true}`),
  ("POST", "/pools/1/transfers", `{"from_id":1,"to_id":3,"pallets":10}`),
  ("POST", "/pools/2/runs", `{}`),
  ("POST", "/pools/1/runs/1/movements/1/confirm", `{}`),
  ("POST", "/pools/1/runs/1/close", `{}`),
]

// Returns Sam, who is staff and has account 3. Dart owes in both his pools, and the first has a
// run.
pub fn set_up_for_every_write() -> TestClient {
  (_, sam) = (add_manager("Ann"), add_account("Sam", :staff))
  (first, second) = (add_fresh_pool(sam), add_fresh_pool(sam))
  _ = (first.transfer(1, 3, 20), second.transfer(4, 6, 20), first.open_run())
  sam
}

// All that's saved, apart from Sam's own token.
pub fn saved_rows() -> List<List<Text?>> {
  test_db.rows("""
    select account::text from account where id <> 3
    union all select pool::text from pool
    union all select party::text from party
    union all select transfer::text from transfer
    union all select run::text from run
    union all select movement::text from movement
    order by 1
    """)
}
