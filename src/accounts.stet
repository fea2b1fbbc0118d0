// Staff add and list accounts, and hand out their tokens.
import error
import json { Json }
import sql { Row }
import server/auth
import server/db { Page, Tx }
import server/http { Created, Staff }
import server/owned
import server/row
import server/verbs { Verbs }
import ./access
import ./callers { Bearer, Role }
import ./names { Name }
import ./writers { StaffWriter, TokenIssuer }

pub fn add_routes(edit router: http.Router<Bearer>) {
  router.change("POST /accounts", add_account)
  router.read("GET /accounts", list_accounts)

  // A token is never stored, so a retry can't be sent the same one. It gets a new one.
  router.change("POST /accounts/:id/token", replace_token, key: :ignored)
}

data NewAccount is Json { name: Name, role: Role }
data Added is Json, Row { id: Int }

fn add_account(caller: StaffWriter, edit tx: Tx, new: NewAccount) -> Created<Added> {
  Created(row.required(tx.execute_one<Added>("""
    insert into {access.accounts_for_staff(caller.staff)} (name, role)
    values ({new.name}, {new.role}) returning *
    """)))
}

// The name isn't a `Name`, since one that's saved may be older than that rule.
data AccountView is Json, Row { id: Int, name: Text, role: Role }

fn list_accounts(staff: Staff<Bearer>, paging: owned.Wanted<100>) -> Page<AccountView> {
  db.page<AccountView>(access.accounts_for_staff(staff), "id", paging.page())
}

// The account's last token stops working. `must_change` fails with 404 if no row matches.
fn replace_token(caller: TokenIssuer, edit tx: Tx) -> http.Response {
  id = caller.target_id
  if id == callers.admin_id {
    fail error.conflict(
      "to replace the admin's token, change ADMIN_TOKEN",
      code: "token_is_a_setting",
    )
  }

  token = auth.new_token()
  tx.must_change(
    "update {access.accounts_for_staff(caller.staff)} set token_hash = {token.hash} where id = {id}"
  )
  http.json_with_token(201, "token", token)
}
