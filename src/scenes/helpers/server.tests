// Runs the real server beside a new database, on a simulated network and clock.
import json
import sql { Sql }
import server/db { Schema }
import server/db_rules
import server/scenarios { Reply, TestClient, as_user }
import server/test_db
import /src/callers { Role }
import /src/database
import /src/main { admin_token }

// ## Starting it

pub const current_tables: List<db.Step> = database.Migrations.steps

// The tables of four earlier builds. These stop just before the migration add_pool_changed_at.
pub const tables_before_dated_changes: List<db.Step> = current_tables[..9]

// These stop just before admin_has_no_stored_token.
pub const tables_before_admin_rule: List<db.Step> = current_tables[..12]

// These stop just before add_party_retired.
pub const tables_before_retiring: List<db.Step> = current_tables[..19]

// These stop just before party_in_open_run_is_not_retired.
pub const tables_before_open_run_rule: List<db.Step> = current_tables[..20]

// The proofs stop at what's handed to the database, so under `with_server` these check the rows at
// each commit. They read all of a party's transfers for each write, which is too slow for
// production.
const audits: List<db.Step> = [
  db_rules.always(
    "balance_adds_up",
    "party",
    """
      balance = (select coalesce(sum(pallets), 0) from transfer where from_id = party.id)
        - (select coalesce(sum(pallets), 0) from transfer where to_id = party.id)
      """,
  ),
  db_rules.on_update(
    "count_follows_transfers",
    "party",
    """
      new.counted_at is not distinct from old.counted_at
        or new.counted_at > old.counted_at and not exists (
          select from transfer where new.id in (from_id, to_id) and exchanged_at >= new.counted_at)
      """,
  ),
  // The list is paged by id, so nothing may be saved behind a transfer that can already be read.
  db_rules.on_insert(
    "transfer_is_listed_last",
    "transfer",
    "not exists (select from transfer where pool_id = new.pool_id and id > new.id)",
  ),
  db_rules.on_insert(
    "retired_party_has_no_transfer",
    "transfer",
    "not exists (select from party where id in (new.from_id, new.to_id) and retired)",
  ),
  db_rules.on_update(
    "retired_party_is_kept_as_it_was",
    "party",
    """
      not (old.retired or new.retired) or new.balance = old.balance
        and new.stock is not distinct from old.stock
        and new.counted_at is not distinct from old.counted_at
      """,
  ),
]

pub fn with_server(scene: fn()) { test_db.run(main.main, current_tables + audits, scene) }

// This has only the rules that a production database has.
pub fn with_unaudited_server(scene: fn()) { test_db.run(main.main, current_tables, scene) }

// Starts the server on what an earlier build left: those tables, with the rows that `inserts` add.
pub fn with_saved_rows(tables: [db.Step], inserts: [Sql], scene: fn()) {
  test_db.run(main.main, tables, inserts: inserts, scene)
}

// ## Calling it

pub fn with_token(name: Str, token: Str) -> TestClient {
  as_user(name).with_header("authorization", "Bearer {token}")
}

pub fn admin() -> TestClient { with_token("admin", admin_token) }

// Has the admin replace the account's token, and returns a client with the new one.
pub fn new_token(id: Int) -> TestClient {
  with_token("account {id}", admin().post("/accounts/{id}/token", "").text_at("token"))
}

// The admin has id 1, so a server's first new account has id 2.
pub fn add_account(name: Str, role: Role) -> TestClient {
  body = json.object().put("name", name).put("role", role.name).finish()
  new_token(admin().post("/accounts", body).int_at("id"))
}

pub fn add_manager(name: Str) -> TestClient { add_account(name, :manager) }

// A refusal's status and code, as in "409 run_open".
pub fn refusal_of(reply: Reply) -> Text { "{reply.status()} {reply.text_at("code")}" }

// ## Reaching its database

// Sends a statement that doesn't come from the server.
pub fn behind_its_back(statement: sql.Statement) {
  with db.Pool = db.new_pool(), db.Db = test_db.of_scene() { _ = db.execute(statement) }
}

pub fn back_up() {
  behind_its_back("""
    do $$ begin
      drop table if exists old_pool, old_party, old_transfer;
      create table old_pool as select * from pool;
      create table old_party as select * from party;
      create table old_transfer as select * from transfer;
    end $$
    """)
}

// Loses the changes since `back_up` while the server runs, as a restore or a failover can.
pub fn restore() {
  behind_its_back("""
    do $$ begin
      alter table pool disable trigger user;
      alter table party disable trigger user;
      alter table transfer disable trigger user;
      delete from transfer;
      delete from party;
      delete from pool;
      insert into pool select * from old_pool;
      insert into party select * from old_party;
      insert into transfer select * from old_transfer;
      alter table pool enable trigger user;
      alter table party enable trigger user;
      alter table transfer enable trigger user;
    end $$
    """)
}
