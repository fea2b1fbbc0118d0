// The tables.
import server/cached
import server/db
import server/db_group
import server/db_rules
import server/idempotency_sql

pub type Migrations {}

// At startup the server runs any of these that it hasn't run before. To change a table, add a step
// at the end, and never edit one that has run.
pub Migrations is db.Schema {
  steps = [
    // This keeps the server from starting on another app's database.
    db.app_id("db356cd8d3c2b7eb"),
    idempotency_sql.create_table,
    db.step(
      "create_account",
      """
        create table account (
          id bigserial primary key,
          name text not null,
          role text not null,
          token_hash bytea unique);
        insert into account (name, role) values ('admin', 'staff')
        """,
    ),
    db.step(
      "create_pool",
      """
        create table pool (
          id bigserial primary key,
          manager_id bigint not null references account,
          name text not null,
          unique (manager_id, id))
        """,
    ),
    db_group.create_table,
    db.step(
      "create_party",
      """
        alter table pool add revision bigint not null default 0;
        create table party (
          id bigserial primary key,
          manager_id bigint not null,
          pool_id bigint not null,
          name text not null,
          balance bigint not null,
          stock bigint check (stock >= 0),
          counted_at timestamptz,
          check ((stock is null) = (counted_at is null)),
          unique (manager_id, pool_id, id),
          foreign key (manager_id, pool_id) references pool (manager_id, id));
        create index party_by_pool on party (pool_id)
        """,
    ),
    db_rules.always(
      "balances_sum_to_zero",
      "pool",
      "0 = (select coalesce(sum(balance), 0) from party where pool_id = pool.id)",
    ),
    db.step(
      "create_transfer",
      """
        create table transfer (
          id bigserial primary key,
          manager_id bigint not null,
          pool_id bigint not null,
          from_id bigint not null,
          to_id bigint not null check (to_id <> from_id),
          pallets bigint not null check (pallets > 0),
          exchanged_at timestamptz not null,
          unique (manager_id, pool_id, id),
          foreign key (manager_id, pool_id) references pool (manager_id, id),
          foreign key (manager_id, pool_id, from_id) references party (manager_id, pool_id, id),
          foreign key (manager_id, pool_id, to_id) references party (manager_id, pool_id, id))
        """,
    ),
    cached.create_table,
    db.step(
      "add_pool_changed_at",
      "alter table pool add changed_at timestamptz not null default now()",
    ),
    db_rules.on_update("transfer_is_never_edited", "transfer", "false"),
    db_rules.on_delete("transfer_is_never_deleted", "transfer", "false"),
    db.step(
      "admin_has_no_stored_token",
      """
        update account set token_hash = null where id = 1;
        alter table account add check (id <> 1 or token_hash is null)
        """,
    ),
    db.step(
      "create_run",
      """
        create table run (
          id bigserial primary key,
          manager_id bigint not null,
          pool_id bigint not null,
          opened_at timestamptz not null,
          revision bigint not null,
          status text not null check (status in ('open', 'closed')),
          unique (manager_id, pool_id, id),
          foreign key (manager_id, pool_id) references pool (manager_id, id));
        create unique index one_open_run on run (manager_id, pool_id) where status = 'open'
        """,
    ),
    db.step(
      "create_movement_and_carried",
      """
        create table movement (
          manager_id bigint not null,
          pool_id bigint not null,
          run_id bigint not null,
          step bigint not null,
          from_id bigint not null,
          to_id bigint not null check (to_id <> from_id),
          pallets bigint not null check (pallets > 0),
          primary key (manager_id, pool_id, run_id, step),
          foreign key (manager_id, pool_id, run_id) references run (manager_id, pool_id, id),
          foreign key (manager_id, pool_id, from_id) references party (manager_id, pool_id, id),
          foreign key (manager_id, pool_id, to_id) references party (manager_id, pool_id, id));
        create table carried (
          manager_id bigint not null,
          pool_id bigint not null,
          run_id bigint not null,
          party_id bigint not null,
          balance bigint not null check (balance <> 0),
          primary key (manager_id, pool_id, run_id, party_id),
          foreign key (manager_id, pool_id, run_id) references run (manager_id, pool_id, id),
          foreign key (manager_id, pool_id, party_id) references party (manager_id, pool_id, id))
        """,
    ),
    db_rules.on_update(
      "run_only_closes",
      "run",
      """
        new.status = 'closed' and new.opened_at = old.opened_at and new.revision = old.revision
        """,
    ),
    db.step(
      "add_movement_transfer_id",
      """
        alter table movement add transfer_id bigint unique,
          add foreign key (manager_id, pool_id, transfer_id)
            references transfer (manager_id, pool_id, id)
        """,
    ),
    db_rules.on_update(
      "movement_is_only_confirmed_once",
      "movement",
      """
        old.transfer_id is null
          and new.run_id = old.run_id and new.step = old.step and new.pallets = old.pallets
          and new.from_id = old.from_id and new.to_id = old.to_id
          and exists (
            select from transfer where transfer.id = new.transfer_id
              and from_id = new.from_id and to_id = new.to_id and pallets <= new.pallets)
        """,
    ),
    db_rules.on_delete("movement_is_never_deleted", "movement", "false"),
    db.step(
      "add_party_retired",
      """
        alter table party add retired boolean not null default false,
          add check (not retired or balance = 0)
        """,
    ),
    db_rules.on_update(
      "party_in_open_run_is_not_retired",
      "party",
      """
        old.retired or not new.retired or not exists (
          select from run join movement on movement.manager_id = run.manager_id
            and movement.pool_id = run.pool_id and movement.run_id = run.id
          where run.manager_id = new.manager_id and run.pool_id = new.pool_id
            and run.status = 'open' and movement.transfer_id is null
            and new.id in (movement.from_id, movement.to_id))
        """,
    ),
  ]
}
