// The tables, and the rules that the database checks before each commit.
import server/db
import server/idempotency_sql

pub type Migrations {}

// At startup the server runs any of these that it hasn't run before. To change a table, add a step
// at the end, and never edit one that has run.
pub Migrations is db.Schema {
  steps = [
    // Another app has another id, so neither starts on the other's database.
    db.app_id("38163379cd6d7574"),
    idempotency_sql.create_table,
    db.step(
      "create_account",
      """
        create table account (
          id bigserial primary key,
          name text not null,
          role text not null,
          token_hash bytea unique);
        insert into account (name, role) values ('admin', 'staff')
        """,
    ),
    db.step(
      "create_sets",
      """
        create table puppet_set (
          id bigserial primary key,
          owner_id bigint not null references account,
          name text not null,
          unique (owner_id, id));
        create table figure (
          id bigserial primary key,
          set_id bigint not null,
          owner_id bigint not null,
          name text not null,
          foreign key (owner_id, set_id) references puppet_set (owner_id, id));
        create index figure_by_set on figure (set_id, id)
        """,
    ),
  ]
}
