// The tables, and the rules that the database itself keeps about their rows.
import server/db
import server/idempotency_sql

pub type Migrations {}

// At startup the server runs any of these that it hasn't run before. To change a table, add a step
// at the end, and never edit one that has run.
pub Migrations is db.Schema {
  steps = [
    db.app_id("04edcb94fd74b57c"),
    idempotency_sql.create_table,
    db.step(
      "create_person",
      """
        create table person (
          name text primary key,
          kind text not null check (kind in ('engineer', 'approver', 'officer')),
          token_hash bytea unique)
        """,
    ),
    db.step(
      "create_role",
      """
        create table role (
          name text primary key,
          max_minutes integer not null check (max_minutes > 0))
        """,
    ),
    db.step(
      "create_clock",
      """
        create table clock (
          is_the_row boolean primary key default true check (is_the_row),
          at timestamptz not null);
        insert into clock (at) values ('epoch')
        """,
    ),
    db.step(
      "create_shift",
      """
        create table shift (
          id bigserial primary key,
          name text not null,
          starts_at timestamptz not null unique,
          added_by text not null references person)
        """,
    ),
  ]
}
