// The tables, and the rules that the database itself keeps about their rows.
import server/db
import server/idempotency_sql

pub type Migrations {}

// At startup the server runs any of these that it hasn't run before. To change a table, add a step
// at the end, and never edit one that has run.
pub Migrations is db.Schema {
  steps = [
    db.app_id("04edcb94fd74b57c"),
    idempotency_sql.create_table,
    db.step(
      "create_person",
      """
        create table person (
          name text primary key,
          kind text not null check (kind in ('engineer', 'approver', 'officer')),
          token_hash bytea unique)
        """,
    ),
    db.step(
      "create_role",
      """
        create table role (
          name text primary key,
          max_minutes integer not null check (max_minutes > 0))
        """,
    ),
  ]
}
