// The tables.
import server/db
import server/idempotency_sql

pub type Migrations {}

// At startup the server runs any of these that it hasn't run before. To change a table, add a step
// at the end, and never edit one that has run.
pub Migrations is db.Schema {
  steps = [
    // Another app has another id, so neither starts on the other's database.
    db.app_id("1a8afd6cbd8619f9"),
    idempotency_sql.create_table,
    db.step(
      "create_account",
      """
        create table account (
          id bigserial primary key,
          name text not null,
          role text not null,
          token_hash bytea unique);
        insert into account (name, role) values ('admin', 'staff')
        """,
    ),
    db.step(
      "create_party",
      """
        create table party (
          id bigserial primary key,
          name text not null unique,
          forwarding_days integer not null check (forwarding_days between 0 and 90))
        """,
    ),
    db.step("create_holiday", "create table holiday (day date primary key)"),
  ]
}
