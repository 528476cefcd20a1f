// The tables. `stet test` checks every statement in the program against them.
import server/db
import server/idempotency_sql

pub type Migrations {}

// At startup the server runs any of these that it hasn't run before. To change a table, add a step
// at the end, and never edit one that has run.
pub Migrations is db.Schema {
  steps = [
    // Another app has another id, so neither starts on the other's database. Only change it if you
    // copy this project to begin a new app.
    db.app_id("0303b4279af0297b"),
    idempotency_sql.create_table,
    db.step(
      "create_account",
      """
        create table account (
          id bigserial primary key,
          name text not null,
          role text not null,
          token_hash bytea unique);
        insert into account (name, role) values ('admin', 'admin')
        """,
    ),
    db.step(
      "create_wheel",
      """
        create table wheel (
          teeth integer primary key check (teeth > 0),
          copies integer not null check (copies > 0))
        """,
    ),
    db.step(
      "create_cutter",
      """
        create table cutter (
          id bigserial primary key,
          name text not null unique,
          module_mm numeric(7, 4) not null check (module_mm > 0),
          angle_degrees numeric(6, 4) not null check (angle_degrees > 0));
        create index cutter_by_tooth on cutter (module_mm, angle_degrees)
        """,
    ),
  ]
}
