// The tables.
import server/db
import server/idempotency_sql

pub type Migrations {}

// At startup the server runs any of these that it hasn't run before. To change a table, add a step
// at the end, and never edit one that has run.
pub Migrations is db.Schema {
  steps = [
    // Another app has another id, so neither starts on the other's database. Only change it if you
    // copy this project to begin a new app.
    db.app_id("9f2e73f9529136cc"),
    idempotency_sql.create_table,
    db.step(
      "create_account",
      """
        create table account (
          id bigserial primary key,
          name text not null,
          role text not null,
          token_hash bytea unique);
        insert into account (name, role) values ('admin', 'staff')
        """,
    ),
    db.step(
      "create_series",
      """
        create table series (
          id bigserial primary key,
          title text not null,
          palette text[] not null check (cardinality(palette) > 0),
          revision bigint not null default 0)
        """,
    ),
    db.step(
      "create_speaker",
      """
        alter table series add column next_speaker bigint not null default 1;
        create table speaker (
          series_id bigint not null references series,
          id bigint not null,
          alias text not null,
          name text,
          reveal_episode integer,
          reveal_ms integer,
          color text not null,
          is_pinned boolean not null,
          primary key (series_id, id),
          check ((reveal_episode is null) = (reveal_ms is null)))
        """,
    ),
  ]
}
