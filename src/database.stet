// The tables.
import server/db
import server/db_rules
import server/idempotency_sql
import ./access

pub type Migrations {}

// At startup the server runs any of these that it hasn't run before. To change a table, add a step
// at the end, and never edit one that has run.
pub Migrations is db.Schema {
  plain = access.system_names
  steps = [
    // Another app has another id, so neither starts on the other's database. Only change it if you
    // copy this project to begin a new app.
    db.app_id("9f2e73f9529136cc"),
    idempotency_sql.create_table,
    db.step(
      "create_account",
      """
        create table account (
          id bigserial primary key,
          name text not null,
          role text not null,
          token_hash bytea unique);
        insert into account (name, role) values ('admin', 'staff')
        """,
    ),
    db.step(
      "create_series",
      """
        create table series (
          id bigserial primary key,
          title text not null,
          palette text[] not null check (cardinality(palette) > 0),
          revision bigint not null default 0)
        """,
    ),
    db.step(
      "create_speaker",
      """
        alter table series add column next_speaker bigint not null default 1;
        create table speaker (
          series_id bigint not null references series,
          id bigint not null,
          alias text not null,
          name text,
          reveal_episode integer,
          reveal_ms integer,
          color text not null,
          is_pinned boolean not null,
          primary key (series_id, id),
          check ((reveal_episode is null) = (reveal_ms is null)))
        """,
    ),
    db.step(
      "create_caption",
      """
        alter table series add column next_caption bigint not null default 1;
        create table caption (
          series_id bigint not null,
          id bigint not null,
          episode integer not null,
          scene integer not null,
          start_ms integer not null,
          end_ms integer not null check (end_ms > start_ms),
          speaker bigint not null,
          text text not null,
          primary key (series_id, id),
          foreign key (series_id, speaker) references speaker);
        create index caption_by_episode on caption (series_id, episode, id);
        create index caption_by_speaker on caption (series_id, speaker)
        """,
    ),
    db_rules.on_update(
      "only_speaker_changes",
      "caption",
      """
        (new.series_id, new.id, new.episode, new.scene, new.start_ms, new.end_ms, new.text)
          = (old.series_id, old.id, old.episode, old.scene, old.start_ms, old.end_ms, old.text)
        """,
    ),
    db.step(
      "create_proposal",
      """
        create table proposal (
          id bigserial primary key,
          series_id bigint not null references series,
          change jsonb not null,
          status text not null default 'open',
          proposed_by bigint not null references account,
          decided_by bigint references account,
          check ((status = 'open') = (decided_by is null)));
        create index proposal_by_series on proposal (series_id, id)
        """,
    ),
    db.step(
      "index_labels",
      """
        create index speaker_by_alias on speaker (series_id, alias);
        create index speaker_by_name on speaker (series_id, name)
        """,
    ),

    // One speaker's alias can't be another's name either, so a unique index won't do.
    db_rules.on_insert(
      "new_labels_are_distinct",
      "speaker",
      """
        not exists (select 1 from speaker other
          where other.series_id = new.series_id and other.id <> new.id
            and (other.alias in (new.alias, new.name) or other.name in (new.alias, new.name)))
        """,
    ),
    db_rules.on_update(
      "edited_labels_are_distinct",
      "speaker",
      """
        (new.series_id, new.alias, new.name) is not distinct from (old.series_id, old.alias, old.name)
          or not exists (select 1 from speaker other
            where other.series_id = new.series_id and other.id <> new.id
              and (other.alias in (new.alias, new.name) or other.name in (new.alias, new.name)))
        """,
    ),

    // A deleted episode keeps its row. An older build would change episodes without recording it,
    // so it must not start.
    db.step(
      "create_episode",
      """
        create table episode (
          series_id bigint not null references series,
          number integer not null,
          changed_at bigint not null,
          primary key (series_id, number));
        insert into episode (series_id, number, changed_at)
          select distinct series.id, caption.episode, series.revision
          from series join caption on caption.series_id = series.id
        """,
    ).block_rollback(),

    // An older build would take a disguise for an ordinary speaker, and repair the wrong colors.
    db.step(
      "add_disguise",
      """
        alter table speaker
          add column disguise_of bigint,
          add foreign key (series_id, disguise_of) references speaker,
          add check (disguise_of is null
            or (disguise_of <> id and name is null and reveal_episode is not null))
        """,
    ).block_rollback(),
  ]
}
