// What's in the database, and what the database itself guards against.
import tasks
import server/db { Db, Tx }
import server/test_db
import /src/main { with_server }
import /src/overdue
import ./api {
  accept, add_series, add_speakers, admin, all_captions, expect_as_previewed, pin, propose,
  put_episode, revision_of, set_palette, speakers_in, usual_colors,
}
import ./samples { add_mystery, hidden_ann, known_bo, masked_voice, voice, voice_is_ann }

with main

// ## What's saved

test "a merge saves the pin and the reveal that it hands over" {
  with_server(() => {
    series = add_mystery(`{"alias":"Woman","name":"Ann"}`, palette: `["white","yellow"]`)
    _ = pin(series, 3, "yellow")
    expect accept(admin(), propose(series, voice_is_ann), revision_of(series)).status() == 200
    expect test_db.rows("""
      select concat_ws(' ', id, alias, name, reveal_episode, reveal_ms, color, is_pinned)
      from speaker order by id
      """)
        .map(row => row[0] else "")
      == ["1 Woman Ann 5 0 yellow t", "2 Bo white f"]
  })
}

// A trigger stands in for a slip in one of the store's statements.
type Slip = loses_pin | loses_reveal | keeps_speaker | loses_captions | moves_too_many

fn add_slip(edit tx: Tx, slip: Slip) {
  match slip {
    :loses_pin => tx.execute("""
      create function slip() returns trigger language plpgsql
      as 'begin new.is_pinned = false; return new; end'
      """)
    :loses_reveal => tx.execute("""
      create function slip() returns trigger language plpgsql
      as 'begin new.reveal_episode = null; new.reveal_ms = null; return new; end'
      """)
    :keeps_speaker => tx.execute("""
      create function slip() returns trigger language plpgsql as 'begin return new; end'
      """)
    :loses_captions => tx.execute("""
      create function slip() returns trigger language plpgsql
      as 'begin delete from caption where speaker = 2; return coalesce(new, old); end'
      """)
    :moves_too_many => tx.execute("""
      create function slip() returns trigger language plpgsql
      as 'begin update caption set speaker = 1 where speaker = 2; return coalesce(new, old); end'
      """)
  }

  if slip is :loses_pin | :loses_reveal {
    tx.execute("create trigger slip before update on speaker for each row execute function slip()")
  } else {
    tx.execute("create trigger slip before delete on speaker for each row execute function slip()")
  }
}

test "a change that isn't stored as it was worked out is rolled back" {
  slip = each(Slip.all)
  with_server(() => {
    series = add_mystery(`{"alias":"Woman","name":"Ann"}`)
    _ = pin(series, 3, "white")
    proposal = propose(series, voice_is_ann)
    before = (revision_of(series), speakers_in(series), all_captions(series))
    with db.Pool = db.new_pool(), Db = test_db.of_scene() {
      db.transaction(tx => add_slip(edit tx, slip))
      expect accept(admin(), proposal, before.0).status() == 500
      expect (revision_of(series), speakers_in(series), all_captions(series)) == before

      db.transaction(tx => tx.execute("drop function slip cascade"))
      expect_as_previewed(series, proposal)
    }
  })
}

// ## What the database refuses

fn is_committed(change: fn(edit Tx)) -> Bool {
  db.transaction(tx => change(edit tx)) catch _ { return false }
  true
}

test "the database itself refuses to change a caption's words or timings" {
  with_server(() => {
    series = add_series()
    add_speakers(series, [known_bo, voice])
    _ = put_episode(series, 1, ["1"])
    with db.Pool = db.new_pool(), Db = test_db.of_scene() {
      expect db.transaction(tx => tx.execute("update caption set text = 'Other.'")) fails _
      expect db.transaction(tx => tx.execute("update caption set start_ms = 1")) fails _
      expect db.transaction(tx => tx.execute("update caption set end_ms = 901")) fails _
      db.transaction(tx => tx.execute("update caption set speaker = 2"))
    }
  })
}

test "the database itself refuses two speakers with one label" {
  with_server(() => {
    for _ in 0..2 { add_speakers(add_series(), [hidden_ann, known_bo]) }
    with db.Pool = db.new_pool(), Db = test_db.of_scene() {
      labels: List<(Text, Text?, Bool)> = [
        ("Woman", none, false),
        ("Ann", none, false),
        ("Cook", some("Woman"), false),
        ("Cook", some("Ann"), false),
        ("Cook", some("Cook"), true),
        ("Waiter", none, true),
      ]

      for (alias, name, is_distinct) in labels {
        was_added = is_committed(tx => tx.execute("""
          insert into speaker (series_id, id, alias, name, color, is_pinned)
          select 1, max(id) + 1, {alias}, {name}, 'white', false from speaker
          """))
        was_edited = is_committed(
          tx => tx.execute(
            "update speaker set alias = {alias}, name = {name} where series_id = 2 and id = 2"
          )
        )
        expect (was_added, was_edited) == (is_distinct, is_distinct)
      }
    }
  })
}

test "the database itself refuses a disguise with a name, no reveal or no other character" {
  with_server(() => {
    add_speakers(add_series(), [known_bo, masked_voice])
    with db.Pool = db.new_pool(), Db = test_db.of_scene() {
      for (character, is_allowed) in [(2, false), (3, false), (1, true)] {
        expect is_committed(
          tx => tx.execute("update speaker set disguise_of = {character} where id = 2")
        ) == is_allowed
      }

      expect not is_committed(tx => tx.execute("update speaker set name = 'Zed' where id = 2"))
      expect not is_committed(
        tx => tx.execute("update speaker set reveal_episode = null, reveal_ms = null")
      )
      expect not is_committed(tx => tx.execute("delete from speaker where id = 1"))
    }

    expect speakers_in("/series/1").map(speaker => speaker.disguise_of) == [none, some(1)]
  })
}

// ## Frozen copies
// Postgres' clock isn't simulated, so slow/freezes.py tests how long it takes.

// Locks a series as a change does, or as someone in psql might, and stalls while a second task ends
// the changes that are older than `limit`. Returns whether its own was still saved.
fn outlasts(limit: Duration, is_change: Bool) -> Bool {
  with db.Pool = db.new_pool(), Db = test_db.of_scene() {
    tasks.map_index(2, at => {
      if at == 1 {
        _ = tasks.sleep(500ms)
        return overdue.end_older_than(limit) == 0
      }

      db.transaction_no_retry(tx => {
        if is_change { overdue.watch(edit tx) }
        _ = tx.execute_and_count("update series set revision = revision + 1")
        _ = tasks.sleep(1s)
      }) catch _ {
        return false
      }

      true
    }) == [true, true]
  }
}

test "only a change that's overdue is ended, and it saves nothing" {
  with_server(() => {
    series = add_series()
    expect outlasts(1h, is_change: true) and outlasts(0s, is_change: false)
    expect not outlasts(0s, is_change: true)
    expect set_palette(series, usual_colors).int_at("revision") == 3
  })
}
