// An old copy of an episode never undoes later work.
import json
import sql
import tasks
import server/scenarios { start }
import /src/main { with_server, with_upgraded_server }
import /src/model { NewCaption }
import ./api {
  accept, add_account, admin, all_captions, captions_in, copy_of, delete_copy, episode_of,
  episodes_in, is_refused, is_stale, looks_in, pin, propose, put_copy, put_episode, revision_of,
}
import ./samples { add_conversation }

with main

// ## Uploads

// Returns the revision that it makes.
fn split_off_twin(series: Str, caption: Int) -> Int {
  split =
    "\{\"type\":\"split\",\"from\":1,\"captions\":[{caption}]," + `"new_speaker":{"alias":"Twin"}}`
  accept(admin(), propose(series, split), revision_of(series)).int_at("revision")
}

test "a fetched episode can be uploaded without what the server added, and If-Match is ignored" {
  with_server(() => {
    series = add_conversation()
    episode = "{series}/episodes/1"
    fetched = admin().get(episode)
    expect admin().put(episode, fetched.body).status() == 400

    captions = json.decode<List<NewCaption>>(fetched.json_at("captions"))
    trimmed = json.object().int("revision", fetched.int_at("revision")).put("captions", captions)
    expect admin().put(episode, trimmed.finish()).body == `{"revision":4,"recolored":[]}`
    expect captions_in(series, 1).map(caption => caption.id) == [4, 5, 6]

    unguarded = json.object().put("captions", captions).finish()
    expect admin().with_header("if-match", `"0"`).put(episode, unguarded).int_at("revision") == 5
  })
}

test "an old copy doesn't undo a split" {
  with_server(() => {
    (cap, series) = (add_account("cap", :captioner), add_conversation())
    expect split_off_twin(series, 3) == 4
    expect is_stale(cap.put("{series}/episodes/1", copy_of("3")))
    twin = captions_in(series, 1)[2]
    expect revision_of(series) == 4 and (twin.id, twin.speaker, twin.color) == (3, 3, "cyan")

    expect put_copy(series, 1, revision: 4).int_at("revision") == 5
    expect is_stale(put_copy(series, 1, revision: 4))
    expect put_episode(series, 1, ["121"]).int_at("revision") == 6
    expect admin().put("{series}/episodes/1", copy_of("null")).int_at("revision") == 7
    expect is_stale(put_copy(series, 1, revision: 6))
  })
}

test "new colors, and work on other episodes or series, don't make a copy stale" {
  with_server(() => {
    (series, other) = (add_conversation(), add_conversation())
    expect split_off_twin(other, 3) == 4
    expect put_copy(series, 2, revision: 0).int_at("revision") == 4
    expect pin(series, 2, "white").int_at("revision") == 5
    expect looks_in(series, 1) == ["yellow", "white", "yellow"]
    expect split_off_twin(series, 6) == 6
    expect put_copy(series, 1, revision: 3).int_at("revision") == 7
  })
}

test "an upload's revision is a whole number that the series has reached" {
  with_server(() => {
    series = add_conversation()
    for episode in [1, 2] {
      for revision in [4, Int.max_value()] { expect is_stale(put_copy(series, episode, revision)) }
    }

    for bad in ["-1", "1.5", `"3"`, "true"] {
      expect admin().put("{series}/episodes/1", copy_of(bad)).status() == 400
    }

    expect revision_of(series) == 3
  })
}

test "a merge or a deletion makes a copy stale, before any other refusal and after a restart" {
  with_server(() => {
    series = add_conversation()
    merge = propose(series, `{"type":"merge","from":2,"into":1}`)
    expect accept(admin(), merge, 3).int_at("revision") == 4
    expect is_stale(put_copy(series, 1, revision: 3))
    expect is_refused(put_copy(series, 1, revision: 4), "no_speaker")

    expect admin().delete("{series}/episodes/1").int_at("revision") == 5
    start([])
    expect is_stale(put_copy(series, 1, revision: 4, scene: "1"))
    expect put_copy(series, 1, revision: 5, scene: "1").status() == 200
  })
}

test "of ten uploads of one copy at once, one is saved, and that one can be repeated" {
  with_server(() => {
    (series, body) = (add_conversation(), copy_of("3"))
    clients = List.filled_by(10, at => admin().with_header("idempotency-key", "key {at}"))
    replies = tasks.map_index(10, at => clients[at].put("{series}/episodes/1", body))
    expect replies.count(is_stale) == 9

    winner = replies.find_where(reply => reply.status() == 200) else panic("none was saved")
    repeat = clients[winner].put("{series}/episodes/1", body)
    expect repeat.status() == 200 and repeat.body == replies[winner].body
    expect revision_of(series) == 4
  })
}

test "of an upload and a split at once, only one is saved" {
  with_server(() => {
    series = add_conversation()
    split =
      propose(series, `{"type":"split","from":1,"captions":[3],"new_speaker":{"alias":"Twin"}}`)
    splits_first = each(true, false)
    statuses = tasks.map_index(2, at => {
      if (at == 0) == splits_first { return accept(admin(), split, 3).status() }
      put_copy(series, 1, revision: 3).status()
    })

    expect statuses.sorted() == [200, 409] and revision_of(series) == 4
    was_split = (statuses[0] == 200) == splits_first
    expect captions_in(series, 1)[2].speaker == if was_split { 3 } else { 1 }
  })
}

test "episodes from before uploads had a revision last changed at their series' revision" {
  rows: List<Sql> = [
    """
      insert into series (title, palette, revision, next_speaker, next_caption)
      values ('Harbor', array['white'], 7, 2, 4), ('Valley', array['white'], 2, 2, 2)
      """,
    """
      insert into speaker (series_id, id, alias, color, is_pinned)
      values (1, 1, 'Woman', 'white', false), (2, 1, 'Woman', 'white', false)
      """,
    """
      insert into caption (series_id, id, episode, scene, start_ms, end_ms, speaker, text)
      values (1, 1, 1, 1, 0, 900, 1, 'Hi.'), (1, 2, 1, 1, 900, 999, 1, 'Hi.'),
        (1, 3, 2, 1, 0, 900, 1, 'Hi.'), (2, 1, 3, 1, 0, 900, 1, 'Hi.')
      """,
  ]

  with_upgraded_server(steps_run: 11, rows, () => {
    expect is_stale(put_copy("/series/1", 1, revision: 6, scene: "1"))
    expect put_copy("/series/1", 1, revision: 7, scene: "1").int_at("revision") == 8
    expect put_copy("/series/1", 3, revision: 0, scene: "1").int_at("revision") == 9

    start([])
    expect is_stale(put_copy("/series/1", 2, revision: 6, scene: "1"))
    expect put_copy("/series/1", 2, revision: 7, scene: "1").int_at("revision") == 10
    expect is_stale(put_copy("/series/2", 3, revision: 1, scene: "1"))
    expect put_copy("/series/2", 3, revision: 2, scene: "1").int_at("revision") == 3
  })
}

// ## Deletions

// Episode 1 last changed at revision 4, and episode 2 at 5.
fn add_reuploaded_series() -> Text {
  series = add_conversation()
  expect put_episode(series, 1, ["12"]).int_at("revision") == 4
  expect put_episode(series, 2, ["12"]).int_at("revision") == 5
  series
}

test "a deletion that gives an old revision doesn't remove newer captions" {
  with_server(() => {
    series = add_reuploaded_series()
    before = all_captions(series)
    for revision in [0, 3, 6, Int.max_value()] { expect is_stale(delete_copy(series, 1, revision)) }
    expect revision_of(series) == 5 and all_captions(series) == before

    expect delete_copy(series, 1, revision: 4).int_at("revision") == 6
    for revision in [3, 4, 6, 7] { expect delete_copy(series, 1, revision).status() == 404 }
    expect admin().delete("{series}/episodes/2").int_at("revision") == 7
    expect episodes_in(series).is_empty()
  })
}

test "a deletion's revision is one whole number from 0 up" {
  with_server(() => {
    series = add_reuploaded_series()
    for bad in ["-1", "1.5", "x", "", "null", "4e0", "9223372036854775808", "4&revision=3"] {
      for episode in [1, 9] {
        expect admin().delete("{series}/episodes/{episode}?revision={bad}").status() == 400
      }
    }

    expect admin().delete("{series}/episodes/1?revision").status() == 400
    expect revision_of(series) == 5 and episodes_in(series) == [1, 2]
  })
}

test "a revision in a deletion's body or an upload's query is refused, and not ignored" {
  with_server(() => {
    series = add_reuploaded_series()
    episode = "{series}/episodes/1"
    for body in [
      `{"revision":4}`,
      `{"revision":null}`,
      `{"\u0072evision":3}`,
      copy_of("4"),
      `{revision:4}`,
    ] {
      for path in [copy episode, "{episode}?revision=4"] {
        expect admin().call("DELETE", path, body).status() == 400
      }
    }

    expect admin().call("DELETE", episode, "revision=4", :form).status() == 400
    for query in [
      "revision=4", "revision=x", "revision=", "revision", "a=1&revision=4&revision=4",
    ] {
      for body in [episode_of(["1"]), copy_of("4")] {
        expect admin().put("{episode}?{query}", body).status() == 400
      }
    }

    expect revision_of(series) == 5 and episodes_in(series) == [1, 2]

    // Anything else there is ignored.
    expect admin().put("{episode}?a=1", episode_of(["1"])).status() == 200
    expect admin().call("DELETE", "{episode}?a=1", `{"why":"an old revision"}`).status() == 200
    expect admin().call("DELETE", "{series}/episodes/2", "Bye.", :text).status() == 200
  })
}

test "of an upload and a deletion of one copy at once, only one is saved" {
  deletes_first = each(true, false)
  with_server(() => {
    series = add_conversation()
    replies = tasks.map_index(2, at => {
      if (at == 0) == deletes_first { return delete_copy(series, 1, revision: 3) }
      put_copy(series, 1, revision: 3)
    })

    expect replies.count(reply => reply.status() == 200) == 1 and replies.count(is_stale) == 1
    expect revision_of(series) == 4
    was_deleted = (replies[0].status() == 200) == deletes_first
    expect episodes_in(series).is_empty() == was_deleted
  })
}
