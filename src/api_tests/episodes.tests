// Uploading, showing and deleting episodes.
import json
import server/scenarios { Reply }
import /src/main { with_server }
import /src/model { NewCaption }
import ./api {
  add_series, add_speakers, admin, caption_labels, captions_in, edit_speaker, episode_of,
  is_refused, looks_in, pin, put_episode, unpin, usual_colors,
}
import ./samples { hidden_ann, known_bo, voice }

with main

test "an upload colors its speakers, and labels them when colors run out" {
  with_server(() => {
    series = add_series()
    add_speakers(series, [hidden_ann, known_bo, voice])
    expect put_episode(series, 1, ["1222"]).status() == 200
    expect looks_in(series, 1) == ["yellow", "white", "white", "white"]
    expect put_episode(series, 2, ["1132"]).status() == 200
    expect looks_in(series, 2) == ["yellow Woman", "yellow Ann", "yellow Voice", "white"]
    expect looks_in(series, 1) == ["yellow", "white", "white", "white"]
  })
}

test "a pin moves the others, and two pins on one color bring labels" {
  with_server(() => {
    series = add_series()
    add_speakers(series, [known_bo, voice])
    _ = put_episode(series, 1, ["112"])
    _ = pin(series, 2, "white")
    expect looks_in(series, 1) == ["yellow", "yellow", "white"]
    _ = pin(series, 1, "white")
    expect looks_in(series, 1) == ["white Bo", "white Bo", "white Voice"]
    _ = unpin(series, 2)
    expect looks_in(series, 1) == ["white", "white", "yellow"]
  })
}

test "an episode is replaced or deleted whole, and only in its own series" {
  with_server(() => {
    (series, other) = (add_series(), add_series())
    for path in [copy series, copy other] {
      add_speakers(path, [known_bo, voice])
      _ = put_episode(path, 1, ["12"])
    }

    _ = put_episode(series, 1, ["2"])
    expect captions_in(series, 1).map(caption => (caption.id, caption.speaker)) == [(3, 2)]
    expect admin().delete("{series}/episodes/1").status() == 200
    expect admin().get("{series}/episodes/1").status() == 404
    expect admin().delete("{series}/episodes/1").status() == 404
    expect captions_in(other, 1).size == 2
  })
}

test "a bad upload changes nothing" {
  with_server(() => {
    series = add_series()
    add_speakers(series, [voice])
    _ = put_episode(series, 1, ["1"])
    expect is_refused(put_episode(series, 1, ["12"]), "no_speaker")
    expect put_episode(series, 1, []).status() == 400
    for (good, bad) in [
      ("900", "0"),
      ("900", "86400001"),
      ("Line 1.", ""),
      ("Line ", `a\n\n`),
      ("Line ", `\u0000`),
    ] {
      expect admin().put("{series}/episodes/1", episode_of(["1"]).replace(good, bad)).status()
        == 400
    }

    expect captions_in(series, 1).map(caption => caption.id) == [1]
  })
}

test "a reveal doesn't move when its episode is retimed" {
  with_server(() => {
    series = add_series(`["white"]`)
    add_speakers(series, [
      `{"alias":"Woman","name":"Ann","revealed_at":{"episode":1,"at_ms":2000}}`,
      `{"alias":"Bo"}`,
    ])
    expect put_episode(series, 1, ["121"]).status() == 200
    expect caption_labels(series, 1) == ["Woman", "Bo", "Ann"]

    expect admin().put("{series}/episodes/1", episode_of(["121"], from_ms: 10_000)).status() == 200
    expect caption_labels(series, 1) == ["Ann", "Bo", "Ann"]

    expect edit_speaker(series, 1, `{"revealed_at":{"episode":1,"at_ms":12000}}`).status() == 200
    expect caption_labels(series, 1) == ["Woman", "Bo", "Ann"]
  })
}

fn put_captions(series: Str, episode: Int, captions: [NewCaption]) -> Reply {
  admin().put("{series}/episodes/{episode}", json.object().put("captions", captions).finish())
}

const greeting = NewCaption { scene: 1, start_ms: 0, end_ms: 900, speaker: 1, text: "Hi." }

test "two who speak at once are only told apart if they're in one scene" {
  with_server(() => {
    series = add_series(usual_colors)
    add_speakers(series, [`{"alias":"Ann"}`, `{"alias":"Bo"}`])
    bo = NewCaption { ..greeting, speaker: 2 }
    expect put_captions(series, 1, [greeting, NewCaption { ..bo, scene: 2 }]).status() == 200
    expect looks_in(series, 1) == ["white", "white"]
    expect put_captions(series, 1, [greeting, bo]).json_at("recolored")
      == `[{"speaker":2,"from":"white","to":"yellow"}]`
  })
}

test "an upload may reach each limit, but not pass it" {
  with_server(() => {
    series = add_series(usual_colors)
    add_speakers(series, [voice])
    for (caption, status) in [
      (NewCaption { ..greeting, text: "😀".repeat(500) }, 200),
      (NewCaption { ..greeting, text: "😀".repeat(501) }, 400),
      (NewCaption { ..greeting, start_ms: 86_399_100, end_ms: 86_400_000 }, 200),
      (NewCaption { ..greeting, scene: 99_999 }, 200),
      (NewCaption { ..greeting, scene: 100_000 }, 400),
      (NewCaption { ..greeting, scene: 0 }, 400),
    ] {
      expect put_captions(series, 1, [caption]).status() == status
    }

    for (count, status) in [(5_000, 200), (5_001, 400)] {
      expect put_captions(series, 1, List.filled(count, greeting)).status() == status
    }

    for (episode, status) in [(99_999, 200), (100_000, 404), (0, 404)] {
      expect put_captions(series, episode, [greeting]).status() == status
    }
  })
}

test "the file for viewers has no name before its reveal" {
  with_server(() => {
    series = add_series(`["white"]`)
    add_speakers(series, [hidden_ann, known_bo])
    _ = put_episode(series, 2, ["112", "1"])
    reply = admin().get("{series}/episodes/2/captions.vtt")
    expect reply.header("content-type") == "text/vtt; charset=utf-8"
    expect reply.body == """
      WEBVTT

      00:00:00.000 --> 00:00:00.900
      <c.white>Woman: Line 1.</c>

      00:00:01.000 --> 00:00:01.900
      <c.white>Ann: Line 2.</c>

      00:00:02.000 --> 00:00:02.900
      <c.white>Bo: Line 3.</c>

      00:00:03.000 --> 00:00:03.900
      <c.white>Line 4.</c>

      """
  })
}
