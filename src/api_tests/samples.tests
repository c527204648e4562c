// Speakers and series that the tests in several files begin with.
import json
import ./api {
  add_series, add_speakers, admin, colors_in, distinct_labels, expect_as_previewed, opening_labels,
  propose, put_episode, usual_colors,
}

pub const hidden_ann: Str =
  `{"alias":"Woman","name":"Ann","revealed_at":{"episode":2,"at_ms":1000}}`

pub const known_bo: Str = `{"alias":"Detective","name":"Bo"}`
pub const voice: Str = `{"alias":"Voice"}`
pub const masked_voice: Str = `{"alias":"Masked voice","revealed_at":{"episode":5,"at_ms":0}}`

pub const masked_ann: Str =
  `{"alias":"Masked voice","name":"Ann Lee","revealed_at":{"episode":5,"at_ms":0}}`

pub const voice_is_ann: Str = `{"type":"merge","from":3,"into":1}`

// Ann (1) is white in episode 1. In episode 2, a yellow voice (3) talks to Bo (2), who is white.
pub fn add_harbor() -> Text {
  series = add_series()
  add_speakers(series, [hidden_ann, known_bo, voice])
  _ = put_episode(series, 1, ["1111", "2"])
  _ = put_episode(series, 2, ["322"])
  series
}

// Ann (1), Bo (2) and Ann again speak in the one scene of episode 1. It's at revision 3.
pub fn add_conversation() -> Text {
  series = add_series(usual_colors)
  add_speakers(series, [`{"alias":"Ann"}`, `{"alias":"Bo"}`])
  expect put_episode(series, 1, ["121"]).int_at("revision") == 3
  series
}

// Bo (2) talks to speaker 1 in episode 1, and to speaker 3 in episodes 2 and 6.
pub fn add_mystery(first: Str, third: Str = masked_voice, palette: Str = `["white"]`) -> Text {
  series = add_series(palette)
  add_speakers(series, [first, `{"alias":"Bo"}`, third])
  for (episode, scene) in [(1, "12"), (2, "32"), (6, "32")] {
    expect put_episode(series, episode, [scene]).status() == 200
  }

  series
}

pub fn opening_labels_after(series: Str, change: Str = voice_is_ann) -> List<Text> {
  expect_as_previewed(series, propose(series, change))
  opening_labels(series)
}

// Ann, Bo, Cy, Di and Ed share episode 1, each with less to say than the last. Ann and Flo share
// episode 2.
pub fn add_ensemble() -> Text {
  series = "/series/{admin().post("/series", `{"title":"Harbor"}`).int_at("id")}"
  for alias in ["Ann", "Bo", "Cy", "Di", "Ed", "Flo"] {
    add_speakers(series, [json.object().text("alias", alias).finish()])
  }

  _ = put_episode(series, 1, ["111112222333445"])
  expect put_episode(series, 2, ["16"]).int_at("revision") == 8
  expect colors_in(series) == ["white", "yellow", "cyan", "green", "green", "yellow"]
  expect distinct_labels(series, 1) == ["Di", "Ed"] and distinct_labels(series, 2) == []
  series
}
