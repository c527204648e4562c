// These tests run the real server beside an empty database, on a simulated network and clock.
import json
import keys { FakeKeys }
import server/db { Schema }
import server/scenarios { Reply, TestClient, anonymous, as_user }
import server/test_db

with scenarios

const admin_token: Str = "the admin's token for tests"

// The test database accepts any client, so its password is empty.
with Keys, KeyChecks =
  FakeKeys.with_keys([("DATABASE_URL", "".bytes), ("ADMIN_TOKEN", admin_token.bytes)])

fn with_server(scene: fn()) { test_db.run(main, database.Migrations.steps, scene) }

fn with_token(name: Str, token: Str) -> TestClient {
  as_user(name).with_header("authorization", "Bearer {token}")
}

fn admin() -> TestClient { with_token("admin", admin_token) }

fn add_account(name: Str, role: Role) -> TestClient {
  body = json.object().text("name", name).text("role", role.name).finish()
  id = admin().post("/accounts", body).int_at("id")
  with_token(name, admin().post("/accounts/{id}/token", "").text_at("token"))
}

// ## Accounts and series

test "only staff hand out tokens, and a new token ends the last one" {
  with_server(() => {
    (eve, series) = (add_account("eve", :editor), `{"title":"Harbor"}`)
    expect eve.post("/series", series).status() == 201
    expect anonymous().post("/series", series).status() == 401
    expect eve.post("/accounts/2/token", "").status() == 403
    expect admin().post("/accounts/2/token", "").status() == 201
    expect eve.post("/series", series).status() == 401
  })
}

test "a palette has one or more different colors" {
  with_server(() => {
    for colors in [`[]`, `["white","white"]`, `["mauve"]`] {
      expect admin().post("/series", "\{\"title\":\"Harbor\",\"palette\":{colors}}").status() == 400
    }

    expect admin().post("/series", `{"title":"Harbor","palette":["red"]}`).status() == 201
  })
}

// ## Speakers

// Returns the series' path.
fn add_series(palette: Str = `["white","yellow"]`) -> Text {
  id = admin().post("/series", "\{\"title\":\"Harbor\",\"palette\":{palette}}").int_at("id")
  "/series/{id}"
}

fn add_speakers(series: Str, identities: [Str]) {
  for identity in identities {
    expect admin().post("{series}/speakers", identity).status() == 201
  }
}

fn is_refused(reply: Reply, code: Str) -> Bool {
  reply.status() == 409 and reply.contains("\"{code}\"")
}

const hidden_ann: Str = `{"alias":"Woman","name":"Ann","revealed_at":{"episode":2,"at_ms":1000}}`

test "only an editor edits a speaker, and what isn't sent is kept" {
  with_server(() => {
    (cap, eve, series) = (add_account("cap", :captioner), add_account("eve", :editor), add_series())
    expect cap.post("{series}/speakers", hidden_ann).int_at("id") == 1
    for change in [`{"pinned_color":"yellow"}`, `{"revealed_at":null}`] {
      expect cap.patch("{series}/speakers/1", change).status() == 403
    }

    pinned = eve.patch("{series}/speakers/1", `{"pinned_color":"yellow"}`)
    expect pinned.json_at("recolored") == `[{"speaker":1,"from":"white","to":"yellow"}]`
    expect eve.patch("{series}/speakers/1", `{"alias":"Stranger"}`).int_at("revision") == 3
    expect cap.get("{series}/speakers").json_at("items.0")
      == `{"id":1,"alias":"Stranger","name":"Ann","revealed_at":{"episode":2,"at_ms":1000},`
        + `"color":"yellow","pinned_color":"yellow"}`
  })
}

test "a speaker with a bad label or color is refused" {
  with_server(() => {
    series = add_series()
    add_speakers(series, [hidden_ann, `{"alias":"Waiter"}`])
    expect is_refused(admin().post("{series}/speakers", `{"alias":"WOMAN"}`), "same_label")
    expect is_refused(admin().patch("{series}/speakers/2", `{"alias":"Ann's dad"}`), "spoiler")
    expect is_refused(
      admin().patch("{series}/speakers/2", `{"pinned_color":"red"}`),
      "not_in_palette",
    )
    expect admin().post("{series}/speakers", `{"alias":" "}`).status() == 400
    expect admin().patch("{series}/speakers/3", `{"alias":"Cook"}`).status() == 404
    expect admin().post("/series/9/speakers", hidden_ann).status() == 404
    expect admin().get("{series}/speakers").int_at("items.size") == 2
  })
}

// ## Episodes

// Each scene is written as who speaks, with a digit for each caption. Captions are a second apart.
fn episode_of(scenes: [Str]) -> Text {
  var captions = List<Text>()
  for at, scene in scenes {
    for digit in scene.chars {
      start_ms = 1000 * captions.size
      captions.push(
        json.object()
          .int("scene", at + 1)
          .int("start_ms", start_ms)
          .int("end_ms", start_ms + 900)
          .int("speaker", Int(digit) - Int('0'))
          .text("text", "Line {captions.size + 1}.")
          .finish()
      )
    }
  }

  "\{\"captions\":[{captions.join(",")}]}"
}

fn put_episode(series: Str, episode: Int, scenes: [Str]) -> Reply {
  admin().put("{series}/episodes/{episode}", episode_of(scenes))
}

data SeenCaption is json.Json {
  id: Int,
  speaker: Int,
  color: Text,
  label: Text?,
  text: Text,
  start_ms: Int,
  end_ms: Int,
}

data SeenEpisode is json.Json { captions: List<SeenCaption> }

fn captions_in(series: Str, episode: Int) -> List<SeenCaption> {
  json.decode<SeenEpisode>(admin().get("{series}/episodes/{episode}").body).captions
}

// Returns what viewers see of each caption, such as "white" or "white Ann".
fn looks_in(series: Str, episode: Int) -> List<Text> {
  captions_in(series, episode).map(caption => {
    if caption.label is some(label) { "{caption.color} {label}" } else { caption.color }
  })
}

const known_bo: Str = `{"alias":"Detective","name":"Bo"}`
const voice: Str = `{"alias":"Voice"}`

test "an upload colors its speakers, and labels them when colors run out" {
  with_server(() => {
    series = add_series()
    add_speakers(series, [hidden_ann, known_bo, voice])
    expect put_episode(series, 1, ["1222"]).status() == 200
    expect looks_in(series, 1) == ["yellow", "white", "white", "white"]
    expect put_episode(series, 2, ["1132"]).status() == 200
    expect looks_in(series, 2) == ["yellow Woman", "yellow Ann", "yellow Voice", "white"]
    expect looks_in(series, 1) == ["yellow", "white", "white", "white"]
  })
}

test "a pin moves the others, and two pins on one color bring labels" {
  with_server(() => {
    series = add_series()
    add_speakers(series, [known_bo, voice])
    _ = put_episode(series, 1, ["112"])
    _ = admin().patch("{series}/speakers/2", `{"pinned_color":"white"}`)
    expect looks_in(series, 1) == ["yellow", "yellow", "white"]
    _ = admin().patch("{series}/speakers/1", `{"pinned_color":"white"}`)
    expect looks_in(series, 1) == ["white Bo", "white Bo", "white Voice"]
    _ = admin().patch("{series}/speakers/2", `{"pinned_color":null}`)
    expect looks_in(series, 1) == ["white", "white", "yellow"]
  })
}

test "an episode is replaced or deleted whole, and only in its own series" {
  with_server(() => {
    (series, other) = (add_series(), add_series())
    for path in [copy series, copy other] {
      add_speakers(path, [known_bo, voice])
      _ = put_episode(path, 1, ["12"])
    }

    _ = put_episode(series, 1, ["2"])
    expect captions_in(series, 1).map(caption => (caption.id, caption.speaker)) == [(3, 2)]
    expect admin().delete("{series}/episodes/1").status() == 200
    expect admin().get("{series}/episodes/1").status() == 404
    expect admin().delete("{series}/episodes/1").status() == 404
    expect captions_in(other, 1).size == 2
  })
}

test "a bad upload changes nothing" {
  with_server(() => {
    series = add_series()
    add_speakers(series, [voice])
    _ = put_episode(series, 1, ["1"])
    expect is_refused(put_episode(series, 1, ["12"]), "no_speaker")
    expect put_episode(series, 1, []).status() == 400
    for (good, bad) in [
      ("900", "0"),
      ("900", "86400001"),
      ("Line 1.", ""),
      ("Line ", `a\n\n`),
      ("Line ", `\u0000`),
    ] {
      expect admin().put("{series}/episodes/1", episode_of(["1"]).replace(good, bad)).status()
        == 400
    }

    expect captions_in(series, 1).map(caption => caption.id) == [1]
  })
}

test "the database itself refuses to change a caption's words or timings" {
  with_server(() => {
    series = add_series()
    add_speakers(series, [known_bo, voice])
    _ = put_episode(series, 1, ["1"])
    with db.Pool = db.new_pool(), Db = test_db.of_scene() {
      expect db.transaction(tx => tx.execute("update caption set text = 'Other.'")) fails _
      expect db.transaction(tx => tx.execute("update caption set start_ms = 1")) fails _
      expect db.transaction(tx => tx.execute("update caption set end_ms = 901")) fails _
      db.transaction(tx => tx.execute("update caption set speaker = 2"))
    }
  })
}

test "the file for viewers has no name before its reveal" {
  with_server(() => {
    series = add_series(`["white"]`)
    add_speakers(series, [hidden_ann, known_bo])
    _ = put_episode(series, 2, ["112", "1"])
    reply = admin().get("{series}/episodes/2/captions.vtt")
    expect reply.header("content-type") == "text/vtt; charset=utf-8"
    expect reply.body == """
      WEBVTT

      00:00:00.000 --> 00:00:00.900
      <c.white>Woman: Line 1.</c>

      00:00:01.000 --> 00:00:01.900
      <c.white>Ann: Line 2.</c>

      00:00:02.000 --> 00:00:02.900
      <c.white>Bo: Line 3.</c>

      00:00:03.000 --> 00:00:03.900
      <c.white>Line 4.</c>

      """
  })
}

test "series and their episodes are listed" {
  with_server(() => {
    _ = admin().post("/series", `{"title":"Harbor"}`)
    add_speakers("/series/1", [voice])
    _ = put_episode("/series/1", 7, ["11"])
    _ = put_episode("/series/1", 3, ["1"])
    expect admin().get("/series").json_at("items")
      == `[{"id":1,"title":"Harbor","palette":["white","yellow","cyan","green"],"revision":3}]`
    expect admin().get("/series/1/episodes").json_at("items")
      == `[{"episode":3,"captions":1},{"episode":7,"captions":2}]`
  })
}
