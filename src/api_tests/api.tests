// The requests and checks that the tests in this folder share. They're sent as the admin, unless
// they're given a client. A series or a proposal is named by its path.
import json
import server/scenarios { Reply, TestClient, as_user }
import /src/access { Role }
import /src/main { admin_token }
import /src/model { SeenCaption, SeenSpeaker }

// ## Accounts

fn with_token(name: Str, token: Str) -> TestClient {
  as_user(name).with_header("authorization", "Bearer {token}")
}

pub fn admin() -> TestClient { with_token("admin", admin_token) }

pub fn add_account(name: Str, role: Role) -> TestClient {
  body = json.object().text("name", name).text("role", role.name).finish()
  id = admin().post("/accounts", body).int_at("id")
  with_token(name, admin().post("/accounts/{id}/token", "").text_at("token"))
}

// ## Series

pub const usual_colors: Str = `["white","yellow","cyan","green"]`

// Returns the series' path.
pub fn add_series(palette: Str = `["white","yellow"]`) -> Text {
  id = admin().post("/series", "\{\"title\":\"Harbor\",\"palette\":{palette}}").int_at("id")
  "/series/{id}"
}

pub fn set_palette(series: Str, colors: Str, client: TestClient = admin()) -> Reply {
  client.patch(series, "\{\"palette\":{colors}}")
}

pub data SeenSeries is json.Json { id: Int, palette: List<Text>, revision: Int }

pub fn as_listed(series: Str) -> SeenSeries {
  all = json.decode<List<SeenSeries>>(admin().get("/series").json_at("items"))
  all.first_where(item => series == "/series/{item.id}") else panic("the series isn't listed")
}

pub fn revision_of(series: Str) -> Int { as_listed(series).revision }

// Returns it as JSON.
pub fn palette_of(series: Str) -> Text { json.encode(as_listed(series).palette) }

// ## Speakers

pub fn add_speakers(series: Str, identities: [Str]) {
  for identity in identities {
    expect admin().post("{series}/speakers", identity).status() == 201
  }
}

// `fields` is JSON.
pub fn edit_speaker(series: Str, id: Int, fields: Str, client: TestClient = admin()) -> Reply {
  client.patch("{series}/speakers/{id}", fields)
}

pub fn set_alias(series: Str, id: Int, alias: Str) -> Reply {
  edit_speaker(series, id, json.object().text("alias", alias).finish())
}

pub fn pin(series: Str, id: Int, color: Str) -> Reply {
  edit_speaker(series, id, json.object().text("pinned_color", color).finish())
}

pub fn unpin(series: Str, id: Int) -> Reply { edit_speaker(series, id, `{"pinned_color":null}`) }

pub fn speakers_in(series: Str) -> List<SeenSpeaker> {
  json.decode<List<SeenSpeaker>>(admin().get("{series}/speakers").json_at("items"))
}

pub fn colors_in(series: Str) -> List<Text> { speakers_in(series).map(speaker => speaker.color) }

// ## Changing episodes

// Each scene is written as who speaks, with a digit for each caption. Captions are a second apart.
pub fn episode_of(scenes: [Str], from_ms: Int = 0) -> Text {
  var captions = List<Text>()
  for at, scene in scenes {
    for digit in scene.chars {
      start_ms = from_ms + 1000 * captions.size
      captions.push(
        json.object()
          .int("scene", at + 1)
          .int("start_ms", start_ms)
          .int("end_ms", start_ms + 900)
          .int("speaker", Int(digit) - Int('0'))
          .text("text", "Line {captions.size + 1}.")
          .finish()
      )
    }
  }

  "\{\"captions\":[{captions.join(",")}]}"
}

pub fn put_episode(series: Str, episode: Int, scenes: [Str]) -> Reply {
  admin().put("{series}/episodes/{episode}", episode_of(scenes))
}

// `revision` is JSON.
pub fn copy_of(revision: Str, scene: Str = "121") -> Text {
  "\{\"revision\":{revision},{episode_of([scene]).trim_prefix("\{")}"
}

pub fn put_copy(series: Str, episode: Int, revision: Int, scene: Str = "121") -> Reply {
  admin().put("{series}/episodes/{episode}", copy_of("{revision}", scene))
}

pub fn delete_copy(series: Str, episode: Int, revision: Int) -> Reply {
  admin().delete("{series}/episodes/{episode}?revision={revision}")
}

// ## Reading episodes

pub fn episodes_in(series: Str) -> List<Int> {
  listed = admin().get("{series}/episodes")
  List.filled_by(listed.int_at("items.size"), at => listed.int_at("items.{at}.episode"))
}

data SeenEpisode is json.Json { captions: List<SeenCaption> }

pub fn captions_in(series: Str, episode: Int) -> List<SeenCaption> {
  json.decode<SeenEpisode>(admin().get("{series}/episodes/{episode}").body).captions
}

// Returns each caption with its episode's number.
pub fn all_captions(series: Str) -> List<(Int, SeenCaption)> {
  episodes_in(series)
    .flat_map(episode => captions_in(series, episode).map(caption => (episode, caption)))
}

pub fn words_and_timings(series: Str) -> List<(Int, Int, Int, Text)> {
  episodes_in(series)
    .flat_map(episode => captions_in(series, episode))
    .map(caption => { (caption.id, caption.start_ms, caption.end_ms, caption.text) })
}

// Returns what viewers see of each caption, such as "white" or "white Ann".
pub fn looks_in(series: Str, episode: Int) -> List<Text> {
  captions_in(series, episode).map(caption => {
    if caption.label is some(label) { "{caption.color} {label}" } else { caption.color }
  })
}

// Returns each caption's label, or "-" if it has none.
pub fn caption_labels(series: Str, episode: Int) -> List<Text> {
  captions_in(series, episode).map(caption => caption.label else "-")
}

// Returns each label that the episode has, once.
pub fn distinct_labels(series: Str, episode: Int) -> List<Text> {
  Set.of(captions_in(series, episode).filter_map(caption => caption.label)).keys()
}

// Returns the label of the first caption of each episode.
pub fn opening_labels(series: Str) -> List<Text> {
  episodes_in(series).map(episode => caption_labels(series, episode)[0])
}

// ## Proposals

pub fn merge_of(from: Int, into: Int) -> Text {
  json.object().text("type", "merge").int("from", from).int("into", into).finish()
}

pub fn disguise_of(from: Int, into: Int) -> Text {
  json.object().text("type", "disguise").int("from", from).int("into", into).finish()
}

pub fn try_proposal(series: Str, change: Str, client: TestClient = admin()) -> Reply {
  client.post("{series}/proposals", change)
}

// Returns the proposal's path.
pub fn propose(series: Str, change: Str, client: TestClient = admin()) -> Text {
  "{series}/proposals/{try_proposal(series, change, client).int_at("id")}"
}

pub fn accept(client: TestClient, proposal: Str, revision: Int) -> Reply {
  client.post("{proposal}/accept", json.object().int("revision", revision).finish())
}

pub data SeenLook is json.Json { speaker: Int, shown_as: Int, color: Text, label: Text? }
pub data SeenChange is json.Json { id: Int, before: SeenLook, after: SeenLook }

fn look_of(caption: SeenCaption) -> SeenLook {
  SeenCaption { speaker, shown_as, color, label, .. } = caption
  SeenLook { speaker, shown_as, color, label }
}

// Previews a proposal and accepts it, and compares the preview with what happened.
pub fn expect_as_previewed(series: Str, proposal: Str) {
  (before, words, speakers) = (all_captions(series), words_and_timings(series), speakers_in(series))
  preview = admin().get("{proposal}/preview")
  expect accept(admin(), proposal, preview.int_at("revision")).status() == 200

  var changes = List<SeenChange>()
  for at, (_, now) in all_captions(series) {
    was = look_of(before[at].1)
    if was != look_of(now) {
      changes.push(SeenChange { id: now.id, before: was, after: look_of(now) })
    }
  }

  expect json.decode<List<SeenChange>>(preview.json_at("captions")) == changes
  expect words_and_timings(series) == words
  for now in speakers_in(series) {
    pin = speakers.first_where(was => was.id == now.id)?.pinned_color else continue
    expect now.color == pin and now.pinned_color == some(pin)
  }
}

pub fn carry_out(series: Str, change: Str) { expect_as_previewed(series, propose(series, change)) }

// ## Refusals

pub fn is_refused(reply: Reply, code: Str) -> Bool {
  reply.status() == 409 and reply.contains("\"{code}\"")
}

pub fn is_stale(reply: Reply) -> Bool { is_refused(reply, "stale_episode") }
