// These tests run the real server beside an empty database, on a simulated network and clock.
import json
import keys { FakeKeys }
import server/db { Schema }
import server/scenarios { Reply, TestClient, anonymous, as_user }
import server/test_db

with scenarios

const admin_token: Str = "the admin's token for tests"

// The test database accepts any client, so its password is empty.
with Keys, KeyChecks =
  FakeKeys.with_keys([("DATABASE_URL", "".bytes), ("ADMIN_TOKEN", admin_token.bytes)])

fn with_server(scene: fn()) { test_db.run(main, database.Migrations.steps, scene) }

fn with_token(name: Str, token: Str) -> TestClient {
  as_user(name).with_header("authorization", "Bearer {token}")
}

fn admin() -> TestClient { with_token("admin", admin_token) }

fn add_account(name: Str, role: Role) -> TestClient {
  body = json.object().text("name", name).text("role", role.name).finish()
  id = admin().post("/accounts", body).int_at("id")
  with_token(name, admin().post("/accounts/{id}/token", "").text_at("token"))
}

// ## Accounts and series

test "only staff hand out tokens, and a new token ends the last one" {
  with_server(() => {
    (eve, series) = (add_account("eve", :editor), `{"title":"Harbor"}`)
    expect eve.post("/series", series).status() == 201
    expect anonymous().post("/series", series).status() == 401
    expect eve.post("/accounts/2/token", "").status() == 403
    expect admin().post("/accounts/2/token", "").status() == 201
    expect eve.post("/series", series).status() == 401
  })
}

test "a palette has one or more different colors" {
  with_server(() => {
    for colors in [`[]`, `["white","white"]`, `["mauve"]`] {
      expect admin().post("/series", "\{\"title\":\"Harbor\",\"palette\":{colors}}").status() == 400
    }

    expect admin().post("/series", `{"title":"Harbor","palette":["red"]}`).status() == 201
  })
}

// ## Speakers

// Returns the series' path.
fn add_series(palette: Str = `["white","yellow"]`) -> Text {
  id = admin().post("/series", "\{\"title\":\"Harbor\",\"palette\":{palette}}").int_at("id")
  "/series/{id}"
}

fn add_speakers(series: Str, identities: [Str]) {
  for identity in identities {
    expect admin().post("{series}/speakers", identity).status() == 201
  }
}

fn is_refused(reply: Reply, code: Str) -> Bool {
  reply.status() == 409 and reply.contains("\"{code}\"")
}

const hidden_ann: Str = `{"alias":"Woman","name":"Ann","revealed_at":{"episode":2,"at_ms":1000}}`

test "only an editor edits a speaker, and what isn't sent is kept" {
  with_server(() => {
    (cap, eve, series) = (add_account("cap", :captioner), add_account("eve", :editor), add_series())
    expect cap.post("{series}/speakers", hidden_ann).int_at("id") == 1
    for change in [`{"pinned_color":"yellow"}`, `{"revealed_at":null}`] {
      expect cap.patch("{series}/speakers/1", change).status() == 403
    }

    pinned = eve.patch("{series}/speakers/1", `{"pinned_color":"yellow"}`)
    expect pinned.json_at("recolored") == `[{"speaker":1,"from":"white","to":"yellow"}]`
    expect eve.patch("{series}/speakers/1", `{"alias":"Stranger"}`).int_at("revision") == 3
    expect cap.get("{series}/speakers").json_at("items.0")
      == `{"id":1,"alias":"Stranger","name":"Ann","revealed_at":{"episode":2,"at_ms":1000},`
        + `"color":"yellow","pinned_color":"yellow"}`
  })
}

test "a speaker with a bad label or color is refused" {
  with_server(() => {
    series = add_series()
    add_speakers(series, [hidden_ann, `{"alias":"Waiter"}`])
    expect is_refused(admin().post("{series}/speakers", `{"alias":"WOMAN"}`), "same_label")
    expect is_refused(admin().patch("{series}/speakers/2", `{"alias":"Ann's dad"}`), "spoiler")
    expect is_refused(
      admin().patch("{series}/speakers/2", `{"pinned_color":"red"}`),
      "not_in_palette",
    )
    expect admin().post("{series}/speakers", `{"alias":" "}`).status() == 400
    expect admin().patch("{series}/speakers/3", `{"alias":"Cook"}`).status() == 404
    expect admin().post("/series/9/speakers", hidden_ann).status() == 404
    expect admin().get("{series}/speakers").int_at("items.size") == 2
  })
}
