// These tests run the real server beside an empty database, on a simulated network and clock.
import json
import keys { FakeKeys }
import server/db { Schema }
import server/scenarios { Reply, TestClient, anonymous, as_user }
import server/test_db

with scenarios

const admin_token: Str = "the admin's token for tests"

// The test database accepts any client, so its password is empty.
with Keys, KeyChecks =
  FakeKeys.with_keys([("DATABASE_URL", "".bytes), ("ADMIN_TOKEN", admin_token.bytes)])

fn with_server(scene: fn()) { test_db.run(main, database.Migrations.steps, scene) }

fn with_token(name: Str, token: Str) -> TestClient {
  as_user(name).with_header("authorization", "Bearer {token}")
}

fn admin() -> TestClient { with_token("admin", admin_token) }

fn add_account(name: Str, role: Role) -> TestClient {
  body = json.object().text("name", name).text("role", role.name).finish()
  id = admin().post("/accounts", body).int_at("id")
  with_token(name, admin().post("/accounts/{id}/token", "").text_at("token"))
}

// ## Accounts and series

test "only staff hand out tokens, and a new token ends the last one" {
  with_server(() => {
    (eve, series) = (add_account("eve", :editor), `{"title":"Harbor"}`)
    expect eve.post("/series", series).status() == 201
    expect anonymous().post("/series", series).status() == 401
    expect eve.post("/accounts/2/token", "").status() == 403
    expect admin().post("/accounts/2/token", "").status() == 201
    expect eve.post("/series", series).status() == 401
  })
}

test "a palette has one or more different colors" {
  with_server(() => {
    for colors in [`[]`, `["white","white"]`, `["mauve"]`] {
      expect admin().post("/series", "\{\"title\":\"Harbor\",\"palette\":{colors}}").status() == 400
    }

    expect admin().post("/series", `{"title":"Harbor","palette":["red"]}`).status() == 201
  })
}
