// Who may call the routes. What each route does is tested in api_tests/.
import json
import server/access_test { Customer }
import server/request_search
import server/scenarios { anonymous }
import server/test_db
import ./api_tests/api { accept, add_account, admin, episode_of, propose }
import ./api_tests/samples { hidden_ann, known_bo, voice, voice_is_ann }

with main

// ## Accounts

test "only staff hand out tokens, and a new token ends the last one" {
  with_server(() => {
    (eve, series) = (add_account("eve", :editor), `{"title":"Harbor"}`)
    expect eve.post("/series", series).status() == 201
    expect anonymous().post("/series", series).status() == 401
    expect eve.post("/accounts/2/token", "").status() == 403
    expect admin().post("/accounts/2/token", "").status() == 201
    expect eve.post("/series", series).status() == 401
  })
}

// ## Every route

fn set_up_team(name: Str) -> Customer {
  (editor, captioner) =
    (add_account("{name} editor", :editor), add_account("{name} captioner", :captioner))
  id = editor.post("/series", json.object().text("title", name).finish()).int_at("id")
  series = "/series/{id}"
  for identity in [hidden_ann, known_bo, voice] { _ = editor.post("{series}/speakers", identity) }
  for episode in [1, 2] {
    _ = editor.put("{series}/episodes/{episode}", episode_of(["112", "32"]))
  }

  _ = editor.patch("{series}/speakers/2", `{"pinned_color":"cyan"}`)
  _ = editor.patch(series, `{"palette":["white","yellow","cyan","green","magenta"]}`)

  split = `{"type":"split","from":1,"captions":[1],"new_speaker":{"alias":"Twin"}}`
  proposals = [split, voice_is_ann, voice_is_ann].map(change => propose(series, change, editor))

  _ = accept(editor, proposals[0], editor.get("{proposals[0]}/preview").int_at("revision"))
  _ = editor.post("{proposals[1]}/reject", "")
  _ = editor.get("{proposals[2]}/preview")

  Customer {
    people: [editor, captioner],
    never_changes: [
      ([captioner], "select series_id, id, color from speaker where is_pinned"),
      ([captioner], "select palette from series where id = {id}"),
      ([captioner], "select id, status from proposal where status <> 'open'"),
    ],
    refused: [
      (captioner, "PATCH /series/:series_id"),
      (captioner, "PATCH /series/:series_id/speakers/:id"),
      (captioner, "POST /series/:series_id/proposals/:id/*"),
    ],
  }
}

// This finds each route by itself, including any that's added later.
test "each route needs a token, and a captioner can't do an editor's work" {
  set_time_limit(5m)
  access_test.run(
    with_server,
    set_up_team,
    [:shared("/*"), :untested("/accounts/*")],  // Only staff can call the accounts' routes.
    read_rows: test_db.rows,
  )
}

test "no sequence of requests gets a 500" (seed: request_search.Seed) {
  set_time_limit(5m)
  request_search.run(with_server, seed, set_up_team, except: [
    "POST /accounts",
    "POST /accounts/:id/token",
  ])
}
