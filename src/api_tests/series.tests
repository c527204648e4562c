// Adding and listing series.
import json
import server/scenarios { Reply }
import /src/main { with_server }
import ./api { add_speakers, admin, put_episode }
import ./samples { voice }

with main

test "a palette has one or more different colors" {
  with_server(() => {
    for colors in [`[]`, `["white","white"]`, `["mauve"]`] {
      expect admin().post("/series", "\{\"title\":\"Harbor\",\"palette\":{colors}}").status() == 400
    }

    expect admin().post("/series", `{"title":"Harbor","palette":["red"]}`).status() == 201
  })
}

test "series and their episodes are listed" {
  with_server(() => {
    _ = admin().post("/series", `{"title":"Harbor"}`)
    add_speakers("/series/1", [voice])
    _ = put_episode("/series/1", 7, ["11"])
    _ = put_episode("/series/1", 3, ["1"])
    expect admin().get("/series").json_at("items")
      == `[{"id":1,"title":"Harbor","palette":["white","yellow","cyan","green"],"revision":3}]`
    expect admin().get("/series/1/episodes").json_at("items")
      == `[{"episode":3,"captions":1},{"episode":7,"captions":2}]`
  })
}

fn add_titled(title: Str) -> Reply {
  admin().post("/series", json.object().text("title", title).finish())
}

test "series are listed in pages" {
  with_server(() => {
    for title in ["A", "B", "C"] { expect add_titled(title).status() == 201 }
    first = admin().get("/series?limit=2")
    expect first.int_at("items.size") == 2
    expect (first.text_at("items.0.title"), first.text_at("items.1.title")) == ("A", "B")

    last = admin().get("/series?limit=2&after={first.text_at("next")}")
    expect last.int_at("items.size") == 1 and last.text_at("items.0.title") == "C"
    expect not last.body.contains(`"next"`)
  })
}

test "a title has from 1 to 200 characters" {
  with_server(() => {
    expect add_titled("é".repeat(200)).status() == 201
    for title in ["a".repeat(201), ""] { expect add_titled(title).status() == 400 }
  })
}
