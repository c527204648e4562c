// Adding and listing series.
import /src/main { with_server }
import ./api { add_speakers, admin, put_episode }
import ./samples { voice }

with main

test "a palette has one or more different colors" {
  with_server(() => {
    for colors in [`[]`, `["white","white"]`, `["mauve"]`] {
      expect admin().post("/series", "\{\"title\":\"Harbor\",\"palette\":{colors}}").status() == 400
    }

    expect admin().post("/series", `{"title":"Harbor","palette":["red"]}`).status() == 201
  })
}

test "series and their episodes are listed" {
  with_server(() => {
    _ = admin().post("/series", `{"title":"Harbor"}`)
    add_speakers("/series/1", [voice])
    _ = put_episode("/series/1", 7, ["11"])
    _ = put_episode("/series/1", 3, ["1"])
    expect admin().get("/series").json_at("items")
      == `[{"id":1,"title":"Harbor","palette":["white","yellow","cyan","green"],"revision":3}]`
    expect admin().get("/series/1/episodes").json_at("items")
      == `[{"episode":3,"captions":1},{"episode":7,"captions":2}]`
  })
}
