// Changing a series' palette.
import tasks
import server/scenarios { start }
import /src/main { with_server }
import ./api {
  accept, add_account, add_speakers, admin, all_captions, captions_in, carry_out, colors_in,
  disguise_of, distinct_labels, edit_speaker, is_refused, looks_in, merge_of, palette_of, pin,
  propose, put_copy, put_episode, revision_of, set_palette, speakers_in, usual_colors,
}
import ./samples { add_ensemble }

with main

const five_colors: Str = `["white","yellow","cyan","green","magenta"]`

test "an added color makes labels go away, and is still there after a restart" {
  with_server(() => {
    (series, other) = (add_ensemble(), add_ensemble())
    expect set_palette(series, five_colors, add_account("eve", :editor)).body
      == `{"revision":9,"recolored":[{"speaker":5,"from":"green","to":"magenta"}]}`

    for is_restarted in [false, true] {
      if is_restarted { start([]) }
      expect distinct_labels(series, 1) == [] and distinct_labels(series, 2) == []
      expect palette_of(series) == five_colors and revision_of(series) == 9
      expect admin()
        .get("{series}/episodes/1/captions.vtt").body
        .contains("<c.magenta>Line 15.</c>")
      expect palette_of(other) == usual_colors
    }
  })
}

test "only those whose color is dropped are recolored, and they share with the quietest" {
  with_server(() => {
    series = add_ensemble()
    expect set_palette(series, `["white","yellow","cyan"]`).json_at("recolored")
      == `[{"speaker":4,"from":"green","to":"cyan"},{"speaker":5,"from":"green","to":"yellow"}]`
    expect distinct_labels(series, 1) == ["Bo", "Cy", "Di", "Ed"]
      and distinct_labels(series, 2) == []
    expect is_refused(pin(series, 4, "green"), "not_in_palette")
  })
}

test "each takes the first free color, and a speaker with no captions takes the first" {
  with_server(() => {
    series = add_ensemble()
    add_speakers(series, [`{"alias":"Gus"}`])
    expect set_palette(series, `["red","cyan","green","blue"]`).status() == 200
    expect colors_in(series) == ["red", "blue", "cyan", "green", "green", "cyan", "red"]
  })
}

test "a new order recolors nobody, and later work goes by it" {
  with_server(() => {
    (series, reordered) = (add_ensemble(), `["green","cyan","yellow","white"]`)
    expect set_palette(series, reordered).body == `{"revision":9,"recolored":[]}`
    expect set_palette(series, reordered).body == `{"revision":10,"recolored":[]}`
    expect palette_of(series) == reordered

    add_speakers(series, [`{"alias":"Gus"}`])
    expect colors_in(series)[6] == "green"
    expect put_episode(series, 3, ["74"]).json_at("recolored")
      == `[{"speaker":7,"from":"green","to":"cyan"}]`
  })
}

test "one color labels every caption, and the repair undoes that once there are more" {
  with_server(() => {
    series = add_ensemble()
    expect set_palette(series, `["yellow"]`).status() == 200
    expect colors_in(series) == List.filled(6, "yellow")
    expect all_captions(series).all(((_, caption)) => caption.label is not none)

    expect set_palette(series, usual_colors).status() == 200
    expect colors_in(series) == ["yellow", "yellow", "green", "cyan", "white", "white"]
    expect distinct_labels(series, 1) == ["Ann", "Bo"] and distinct_labels(series, 2) == []
  })
}

test "a disguise and its character each get a color from the new palette" {
  with_server(() => {
    series = add_ensemble()
    add_speakers(series, [`{"alias":"Masked voice","revealed_at":{"episode":3,"at_ms":1000}}`])
    _ = put_episode(series, 3, ["777777"])
    carry_out(series, disguise_of(7, 6))
    expect set_palette(series, `["cyan","green","magenta"]`).status() == 200
    expect colors_in(series) == ["magenta", "cyan", "cyan", "green", "green", "cyan", "green"]
    expect looks_in(series, 3) == ["green", "cyan", "cyan", "cyan", "cyan", "cyan"]
  })
}

test "a new palette makes a preview stale, but no copy of an episode" {
  with_server(() => {
    series = add_ensemble()
    proposal = propose(series, merge_of(6, 5))
    expect admin().get("{proposal}/preview").int_at("revision") == 8
    expect set_palette(series, five_colors).status() == 200
    expect is_refused(accept(admin(), proposal, 8), "stale_preview")
    expect admin().get("{series}/proposals?status=open").int_at("items.size") == 1

    expect put_copy(series, 2, revision: 8, scene: "16").status() == 200
    expect accept(admin(), proposal, 10).status() == 200
    expect looks_in(series, 2) == ["white", "magenta"]
  })
}

test "a change of palette needs a good palette, an editor and a series" {
  with_server(() => {
    series = add_ensemble()
    for colors in [`[]`, `["white","white"]`, `["white","pink"]`, "null"] {
      expect set_palette(series, colors).status() == 400
    }

    for body in [`{}`, `{"palette":["red"],"title":"Valley"}`] {
      expect admin().patch(series, body).status() == 400
    }

    expect set_palette(series, five_colors, add_account("cap", :captioner)).status() == 403
    expect set_palette("/series/9", five_colors).status() == 404
    expect revision_of(series) == 8 and palette_of(series) == usual_colors
  })
}

test "a palette that drops a pinned color is refused until the pin is moved or cleared" {
  mended = each(`{"pinned_color":null}`, `{"pinned_color":"cyan"}`)
  with_server(() => {
    (series, three_colors) = (add_ensemble(), `["white","yellow","cyan"]`)
    _ = pin(series, 4, "green")
    before = (revision_of(series), palette_of(series), speakers_in(series))
    reply = set_palette(series, three_colors)
    expect is_refused(reply, "not_in_palette") and reply.contains("Speaker 4 is pinned")
    expect (revision_of(series), palette_of(series), speakers_in(series)) == before

    _ = edit_speaker(series, 4, mended)
    expect set_palette(series, three_colors).status() == 200
    expect colors_in(series) == ["white", "yellow", "cyan", "cyan", "yellow", "yellow"]
  })
}

test "of a pin and a palette that drops its color at once, only one is saved" {
  first = each(0..3)
  with_server(() => {
    series = add_ensemble()
    add_speakers(series, [`{"alias":"Gus"}`])
    statuses = tasks.map_index(3, at => match (first + at) % 3 {
      0 => set_palette(series, `["red","blue"]`).status()
      1 => pin(series, 4, "green").status()
      else => put_episode(series, 3, ["71"]).status()
    })

    expect statuses.sorted() == [200, 200, 409] and revision_of(series) == 11
    is_pinned = speakers_in(series)[3].pinned_color == "green"
    expect palette_of(series) == if is_pinned { usual_colors } else { `["red","blue"]` }
    expect colors_in(series).all(color => palette_of(series).contains(color))
    expect captions_in(series, 3).size == 2
  })
}
