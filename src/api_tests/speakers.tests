// Adding and editing speakers.
import /src/main { with_server }
import ./api {
  add_account, add_series, add_speakers, admin, edit_speaker, is_refused, pin, set_alias,
  speakers_in,
}
import ./samples { hidden_ann, known_bo, masked_voice }

with main

test "only an editor edits a speaker, and what isn't sent is kept" {
  with_server(() => {
    (cap, eve, series) = (add_account("cap", :captioner), add_account("eve", :editor), add_series())
    expect cap.post("{series}/speakers", hidden_ann).int_at("id") == 1
    for change in [`{"pinned_color":"yellow"}`, `{"revealed_at":null}`] {
      expect edit_speaker(series, 1, change, cap).status() == 403
    }

    pinned = edit_speaker(series, 1, `{"pinned_color":"yellow"}`, eve)
    expect pinned.json_at("recolored") == `[{"speaker":1,"from":"white","to":"yellow"}]`
    expect edit_speaker(series, 1, `{"alias":"Stranger"}`, eve).int_at("revision") == 3
    expect cap.get("{series}/speakers").json_at("items.0")
      == `{"id":1,"alias":"Stranger","name":"Ann","revealed_at":{"episode":2,"at_ms":1000},`
        + `"color":"yellow","pinned_color":"yellow","disguise_of":null}`
  })
}

test "neither an edit nor a new speaker makes a disguise" {
  with_server(() => {
    series = add_series()
    add_speakers(series, [known_bo, masked_voice])
    for value in ["1", "2", "9", `"1"`, "false", `{}`] {
      expect edit_speaker(series, 2, "\{\"disguise_of\":{value}}").status() == 400
    }

    expect admin().post("{series}/speakers", `{"alias":"Cook","disguise_of":1}`).status() == 400
    before = speakers_in(series)
    expect edit_speaker(series, 2, `{"disguise_of":null}`).int_at("revision") == 3
    expect speakers_in(series) == before
  })
}

test "a speaker with a bad label or color is refused" {
  with_server(() => {
    series = add_series()
    add_speakers(series, [hidden_ann, `{"alias":"Waiter"}`])
    expect is_refused(admin().post("{series}/speakers", `{"alias":"WOMAN"}`), "same_label")
    expect is_refused(set_alias(series, 2, "Ann's dad"), "spoiler")
    expect is_refused(pin(series, 2, "red"), "not_in_palette")
    expect admin().post("{series}/speakers", `{"alias":" "}`).status() == 400
    expect set_alias(series, 3, "Cook").status() == 404
    expect admin().post("/series/9/speakers", hidden_ann).status() == 404
    expect admin().get("{series}/speakers").int_at("items.size") == 2
  })
}
