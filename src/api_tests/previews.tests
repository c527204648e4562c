// What a proposal's preview shows, and its pages.
import /src/main { with_server }
import ./api { admin, is_refused, looks_in, pin, propose, put_episode, revision_of }
import ./samples { add_harbor, voice_is_ann }

with main

test "a preview has each affected caption of every episode, and changes nothing" {
  with_server(() => {
    series = add_harbor()
    (seen, looks) = (revision_of(series), looks_in(series, 2))
    preview = admin().get("{propose(series, voice_is_ann)}/preview")
    expect preview.int_at("revision") == seen and preview.json_at("next") == "null"
    expect preview.int_at("total_captions") == 4
    expect [0, 1, 2, 3].map(at => preview.int_at("captions.{at}.id")) == [5, 6, 7, 8]
    expect preview.json_at("captions.1")
      == `{"id":6,"episode":2,"scene":1,"start_ms":0,"end_ms":900,"text":"Line 1.",`
        + `"before":{"speaker":3,"shown_as":3,"color":"yellow","label":null},`
        + `"after":{"speaker":1,"shown_as":1,"color":"white","label":null}}`

    expect preview.int_at("speakers.size") == 2
      and preview.text_at("speakers.0.after.color") == "yellow"
    expect preview.int_at("speakers.1.before.id") == 3
      and preview.json_at("speakers.1.after") == "null"
    expect (revision_of(series), looks_in(series, 2)) == (seen, looks)
  })
}

test "a preview has a bystander's captions that only gain a label" {
  with_server(() => {
    series = add_harbor()
    for id in [1, 2] { _ = pin(series, id, "white") }
    preview = admin().get("{propose(series, voice_is_ann)}/preview")
    expect preview.int_at("total_captions") == 3
    expect [0, 1, 2].map(at => preview.text_at("captions.{at}.after.label"))
      == ["Woman", "Bo", "Bo"]
  })
}

test "the pages of a preview are all of one revision" {
  with_server(() => {
    series = add_harbor()
    preview = "{propose(series, voice_is_ann)}/preview"
    next = admin().get("{preview}?limit=3").text_at("next")
    last = admin().get("{preview}?limit=3&after={next}")
    expect (last.int_at("captions.size"), last.int_at("captions.0.id"), last.json_at("next"))
      == (1, 8, "null")
    for bad in ["x", "5", "5--1", "5-5"] {
      expect admin().get("{preview}?after={bad}").status() == 400
    }

    _ = put_episode(series, 3, ["1"])
    expect is_refused(admin().get("{preview}?after={next}"), "stale_preview")
    expect admin().get(preview).status() == 200
  })
}
