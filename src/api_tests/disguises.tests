// Making, showing, editing and merging disguises.
import json
import tasks
import server/scenarios { Reply, start }
import /src/main { with_server }
import ./api {
  SeenChange, SeenLook, accept, add_account, add_series, add_speakers, admin, caption_labels,
  captions_in, carry_out, disguise_of, edit_speaker, expect_as_previewed, is_refused, looks_in,
  merge_of, pin, propose, put_copy, put_episode, revision_of, set_alias, speakers_in, try_proposal,
}

with main

const late_voice: Str = `{"alias":"Masked voice","revealed_at":{"episode":5,"at_ms":2000}}`
const hidden_cy: Str = `{"alias":"Boy","name":"Cy","revealed_at":{"episode":1,"at_ms":0}}`

// Ann (1) and a masked voice (3) each talk to Bo (2). Its last two captions are after its reveal.
fn add_masquerade(
  palette: Str = `["white","yellow","cyan","green"]`,
  ann: Str = `{"alias":"Ann"}`,
) -> Text {
  series = add_series(palette)
  add_speakers(series, [ann, `{"alias":"Bo"}`, late_voice])
  for (episode, scene) in [(1, "121"), (2, "323"), (5, "3233")] {
    expect put_episode(series, episode, [scene]).status() == 200
  }

  expect revision_of(series) == 6
  series
}

// The same series, once the voice is a disguise of Ann.
fn add_disguised() -> Text {
  series = add_masquerade()
  carry_out(series, disguise_of(3, 1))
  series
}

fn shown_in(series: Str, episode: Int) -> List<Int> {
  captions_in(series, episode).map(caption => caption.shown_as)
}

test "a disguise looks like someone else until its reveal, and like its character from then on" {
  with_server(() => {
    (cap, series) = (add_account("cap", :captioner), add_masquerade())
    expect speakers_in(series).map(speaker => speaker.color) == ["white", "yellow", "white"]
    proposal = propose(series, disguise_of(3, 1), cap)
    preview = cap.get("{proposal}/preview")
    expect preview.int_at("speakers.size") == 1
    expect preview.json_at("speakers.0.before.disguise_of") == "null"
    expect preview.json_at("speakers.0.after")
      == `{"id":3,"alias":"Masked voice","name":null,"revealed_at":{"episode":5,"at_ms":2000},`
        + `"color":"cyan","pinned_color":null,"disguise_of":1}`

    was = SeenLook { speaker: 3, shown_as: 3, color: "white", label: none }
    (masked, unmasked) = (SeenLook { ..was, color: "cyan" }, SeenLook { ..was, shown_as: 1 })
    expect json.decode<List<SeenChange>>(preview.json_at("captions"))
      == [4, 6, 7, 9, 10].map(id => SeenChange {
        id,
        before: was,
        after: if id < 9 { masked } else { unmasked },
      })

    expect accept(cap, proposal, 6).status() == 403
    expect accept(add_account("eve", :editor), proposal, 6).body
      == `{"revision":7,"recolored":[{"speaker":3,"from":"white","to":"cyan"}]}`
    expect cap.get("{series}/proposals").text_at("items.0.change.type") == "disguise"

    for is_restarted in [false, true] {
      if is_restarted { start([]) }
      expect captions_in(series, 5).map(caption => caption.speaker) == [3, 2, 3, 3]
      expect shown_in(series, 5) == [3, 2, 1, 1]
      expect looks_in(series, 5) == ["cyan", "yellow", "white", "white"]
      expect admin()
          .get("{series}/episodes/5/captions.vtt").body
          .lines()
          .filter(row => row.starts_with("<"))
        == [
          "<c.cyan>Line 1.</c>",
          "<c.yellow>Line 2.</c>",
          "<c.white>Line 3.</c>",
          "<c.white>Line 4.</c>",
        ]
    }
  })
}

test "a disguise has its own label until its reveal, and then the one that its character would" {
  with_server(() => {
    series = add_masquerade(`["white"]`)
    carry_out(series, disguise_of(3, 1))
    expect caption_labels(series, 1) == ["Ann", "Bo", "Ann"]
    expect caption_labels(series, 2) == ["Masked voice", "Bo", "Masked voice"]
    expect caption_labels(series, 5) == ["Masked voice", "Bo", "Ann", "Ann"]
    expect put_episode(series, 6, ["31"]).status() == 200
    expect caption_labels(series, 6) == ["-", "-"]

    ann = `{"alias":"Woman","name":"Ann","revealed_at":{"episode":5,"at_ms":3000}}`
    hidden = add_masquerade(`["white"]`, ann)
    carry_out(hidden, disguise_of(3, 1))
    expect caption_labels(hidden, 5) == ["Masked voice", "Bo", "Woman", "Ann"]
  })
}

test "dialogue and pins go by whom a caption is shown as" {
  is_ann_pinned = each(false, true)
  with_server(() => {
    series = add_masquerade()
    expect pin(series, 3, "green").status() == 200
    add_speakers(series, [`{"alias":"Cy"}`])
    _ = put_episode(series, 6, ["3444"])
    expect looks_in(series, 6) == ["green", "white", "white", "white"]
    if is_ann_pinned {
      expect pin(series, 1, "white").status() == 200
      expect is_refused(try_proposal(series, merge_of(3, 1)), "pins_differ")
    }

    proposal = propose(series, disguise_of(3, 1))
    expect accept(admin(), proposal, revision_of(series)).json_at("recolored")
      == `[{"speaker":4,"from":"white","to":"yellow"}]`
    expect looks_in(series, 5) == ["green", "yellow", "white", "white"]
  })
}

test "an editor moves or ends a disguise, and no copy goes stale" {
  with_server(() => {
    series = add_disguised()
    expect edit_speaker(series, 3, `{"revealed_at":{"episode":2,"at_ms":1000}}`).status() == 200
    expect shown_in(series, 2) == [3, 2, 1] and shown_in(series, 5) == [1, 2, 1, 1]
    expect put_copy(series, 5, revision: 6, scene: "3233").status() == 200
    expect shown_in(series, 5) == [1, 2, 1, 1]

    for change in [`{"disguise_of":2}`, `{"disguise_of":1}`] {
      expect edit_speaker(series, 3, change).status() == 400
    }

    expect edit_speaker(series, 3, `{"disguise_of":null}`, add_account("cap", :captioner)).status()
      == 403
    expect edit_speaker(series, 3, `{"disguise_of":null}`).status() == 200
    expect shown_in(series, 2) == [3, 2, 3] and shown_in(series, 5) == [3, 2, 3, 3]
    expect looks_in(series, 2) == ["cyan", "yellow", "cyan"]
    expect looks_in(series, 5) == ["cyan", "yellow", "cyan", "cyan"]
    expect put_copy(series, 2, revision: 6, scene: "323").status() == 200
  })
}

test "a disguise follows its character's merge, takes in another speaker and can be split" {
  with_server(() => {
    series = add_disguised()
    add_speakers(series, [`{"alias":"Nurse","name":"Ann Lee"}`])
    carry_out(series, merge_of(1, 4))
    expect speakers_in(series)[1].disguise_of == 4 and shown_in(series, 5) == [3, 2, 4, 4]
    expect is_refused(put_copy(series, 5, revision: 6, scene: "0"), "no_speaker")

    add_speakers(series, [`{"alias":"Caller"}`])
    _ = put_episode(series, 6, ["52"])
    carry_out(series, merge_of(5, 3))
    call = captions_in(series, 6)[0]
    expect (call.id, call.speaker, call.shown_as, call.color) == (11, 3, 4, "white")

    split = `{"type":"split","from":4,"captions":[10],"new_speaker":{"alias":"Twin"}}`
    expect is_refused(try_proposal(series, split), "no_caption")
    carry_out(series, split.replace(`"from":4`, `"from":3`))
    expect shown_in(series, 5) == [3, 2, 4, 6] and looks_in(series, 5)[3] == "green"
    expect speakers_in(series).map(speaker => (speaker.id, speaker.disguise_of))
      == [(2, none), (3, some(4)), (4, none), (6, none)]
  })
}

fn is_bad_disguise(reply: Reply, message: Str) -> Bool {
  is_refused(reply, "bad_disguise") and reply.contains(message)
}

test "no change leaves a disguise with a name, with no reveal or as a disguise of one" {
  with_server(() => {
    series = add_disguised()
    add_speakers(series, [`{"alias":"Ghost","revealed_at":{"episode":7,"at_ms":0}}`, hidden_cy])
    before = (revision_of(series), speakers_in(series))
    for (change, message) in [
      (merge_of(3, 1), "Speaker 3 is already a disguise."),
      (merge_of(1, 3), "while speaker 3 is a disguise of theirs"),
      (merge_of(4, 3), "the later reveal of speaker 4"),
      (merge_of(5, 3), "Clear the name of speaker 5"),
      (disguise_of(3, 2), "Speaker 3 is already a disguise."),
      (disguise_of(2, 1), "Speaker 2 would be a disguise with no reveal."),
      (disguise_of(4, 3), "Speaker 3 is a disguise, and can't have one."),
      (disguise_of(5, 1), "Speaker 5 would be a disguise with a name."),
      (disguise_of(1, 2), "while speaker 3 is a disguise of theirs"),
    ] {
      expect is_bad_disguise(try_proposal(series, change), message)
    }

    expect is_bad_disguise(edit_speaker(series, 3, `{"name":"Zed"}`), "Speaker 3")
    expect is_bad_disguise(edit_speaker(series, 3, `{"revealed_at":null}`), "Speaker 3")
    expect is_refused(try_proposal(series, disguise_of(4, 4)), "same_speaker")
    expect is_refused(try_proposal(series, disguise_of(4, 9)), "no_speaker")
    expect is_refused(try_proposal(series, disguise_of(9, 3)), "no_speaker")
    expect (revision_of(series), speakers_in(series)) == before

    carry_out(series, disguise_of(4, 1))
    expect edit_speaker(series, 3, `{"disguise_of":null,"revealed_at":null}`).status() == 200
    expect speakers_in(series).map(speaker => speaker.disguise_of)
      == [none, none, none, some(1), none]
  })
}

test "no change leaves a disguise's alias with a word of its character's name" {
  with_server(() => {
    series = add_disguised()
    add_speakers(series, [`{"alias":"Singer","name":"The Voice"}`])
    (ann, mask) = (1, 3)
    expect is_refused(set_alias(series, mask, "Masked Ann"), "spoiler")
    expect is_refused(edit_speaker(series, ann, `{"name":"Ann Voice"}`), "spoiler")
    for change in [merge_of(1, 4), merge_of(4, 1)] {
      expect is_refused(try_proposal(series, change), "spoiler")
    }

    expect edit_speaker(series, ann, `{"alias":"Woman","name":"Ann"}`).status() == 200
    expect set_alias(series, mask, "Masked woman").status() == 200
    expect is_refused(edit_speaker(series, ann, `{"name":null}`), "spoiler")
  })
}

test "a disguise that a new alias gives away stays open until that's mended" {
  with_server(() => {
    series = add_masquerade()
    proposal = propose(series, disguise_of(3, 1))
    expect set_alias(series, 3, "ANN's shadow").status() == 200
    expect is_refused(admin().get("{proposal}/preview"), "spoiler")
    expect is_refused(accept(admin(), proposal, revision_of(series)), "spoiler")
    expect admin().get("{series}/proposals?status=open").int_at("items.size") == 1

    expect set_alias(series, 3, "Shadow").status() == 200
    expect_as_previewed(series, proposal)
  })
}

test "of a disguise and an edit that would spoil it at once, only one is saved" {
  accepts_first = each(true, false)
  with_server(() => {
    series = add_masquerade()
    proposal = propose(series, disguise_of(3, 1))
    statuses = tasks.map_index(2, at => {
      if (at == 0) == accepts_first { return accept(admin(), proposal, 6).status() }
      edit_speaker(series, 1, `{"name":"Ann Voice"}`).status()
    })

    expect statuses.sorted() == [200, 409] and revision_of(series) == 7
    speakers = speakers_in(series)
    expect (speakers[0].name is none) == (speakers[2].disguise_of == 1)
  })
}
