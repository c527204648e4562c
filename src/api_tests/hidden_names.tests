// A merge neither shows a hidden name too soon, nor drops it.
import server/scenarios { Reply }
import /src/main { with_server }
import ./api {
  accept, add_series, add_speakers, admin, edit_speaker, expect_as_previewed, is_refused,
  opening_labels, pin, propose, put_episode, revision_of, speakers_in, try_proposal, unpin,
}
import ./samples { add_mystery, masked_ann, opening_labels_after, voice_is_ann }

with main

// ## Merges that hand over a reveal

fn is_refused_for_alias(reply: Reply) -> Bool {
  is_refused(reply, "spoiler")
    and reply.contains("Give speaker 1 a name, and an alias that doesn't give it away.")
}

fn expect_merge_refused(series: Str) {
  before = (revision_of(series), opening_labels(series), speakers_in(series))
  expect is_refused_for_alias(try_proposal(series, voice_is_ann))
  expect admin().get("{series}/proposals").int_at("items.size") == 0
  expect (revision_of(series), opening_labels(series), speakers_in(series)) == before
}

test "a merge doesn't name the masked voice in the file for viewers" {
  ann = each(`{"alias":"Ann"}`, `{"alias":"Ann","name":"Ann Lee"}`)
  with_server(() => {
    series = add_mystery(ann, palette: `["white","yellow"]`)
    for id in [1, 2] { _ = pin(series, id, "white") }
    expect is_refused_for_alias(try_proposal(series, voice_is_ann))
    file = admin().get("{series}/episodes/2/captions.vtt").body
    expect file.contains("Line 1.") and not file.contains("Ann")
  })
}

test "a reveal isn't handed to a speaker with no name, even if no caption has a label" {
  with_server(() => {
    series = add_mystery(`{"alias":"Ann"}`)
    expect_merge_refused(series)
    expect opening_labels(series) == ["Ann", "Masked voice", "Masked voice"]

    colorful = add_mystery(`{"alias":"Ann"}`, palette: `["white","yellow","cyan","green"]`)
    expect_merge_refused(colorful)
    expect opening_labels(colorful) == ["-", "-", "-"]
  })
}

test "a reveal is only handed to a speaker whose alias has no word of their name" {
  with_server(() => {
    expect_merge_refused(add_mystery(`{"alias":"Ann","name":"Ann Lee"}`))
    expect_merge_refused(
      add_mystery(`{"alias":"Dr. LEE","name":"Ann Lee","revealed_at":{"episode":3,"at_ms":0}}`)
    )
    expect opening_labels_after(add_mystery(`{"alias":"Woman in the annex","name":"Ann"}`))
      == ["Woman in the annex", "Woman in the annex", "Ann"]
  })
}

test "the name that the alias is compared with may come from the voice" {
  with_server(() => {
    named = `{"alias":"Masked voice","name":"Ann Lee","revealed_at":{"episode":5,"at_ms":0}}`
    expect_merge_refused(add_mystery(`{"alias":"Ann"}`, named))
    expect opening_labels_after(add_mystery(`{"alias":"Woman"}`, named))
      == ["Woman", "Woman", "Ann Lee"]
  })
}

test "a merge that hands over no reveal needs no name" {
  with_server(() => {
    expect opening_labels_after(add_mystery(`{"alias":"Ann"}`, `{"alias":"Masked voice"}`))
      == ["Ann", "Ann", "Ann"]
    expect opening_labels_after(
      add_mystery(`{"alias":"Caller","revealed_at":{"episode":5,"at_ms":0}}`)
    ) == ["Caller", "Caller", "Caller"]

    series = add_mystery(`{"alias":"Caller","revealed_at":{"episode":4,"at_ms":0}}`)
    expect_merge_refused(series)
    expect opening_labels_after(series, `{"type":"merge","from":1,"into":3}`)
      == ["Masked voice", "Masked voice", "Masked voice"]
  })
}

// Proposes merging the voice into "Ann", and only then marks its reveal. Returns the proposal's
// path, and the `next` of a page of its preview from before that.
fn propose_before_marking(series: Str) -> (Text, Text) {
  proposal = propose(series, voice_is_ann)
  next = admin().get("{proposal}/preview?limit=1").text_at("next")
  mark = `{"revealed_at":{"episode":5,"at_ms":0}}`
  expect edit_speaker(series, 3, mark).status() == 200
  (proposal, next)
}

test "a proposal that a new reveal makes unsafe stays open until the alias is mended" {
  with_server(() => {
    series = add_mystery(`{"alias":"Ann"}`, `{"alias":"Masked voice"}`)
    (proposal, _) = propose_before_marking(series)
    seen = revision_of(series)
    expect is_refused_for_alias(admin().get("{proposal}/preview"))
    expect is_refused_for_alias(accept(admin(), proposal, seen))
    expect admin().get("{series}/proposals?status=open").int_at("items.size") == 1
    expect revision_of(series) == seen
    expect opening_labels(series) == ["Ann", "Masked voice", "Masked voice"]

    _ = edit_speaker(series, 1, `{"alias":"Woman","name":"Ann"}`)
    expect_as_previewed(series, proposal)
    expect opening_labels(series) == ["Woman", "Woman", "Ann"]
  })
}

test "any other refusal goes before the one for an unsafe alias" {
  with_server(() => {
    series = add_mystery(`{"alias":"Ann"}`, `{"alias":"Masked voice"}`, `["white","yellow"]`)
    (proposal, stale) = propose_before_marking(series)
    expect is_refused(accept(admin(), proposal, revision_of(series) - 1), "stale_preview")
    expect is_refused(admin().get("{proposal}/preview?after={stale}"), "stale_preview")
    expect admin().get("{proposal}/preview?after=x").status() == 400

    _ = edit_speaker(series, 1, `{"name":"Ann"}`)
    expect admin().get("{proposal}/preview").contains("would show the name of speaker 1")

    _ = edit_speaker(series, 1, `{"name":null,"pinned_color":"white"}`)
    _ = pin(series, 3, "yellow")
    expect is_refused(admin().get("{proposal}/preview"), "pins_differ")
    expect is_refused(admin().get("{proposal}/preview?after={stale}"), "pins_differ")

    _ = unpin(series, 3)
    expect admin().post("{proposal}/reject", "").status() == 204
    expect is_refused(admin().get("{proposal}/preview"), "decided")
  })
}

test "an unsafe alias is refused after a bad or stale page, but any other spoiler before" {
  with_server(() => {
    series = add_series(`["white"]`)
    add_speakers(series, [`{"alias":"Ann"}`, `{"alias":"Bo"}`, `{"alias":"Masked voice"}`])
    _ = put_episode(series, 1, ["323"])
    preview = "{propose(series, voice_is_ann)}/preview"
    expect admin().get("{preview}?limit=1").text_at("next") == "4-1"
    expect admin().get("{preview}?after=4-99").status() == 400

    expect edit_speaker(series, 3, `{"revealed_at":{"episode":5,"at_ms":0}}`).status() == 200
    expect is_refused(admin().get("{preview}?after=4-1"), "stale_preview")
    expect admin().get("{preview}?after=x").status() == 400
    expect is_refused_for_alias(admin().get("{preview}?after=5-99"))

    expect edit_speaker(series, 1, `{"name":"Ann"}`).status() == 200
    for cursor in ["4-1", "x", "6-99"] {
      expect is_refused(admin().get("{preview}?after={cursor}"), "spoiler")
    }
  })
}

// ## Merges of two names

const mrs_smith: Str = `{"alias":"Woman","name":"Mrs Smith"}`

fn is_refused_for_names(reply: Reply) -> Bool {
  is_refused(reply, "names_differ")
    and reply.contains("Speakers 3 and 1")
    and reply.contains("Clear one name first.")
}

test "a merge that would drop a hidden name is refused, and the name stays protected" {
  first = each(
    `{"alias":"Ann","name":"Mrs Smith"}`,
    mrs_smith,
    `{"alias":"Smith","name":"Mrs Smith"}`,
    `{"alias":"Ann","name":"Mrs Smith","revealed_at":{"episode":7,"at_ms":0}}`,
  )

  with_server(() => {
    series = add_mystery(first, masked_ann)
    before = (revision_of(series), opening_labels(series), speakers_in(series))
    expect is_refused_for_names(try_proposal(series, voice_is_ann))
    expect admin().get("{series}/proposals").int_at("items.size") == 0
    expect is_refused(admin().post("{series}/speakers", `{"alias":"Ann Lee's mother"}`), "spoiler")
    expect (revision_of(series), opening_labels(series), speakers_in(series)) == before
  })
}

fn opening_labels_after_clearing(id: Int, patch: Str) -> List<Text> {
  series = add_mystery(mrs_smith, masked_ann)
  expect edit_speaker(series, id, patch).status() == 200
  opening_labels_after(series)
}

test "two named speakers can be merged once a name or the voice's reveal is cleared" {
  with_server(() => {
    expect opening_labels_after_clearing(1, `{"name":null}`) == ["Woman", "Woman", "Ann Lee"]
    expect opening_labels_after_clearing(3, `{"name":null}`) == ["Woman", "Woman", "Mrs Smith"]
    expect opening_labels_after_clearing(3, `{"revealed_at":null}`)
      == ["Mrs Smith", "Mrs Smith", "Mrs Smith"]
  })
}

test "a proposal stays open if a new name means that it would drop a hidden one" {
  with_server(() => {
    series = add_mystery(`{"alias":"Woman"}`, masked_ann)
    proposal = propose(series, voice_is_ann)
    expect edit_speaker(series, 1, `{"name":"Mrs Smith"}`).status() == 200
    seen = revision_of(series)
    expect is_refused_for_names(admin().get("{proposal}/preview"))
    expect is_refused_for_names(accept(admin(), proposal, seen))
    expect admin().get("{series}/proposals?status=open").int_at("items.size") == 1
    expect revision_of(series) == seen
  })
}

test "the refusal for two names comes just after the one for two pins" {
  with_server(() => {
    series = add_mystery(`{"alias":"Woman"}`, masked_ann, `["white","yellow"]`)
    proposal = propose(series, voice_is_ann)
    stale = admin().get("{proposal}/preview?limit=1").text_at("next")

    // With the voice's reveal, this alias would be a spoiler too.
    _ = edit_speaker(series, 1, `{"alias":"Mrs Smith?","name":"Mrs Smith"}`)
    expect is_refused_for_names(admin().get("{proposal}/preview"))
    expect is_refused_for_names(admin().get("{proposal}/preview?after={stale}"))
    expect is_refused(accept(admin(), proposal, revision_of(series) - 1), "stale_preview")

    _ = pin(series, 1, "white")
    _ = pin(series, 3, "yellow")
    expect is_refused(admin().get("{proposal}/preview"), "pins_differ")
  })
}
