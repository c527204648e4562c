// Proposing merges and splits, and deciding them.
import json
import tasks
import /src/main { with_server }
import ./api {
  SeenChange, accept, add_account, admin, captions_in, is_refused, looks_in, pin, propose,
  put_episode, revision_of, try_proposal, words_and_timings,
}
import ./samples { add_conversation, add_harbor, voice_is_ann }

with main

test "a merge waits for an editor, and then recolors every episode" {
  with_server(() => {
    (cap, eve, series) = (add_account("cap", :captioner), add_account("eve", :editor), add_harbor())
    before = words_and_timings(series)
    proposal = propose(series, voice_is_ann, cap)
    expect accept(cap, proposal, revision_of(series)).status() == 403
    expect cap.post("{proposal}/reject", "").status() == 403
    expect looks_in(series, 2) == ["yellow", "white", "white"]

    expect accept(eve, proposal, revision_of(series)).json_at("recolored")
      == `[{"speaker":2,"from":"white","to":"yellow"}]`
    expect looks_in(series, 1) == ["white", "white", "white", "white", "yellow"]
    expect looks_in(series, 2) == ["white", "yellow", "yellow"]
    expect captions_in(series, 2)[0].speaker == 1 and words_and_timings(series) == before
    expect cap.get("{series}/speakers").int_at("items.size") == 2

    listed = cap.get("{series}/proposals?status=accepted")
    expect (listed.int_at("items.0.proposed_by"), listed.int_at("items.0.decided_by")) == (2, 3)
    expect listed.int_at("items.0.change.from") == 3
    expect cap.get("{series}/proposals?status=open").int_at("items.size") == 0
  })
}

test "a merge between pinned speakers brings labels, which keep a name hidden" {
  with_server(() => {
    series = add_harbor()
    for id in [1, 2] { _ = pin(series, id, "white") }
    _ = accept(admin(), propose(series, voice_is_ann), revision_of(series))
    expect looks_in(series, 2) == ["white Woman", "white Bo", "white Bo"]
  })
}

test "a split takes back the lines of a mistaken merge, under a new number" {
  with_server(() => {
    series = add_harbor()
    before = words_and_timings(series)
    _ = accept(admin(), propose(series, voice_is_ann), revision_of(series))
    split =
      propose(series, `{"type":"split","from":1,"captions":[6],"new_speaker":{"alias":"Voice"}}`)
    expect accept(admin(), split, revision_of(series)).status() == 200
    expect captions_in(series, 2).map(caption => caption.speaker) == [4, 2, 2]
    expect words_and_timings(series) == before
  })
}

test "a split needs a caption, moves one that's repeated once, and can be rejected" {
  with_server(() => {
    series = add_conversation()
    split = `{"type":"split","from":1,"captions":[3,3,3],"new_speaker":{"alias":"Twin"}}`
    expect try_proposal(series, split.replace("3,3,3", "")).status() == 400

    proposal = propose(series, split)
    changes = json.decode<List<SeenChange>>(admin().get("{proposal}/preview").json_at("captions"))
    expect changes.map(change => (change.id, change.before.color, change.after.color))
      == [(3, "white", "cyan")]

    expect admin().post("{proposal}/reject", "").status() == 204
    expect is_refused(admin().post("{proposal}/reject", ""), "decided")
    listed = admin().get("{series}/proposals?status=rejected")
    expect listed.int_at("items.size") == 1
    expect listed.text_at("items.0.change.new_speaker.alias") == "Twin"
    expect not listed.json_at("items.0.change").contains("captions")
    expect revision_of(series) == 3
  })
}

test "a proposal is decided once, in its own series, and only as it was seen" {
  with_server(() => {
    (series, other) = (add_harbor(), add_harbor())
    (proposal, seen) = (propose(series, voice_is_ann), revision_of(series))
    expect accept(admin(), proposal.replace(series, other), seen).status() == 404
    _ = put_episode(series, 3, ["12"])
    expect is_refused(accept(admin(), proposal, seen), "stale_preview")
    expect admin().post("{proposal}/reject", "").status() == 204
    expect is_refused(accept(admin(), proposal, revision_of(series)), "decided")
    expect captions_in(series, 2)[0].speaker == 3
  })
}

test "a proposal that can't work is refused, when it's made or when it's accepted" {
  with_server(() => {
    series = add_harbor()
    expect is_refused(try_proposal(series, `{"type":"merge","from":9,"into":1}`), "no_speaker")
    split =
      propose(series, `{"type":"split","from":2,"captions":[7],"new_speaker":{"alias":"Twin"}}`)
    _ = put_episode(series, 2, ["322"])
    expect is_refused(accept(admin(), split, revision_of(series)), "no_caption")
    expect admin().get("{series}/proposals?status=open").int_at("items.size") == 1
  })
}

test "when editors accept opposite merges and pin a color at once, each sees the others' work" {
  with_server(() => {
    series = add_harbor()
    proposals = [
      propose(series, voice_is_ann),
      propose(series, `{"type":"merge","from":1,"into":3}`),
    ]
    seen = revision_of(series)
    statuses = tasks.map_index(3, i => {
      if i < 2 { return accept(admin(), proposals[i], seen).status() }
      pin(series, 2, "white").status()
    })

    merges = statuses[..2].count(status => status == 200)
    expect statuses[2] == 200
      and merges <= 1
      and statuses.count(status => status == 409) == 2 - merges
    expect admin().get("{series}/speakers").int_at("items.size") == 3 - merges
    expect revision_of(series) == seen + 1 + merges
    expect looks_in(series, 2) == ["yellow", "white", "white"]
  })
}

test "an accept whose reply is lost can be sent again" {
  with_server(() => {
    series = add_harbor()
    (proposal, seen) = (propose(series, voice_is_ann), revision_of(series))
    eve = admin().with_header("idempotency-key", "k")
    _ = simulate(only: [:lost_reply], () => accept(eve, proposal, seen))
    expect accept(eve, proposal, seen).int_at("revision") == seen + 1
    expect looks_in(series, 2) == ["white", "yellow", "yellow"]
  })
}
