// A series whose stored names don't pass, since an older build compared them more loosely.
import server/db { Db }
import server/test_db
import /src/main { with_server }
import ./api {
  add_series, add_speakers, admin, caption_labels, carry_out, disguise_of, edit_speaker, is_refused,
  looks_in, palette_of, pin, put_episode, revision_of, set_alias, set_palette, speakers_in, unpin,
  usual_colors,
}
import ./samples { add_ensemble, hidden_ann, masked_voice, voice }

with main

// Stores an alias directly, as a build with a looser comparison could have.
fn store_alias(id: Int, alias: Str) {
  with db.Pool = db.new_pool(), Db = test_db.of_scene() {
    db.transaction(tx => tx.execute("update speaker set alias = {alias} where id = {id}"))
  }
}

// ## Mending them

test "stored labels that no longer pass can be mended one at a time" {
  with_server(() => {
    series = add_series()
    add_speakers(series, [hidden_ann, `{"alias":"Man 1"}`, `{"alias":"Cook"}`, voice])
    store_alias(3, "Man1")
    store_alias(4, "A.N.N.")

    expect is_refused(put_episode(series, 1, ["12"]), "same_label")
    expect is_refused(set_alias(series, 3, "WOMAN"), "same_label")
    expect is_refused(set_alias(series, 3, "Ann's cook"), "spoiler")
    expect set_alias(series, 3, "Cook").status() == 200
    expect is_refused(put_episode(series, 1, ["12"]), "same_label")
    expect set_alias(series, 4, "Voice").status() == 200
    expect put_episode(series, 1, ["12"]).status() == 200
  })
}

test "where stored labels no longer pass, an edit changes nobody else's names" {
  with_server(() => {
    series = add_series()
    add_speakers(series, [
      `{"alias":"Woman","name":"Ann","revealed_at":{"episode":3,"at_ms":0}}`,
      `{"alias":"Man 1"}`,
      `{"alias":"Man 2"}`,
      `{"alias":"Cook"}`,
      voice,
    ])
    store_alias(3, "Man1")

    var speakers = speakers_in(series)
    expect is_refused(set_alias(series, 4, "Ann's cook"), "spoiler")
    expect is_refused(set_alias(series, 4, "VOICE"), "same_label")
    expect set_alias(series, 4, "Chef").status() == 200
    speakers[3].alias = "Chef"
    expect speakers_in(series) == speakers

    expect set_alias(series, 3, "Porter").status() == 200
    expect put_episode(series, 1, ["12"]).status() == 200
  })
}

test "two stored aliases that each give away their own name can be mended one at a time" {
  with_server(() => {
    series = add_series()
    add_speakers(series, [
      hidden_ann,
      `{"alias":"Man","name":"T.J.","revealed_at":{"episode":5,"at_ms":0}}`,
    ])
    store_alias(1, "A.N.N.")
    store_alias(2, "TJ")

    expect set_alias(series, 1, "Woman").status() == 200
    expect is_refused(put_episode(series, 1, ["12"]), "spoiler")
    expect set_alias(series, 2, "Man").status() == 200
    expect put_episode(series, 1, ["12"]).status() == 200
  })
}

test "stored aliases that differ by an apostrophe, or are only one, can be read and mended" {
  with_server(() => {
    series = add_series(`["white"]`)
    add_speakers(series, [`{"alias":"O'Brien"}`, `{"alias":"Bo"}`, voice])
    expect put_episode(series, 1, ["123"]).status() == 200
    store_alias(2, "O\u{2bc}Brien")
    store_alias(3, "\u{2bc}")

    aliases: List<Text> = ["O'Brien", "O\u{2bc}Brien", "\u{2bc}"]
    expect speakers_in(series).map(speaker => speaker.alias) == aliases
    expect caption_labels(series, 1) == aliases
    file = admin().get("{series}/episodes/1/captions.vtt").body
    expect aliases.all(alias => file.contains("<c.white>{alias}: Line"))

    expect is_refused(put_episode(series, 1, ["123"]), "same_label")
    expect set_alias(series, 2, "Porter").status() == 200
    expect set_alias(series, 3, "Cook").status() == 200
    expect put_episode(series, 1, ["123"]).status() == 200
  })
}

// ## Changes that could bring them out

// Speaker 1's alias is his hidden name, and he's pinned to white. He talks to Bo (2), who is
// yellow, so there are no labels. The masked voice (3) is Bo's disguise.
fn add_older_series() -> Text {
  series = add_series(usual_colors)
  add_speakers(series, [
    `{"alias":"Man","name":"T.J.","revealed_at":{"episode":5,"at_ms":0}}`,
    `{"alias":"Bo"}`,
    masked_voice,
  ])
  expect pin(series, 1, "white").status() == 200
  expect put_episode(series, 1, ["12"]).status() == 200
  carry_out(series, disguise_of(3, 2))
  store_alias(1, "TJ")
  series
}

test "neither a pin nor a change to a disguise brings out a stored hidden name" {
  with_server(() => {
    series = add_older_series()
    before = (revision_of(series), speakers_in(series))
    for (id, change) in [
      (2, `{"pinned_color":"white"}`),
      (2, `{"pinned_color":"yellow"}`),
      (3, `{"disguise_of":null}`),
      (3, `{"revealed_at":{"episode":4,"at_ms":0}}`),
    ] {
      reply = edit_speaker(series, id, change)
      expect is_refused(reply, "spoiler") and reply.contains("the name of speaker 1")
    }

    expect (revision_of(series), speakers_in(series)) == before
    expect looks_in(series, 1) == ["white", "yellow"]

    expect edit_speaker(series, 2, `{"alias":"Cook","pinned_color":null}`).status() == 200
    expect set_alias(series, 1, "Man").status() == 200
    expect pin(series, 2, "white").status() == 200
    expect caption_labels(series, 1) == ["Man", "Cook"]
  })
}

test "among stored names that don't pass, a pin can be sent again, but not changed or cleared" {
  with_server(() => {
    series = add_older_series()
    store_alias(1, "Man")
    expect pin(series, 2, "yellow").status() == 200
    store_alias(1, "TJ")
    expect is_refused(pin(series, 2, "cyan"), "spoiler")
    expect is_refused(unpin(series, 2), "spoiler")

    for (id, change) in [
      (2, `{"pinned_color":"yellow","disguise_of":null}`),
      (2, `{"revealed_at":{"episode":4,"at_ms":0}}`),
      (3, `{"alias":"Shadow","revealed_at":{"episode":5,"at_ms":0}}`),
      (1, `{"alias":"Man","pinned_color":"cyan"}`),  // The names pass afterwards.
    ] {
      expect edit_speaker(series, id, change).status() == 200
    }
  })
}

test "a pin gets an upload's refusal for other speakers' names, after its own refusals" {
  with_server(() => {
    series = add_older_series()
    store_alias(1, "B.O.")
    mask = 3
    expect is_refused(
      edit_speaker(series, mask, `{"pinned_color":"white","name":"Zed"}`),
      "bad_disguise",
    )
    expect is_refused(pin(series, mask, "red"), "not_in_palette")
    expect is_refused(
      edit_speaker(series, mask, `{"pinned_color":"white","alias":"TJ 2"}`),
      "spoiler",
    )

    for reply in [pin(series, mask, "white"), put_episode(series, 1, ["12"])] {
      expect is_refused(reply, "same_label") and reply.contains("Speakers 1 and 2")
    }
  })
}

test "a new palette can't bring out stored labels that no longer pass" {
  with_server(() => {
    series = add_ensemble()
    _ = pin(series, 1, "white")
    store_alias(2, "A.N.N.")
    expect is_refused(set_palette(series, `["red"]`), "not_in_palette")
    expect is_refused(set_palette(series, `["white"]`), "same_label")
    expect revision_of(series) == 9 and palette_of(series) == usual_colors
  })
}
