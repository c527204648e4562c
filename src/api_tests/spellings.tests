// A name is the same name however it's typed.
import json
import server/scenarios { Reply }
import /src/main { with_server }
import ./api {
  add_series, add_speakers, admin, carry_out, disguise_of, is_refused, opening_labels, speakers_in,
  try_proposal, usual_colors,
}
import ./samples { add_mystery, masked_ann, masked_voice, opening_labels_after, voice_is_ann }

with main

fn named(alias: Str, name: Str) -> Text {
  json.object().text("alias", alias).text("name", name).finish()
}

fn add_alias(series: Str, alias: Str) -> Reply {
  admin().post("{series}/speakers", json.object().text("alias", alias).finish())
}

// ## Capitals, spaces and punctuation

test "spaces and punctuation don't make a label new, or hide a name in it" {
  with_server(() => {
    series = add_series()
    add_speakers(series, [`{"alias":"Man 1","name":"T.J.","revealed_at":{"episode":2,"at_ms":0}}`])
    expect is_refused(admin().post("{series}/speakers", `{"alias":"TJ's mother"}`), "spoiler")
    expect is_refused(admin().post("{series}/speakers", `{"alias":"Man1"}`), "same_label")
  })
}

test "a merge doesn't show a name that's typed with other capitals, spaces or punctuation" {
  (alias, name) = each(
    ("TJ", "T.J."),
    ("Mr OBrien", "Pat O'Brien"),
    ("De Luca", "DeLuca"),
    ("ALİ", "Ali"),
    ("IŞIK", "Işık"),
    ("ΝΙΚΟΣ", "Νίκος"),
  )

  with_server(() => {
    series = add_mystery(named(alias, name))
    expect is_refused(try_proposal(series, voice_is_ann), "spoiler")
    expect opening_labels(series) == [copy name, "Masked voice", "Masked voice"]
  })
}

// ## Apostrophes, and accents that are typed by themselves

test "a merge doesn't show a name that's typed with another apostrophe" {
  (alias, name) = each(
    ("Mr O\u{2bc}Brien", "O'Brien"),
    ("Мар\u{2bc}яна", "Мар'яна"),
    ("Mr OBrien", "O´Brien"),
    ("Ka'iulani", "Ka\u{2bb}iulani"),
  )

  with_server(() => {
    series = add_mystery(named(alias, name))
    expect is_refused(try_proposal(series, voice_is_ann), "spoiler")
    expect opening_labels(series) == [copy name, "Masked voice", "Masked voice"]
  })
}

test "a name is shown with the apostrophe that it was typed with" {
  with_server(() => {
    expect opening_labels_after(add_mystery(named("Man", "O\u{2bc}Brien")))
      == ["Man", "Man", "O\u{2bc}Brien"]
  })
}

test "no apostrophe, and no accent by itself, hides a name in a bystander's alias" {
  with_server(() => {
    series = add_series()
    add_speakers(series, [
      masked_ann,
      masked_ann.replace("Masked", "Deep").replace("Ann Lee", "O'Brien"),
    ])
    for name in ["O´Brien's", "O\u{2bc}Brien's", "Ann Lee\u{2bc}s"] {
      expect is_refused(add_alias(series, "{name} mother"), "spoiler")
    }

    for mark in "¨¯¸˜΄᾽゛‾".chars {
      expect is_refused(add_alias(series, "Ann{mark}Lee's mother"), "spoiler")
    }
  })
}

test "another apostrophe makes neither a new label nor a safe disguise" {
  with_server(() => {
    series = add_series()
    add_speakers(series, [
      `{"alias":"O'Brien"}`,
      masked_voice.replace("Masked voice", "O\u{2bc}Brien in a mask"),
    ])
    for alias in ["O´Brien", "O\u{2bc}Brien"] {
      expect is_refused(add_alias(series, alias), "same_label")
    }

    expect is_refused(try_proposal(series, disguise_of(2, 1)), "spoiler")
    add_speakers(series, [`{"alias":"Zoe"}`, `{"alias":"Zoë"}`])
  })
}

// ## What isn't noticed

fn add_beside_ann_lee(alias: Str) -> Reply {
  series = add_series(usual_colors)
  add_speakers(series, [masked_ann])
  add_alias(series, alias)
}

test "a hidden name isn't noticed with its words reordered or parted, or with a sign that's letters" {
  with_server(() => {
    for alias in ["Lee, Ann", "Ann M. Lee", "Ann Lee™"] {
      expect add_beside_ann_lee(alias).status() == 201
    }

    expect is_refused(add_beside_ann_lee("Ann Lee®"), "same_label")
  })
}

test "a disguise's alias may have a word of a named character's alias" {
  with_server(() => {
    series = add_series(usual_colors)
    add_speakers(series, [
      `{"alias":"The Baker","name":"Ann Lee","revealed_at":{"episode":9,"at_ms":0}}`,
      masked_voice.replace("Masked voice", "Baker in a mask"),
    ])
    carry_out(series, disguise_of(2, 1))
    expect speakers_in(series)[1].disguise_of == 1
  })
}
