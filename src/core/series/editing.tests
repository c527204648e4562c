import ../disguises { Flaw }

test "an edit that moves or ends a disguise repairs colors" {
  series = with_disguise([:white, :yellow, :yellow], ["223"])
  now = Identity { alias: "Shadow", revealed_at: Position { episode: 1, at_ms: 0 } }
  later = Identity { ..now, revealed_at: Position { episode: 1, at_ms: 1 } }
  for (identity, ends_disguise, color) in [
    (now, false, Color.yellow),
    (later, false, Color.white),
    (now, true, Color.white),
  ] {
    edited = series.with_edited_speaker(3, identity, none, ends_disguise).cast[3]
    expect edited.color == color and (edited.disguise_of is none) == ends_disguise
  }
}

test "a disguise only gets a name or loses its reveal in an edit that ends it" {
  series = with_disguise([:white, :yellow, :yellow], [])
  named = Identity { alias: "Shadow", name: "Zed", revealed_at: series.cast[3].revealed_at }
  expect series.with_edited_speaker(3, named, :red, ends_disguise: false) fails Flaw.has_name(3, 3)
  expect series.with_edited_speaker(3, twin(), :red, ends_disguise: false) fails Flaw.no_reveal(3)
  for identity in [named, twin()] {
    expect series.with_edited_speaker(3, identity, none, ends_disguise: true).cast[3].disguise_of
      is none
  }
}
