import ./samples { cast_of, lines_of }

fn series_of(take cast: Cast, scenes: [Str]) -> Series {
  Series { palette: [:white, :yellow], next_speaker: cast.size + 1, cast, lines: lines_of(scenes) }
}

fn colors(series: Series) -> List<(SpeakerId, Color)> {
  series.cast.map((id, speaker) => (id, speaker.color))
}

// ## Merges

test "a merge recolors whoever then has less dialogue, counting the lines that moved" {
  cast = cast_of([:white, :white, :yellow])
  expect colors(series_of(cast, ["1", "2223"]).merged(3, 1)) == [(1, :yellow), (2, :white)]
  expect colors(series_of(cast, ["11", "22233"]).merged(3, 1)) == [(1, :white), (2, :yellow)]
}

test "a merged speaker keeps the pin of either" {
  series = series_of(cast_of([:white, :yellow, :white], pinned: [2]), ["1", "2333"])
  expect series.merged(2, 1).cast[1].pinned_color() == :yellow
  expect series.merged(1, 2).cast[2].pinned_color() == :yellow
}

test "a merge is refused if it would break a pin, or doesn't name two speakers" {
  series = series_of(cast_of([:white, :yellow, :white], pinned: [1, 2, 3]), ["12", "3"])
  expect series.merged(2, 1) fails Refusal.pins_differ
  expect series.merged(1, 1) fails Refusal.same_speaker
  expect series.merged(4, 1) fails Refusal.no_speaker(4)
  expect series.merged(1, 4) fails Refusal.no_speaker(4)
  expect colors(series.merged(3, 1)) == [(1, :white), (2, :yellow)]
}

test "a merge in either direction keeps the name and the later reveal" {
  late = Position { episode: 5, at_ms: 10 }
  var cast = cast_of([:white, :white])
  cast[1].name = "Ann"
  cast[1].revealed_at = each(
    none,
    some(Position { episode: 4, at_ms: 99 }),
    some(Position { episode: 5, at_ms: 9 }),
    some(late),
  )
  cast[2].revealed_at = late
  (from, into) = each((1, 2), (2, 1))
  joined = series_of(cast, ["1", "2"]).merged(from, into).cast[into]
  expect (joined.alias, joined.name, joined.revealed_at) == ("Voice {into}", "Ann", late)
}

test "a merge is refused if it would hide a name that an alias gives away" {
  var cast = cast_of([:white, :white, :white])
  cast[1].name = "Ann"
  cast[2].revealed_at = Position { episode: 5, at_ms: 0 }
  cast[3].alias = "Ann's mother"
  expect series_of(cast, []).merged(2, 1) fails names.Problem.spoiler(3, 1)
}
