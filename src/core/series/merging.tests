import ../disguises { Flaw }
import ../samples { cast_of }

test "a merge recolors whoever then has less dialogue, counting the lines that moved" {
  cast = cast_of([:white, :white, :yellow])
  expect colors(series_of(cast, ["1", "2223"]).merged(3, 1)) == [(1, :yellow), (2, :white)]
  expect colors(series_of(cast, ["11", "22233"]).merged(3, 1)) == [(1, :white), (2, :yellow)]
}

test "a merge into someone who hasn't spoken keeps the color that viewers know" {
  expect colors(series_of(cast_of([:white, :white, :yellow]), ["233"]).merged(3, 1))
    == [(1, :yellow), (2, :white)]
  expect colors(series_of(cast_of([:white, :white, :yellow], pinned: [1]), ["233"]).merged(3, 1))
    == [(1, :white), (2, :yellow)]
}

test "a merged speaker keeps the pin of either" {
  series = series_of(cast_of([:white, :yellow, :white], pinned: [2]), ["1", "2333"])
  expect series.merged(2, 1).cast[1].pinned_color() == :yellow
  expect series.merged(1, 2).cast[2].pinned_color() == :yellow
}

test "a merge is refused if it would break a pin, or doesn't name two speakers" {
  series = series_of(cast_of([:white, :yellow, :white], pinned: [1, 2, 3]), ["12", "3"])
  expect series.merged(2, 1) fails Refusal.pins_differ
  expect series.merged(1, 1) fails Refusal.same_speaker
  expect series.merged(4, 1) fails Refusal.no_speaker(4)
  expect series.merged(1, 4) fails Refusal.no_speaker(4)
  expect colors(series.merged(3, 1)) == [(1, :white), (2, :yellow)]
}

test "a merge in either direction keeps the name and the later reveal" {
  late = Position { episode: 5, at_ms: 10 }
  var cast = cast_of([:white, :white])
  cast[1].name = "Ann"
  cast[1].revealed_at = each(
    none,
    some(Position { episode: 4, at_ms: 99 }),
    some(Position { episode: 5, at_ms: 9 }),
    some(late),
  )
  cast[2].revealed_at = late
  (from, into) = each((1, 2), (2, 1))
  joined = series_of(cast, ["1", "2"]).merged(from, into).cast[into]
  expect (joined.alias, joined.name, joined.revealed_at) == ("Voice {into}", "Ann", late)
}

test "a merge is refused if it would hide a name that an alias gives away" {
  var cast = cast_of([:white, :white, :white])
  cast[1].name = "Ann"
  cast[2].revealed_at = Position { episode: 5, at_ms: 0 }
  cast[3].alias = "Ann's mother"
  expect series_of(cast, []).merged(2, 1) fails names.Problem.spoiler(3, 1)
}

test "a reveal that's later by a millisecond is handed over, and one that ties isn't" {
  var cast = cast_of([:white, :white])
  cast[1].revealed_at = Position { episode: 5, at_ms: 9 }
  cast[2].revealed_at = Position { episode: 5, at_ms: 10 }
  expect series_of(cast, []).merged(2, 1) fails Refusal.unsafe_alias(1)
  cast[1].revealed_at = cast[2].revealed_at
  expect series_of(cast, []).merged(2, 1).cast.size == 1
}

test "if both speakers have names, only one that has no reveal can be dropped" {
  var cast = cast_of([:white, :white])
  cast[1] = Speaker { alias: "Ann", name: "Ann Lee", color: :white }
  cast[2].name = "Mrs Smith"
  cast[2].revealed_at = Position { episode: 5, at_ms: 0 }
  expect series_of(cast, []).merged(2, 1) fails Refusal.names_differ(2, 1)
  cast[1].alias = "Mrs X"
  expect series_of(cast, []).merged(2, 1) fails Refusal.names_differ(2, 1)
  expect series_of(cast, []).merged(1, 2).cast[2].name == "Mrs Smith"
}

// ## Merges of disguises

test "in a merge, `into` has spoken if a line is shown as them" {
  series = with_disguise([:white, :yellow, :white], ["3", "2"])
  expect series.merged(2, 1).cast[1].color == :white
  expect series.merged(2, 3).cast[3].color == :yellow
}

test "a character's disguises go to whoever they're merged into, unless that gives one away" {
  var series = with_disguise([:white, :yellow, :white], ["13", "2"])
  expect series.merged(1, 2).cast[3].disguise_of == 2
  expect series.merged(2, 1).cast[3].disguise_of == 1

  series.cast[2].name = "Mr Shadow"
  expect series.merged(1, 2) fails names.Problem.thin_disguise(3, 2)
  expect series.merged(2, 1) fails names.Problem.thin_disguise(3, 1)
}

test "a merge into a disguise leaves it one, with the same reveal" {
  var series = with_disguise([:white, :yellow, :white], ["2"])
  series.cast[3].revealed_at = Position { episode: 5, at_ms: 10 }
  series.cast[2].revealed_at =
    each(none, some(Position { episode: 4, at_ms: 99 }), series.cast[3].revealed_at)
  merged = series.merged(2, 3).cast[3]
  expect merged.disguise_of == 1 and merged.revealed_at == series.cast[3].revealed_at

  series.cast[2].revealed_at = Position { episode: 5, at_ms: 11 }
  expect series.merged(2, 3) fails Flaw.later_reveal(2, 3)
}

test "a merge that would end or break a disguise is refused, before pins are compared" {
  var series = with_disguise([:white, :yellow, :cyan], [])
  for _, edit speaker in series.cast { speaker.is_pinned = true }
  series.cast[2].name = "Bo"
  expect series.merged(3, 3) fails Refusal.same_speaker
  expect series.merged(3, 4) fails Refusal.no_speaker(4)
  expect series.merged(3, 1) fails Flaw.already_disguise(3)
  expect series.merged(1, 3) fails Flaw.has_disguise(1, 3)
  expect series.merged(2, 3) fails Flaw.has_name(3, 2)
}
