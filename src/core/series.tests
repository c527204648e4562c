import ./disguises { Flaw }
import ./samples { cast_of, lines_of }

fn series_of(take cast: Cast, scenes: [Str]) -> Series {
  Series { palette: [:white, :yellow], next_speaker: cast.size + 1, cast, lines: lines_of(scenes) }
}

fn colors(series: Series) -> List<(SpeakerId, Color)> {
  series.cast.map((id, speaker) => (id, speaker.color))
}

// ## Merges

test "a merge recolors whoever then has less dialogue, counting the lines that moved" {
  cast = cast_of([:white, :white, :yellow])
  expect colors(series_of(cast, ["1", "2223"]).merged(3, 1)) == [(1, :yellow), (2, :white)]
  expect colors(series_of(cast, ["11", "22233"]).merged(3, 1)) == [(1, :white), (2, :yellow)]
}

test "a merge into someone who hasn't spoken keeps the color that viewers know" {
  expect colors(series_of(cast_of([:white, :white, :yellow]), ["233"]).merged(3, 1))
    == [(1, :yellow), (2, :white)]
  expect colors(series_of(cast_of([:white, :white, :yellow], pinned: [1]), ["233"]).merged(3, 1))
    == [(1, :white), (2, :yellow)]
}

test "a merged speaker keeps the pin of either" {
  series = series_of(cast_of([:white, :yellow, :white], pinned: [2]), ["1", "2333"])
  expect series.merged(2, 1).cast[1].pinned_color() == :yellow
  expect series.merged(1, 2).cast[2].pinned_color() == :yellow
}

test "a merge is refused if it would break a pin, or doesn't name two speakers" {
  series = series_of(cast_of([:white, :yellow, :white], pinned: [1, 2, 3]), ["12", "3"])
  expect series.merged(2, 1) fails Refusal.pins_differ
  expect series.merged(1, 1) fails Refusal.same_speaker
  expect series.merged(4, 1) fails Refusal.no_speaker(4)
  expect series.merged(1, 4) fails Refusal.no_speaker(4)
  expect colors(series.merged(3, 1)) == [(1, :white), (2, :yellow)]
}

test "a merge in either direction keeps the name and the later reveal" {
  late = Position { episode: 5, at_ms: 10 }
  var cast = cast_of([:white, :white])
  cast[1].name = "Ann"
  cast[1].revealed_at = each(
    none,
    some(Position { episode: 4, at_ms: 99 }),
    some(Position { episode: 5, at_ms: 9 }),
    some(late),
  )
  cast[2].revealed_at = late
  (from, into) = each((1, 2), (2, 1))
  joined = series_of(cast, ["1", "2"]).merged(from, into).cast[into]
  expect (joined.alias, joined.name, joined.revealed_at) == ("Voice {into}", "Ann", late)
}

test "a merge is refused if it would hide a name that an alias gives away" {
  var cast = cast_of([:white, :white, :white])
  cast[1].name = "Ann"
  cast[2].revealed_at = Position { episode: 5, at_ms: 0 }
  cast[3].alias = "Ann's mother"
  expect series_of(cast, []).merged(2, 1) fails names.Problem.spoiler(3, 1)
}

test "a reveal that's later by a millisecond is handed over, and one that ties isn't" {
  var cast = cast_of([:white, :white])
  cast[1].revealed_at = Position { episode: 5, at_ms: 9 }
  cast[2].revealed_at = Position { episode: 5, at_ms: 10 }
  expect series_of(cast, []).merged(2, 1) fails Refusal.unsafe_alias(1)
  cast[1].revealed_at = cast[2].revealed_at
  expect series_of(cast, []).merged(2, 1).cast.size == 1
}

test "if both speakers have names, only one that has no reveal can be dropped" {
  var cast = cast_of([:white, :white])
  cast[1] = Speaker { alias: "Ann", name: "Ann Lee", color: :white }
  cast[2].name = "Mrs Smith"
  cast[2].revealed_at = Position { episode: 5, at_ms: 0 }
  expect series_of(cast, []).merged(2, 1) fails Refusal.names_differ(2, 1)
  cast[1].alias = "Mrs X"
  expect series_of(cast, []).merged(2, 1) fails Refusal.names_differ(2, 1)
  expect series_of(cast, []).merged(1, 2).cast[2].name == "Mrs Smith"
}

// ## Splits

fn twin() -> Identity { Identity { alias: "Twin" } }

test "a split only recolors if the two share a scene, and then the quieter one" {
  series = series_of(cast_of([:white]), ["111", "1"])
  expect colors(series.split(1, [3], twin())) == [(1, :white), (2, :white)]
  expect colors(series.split(1, [0], twin())) == [(1, :white), (2, :yellow)]
  expect colors(series.split(1, [0, 1, 3], twin())) == [(1, :yellow), (2, :white)]
}

test "the pin stays with the speaker who was split" {
  after = series_of(cast_of([:white], pinned: [1]), ["111"]).split(1, [0, 1], twin())
  expect colors(after) == [(1, :white), (2, :yellow)] and not after.cast[2].is_pinned
}

test "a split can only move its own speaker's captions" {
  series = series_of(cast_of([:white, :yellow]), ["12"])
  expect series.split(1, [0, 1], twin()) fails Refusal.not_their_caption(1)
  expect series.split(1, [7], twin()) fails Refusal.not_their_caption(7)
  expect series.split(3, [0], twin()) fails Refusal.no_speaker(3)
  expect series.split(1, [0], Identity { alias: "voice 2" }) fails names.Problem.same_label(2, 3)
}

test "neither an upload nor a split may put over 100 speakers in a scene" {
  crowd =
    List.filled_by(101, at => Line { id: at, episode: 1, scene: 1, start_ms: 0, speaker: at + 1 })
  series = series_of(cast_of(List.filled(101, Color.white)), [])
  expect series.with_episode(1, crowd) fails Refusal.crowded_scene

  full = series.with_episode(1, crowd[..100] + [Line { ..crowd[0], id: 100 }])
  expect full.split(1, [100], twin()) fails Refusal.crowded_scene
}

// ## Palettes

test "of those whose color is dropped, the one with the most dialogue chooses first" {
  cast = cast_of([:white, :yellow])
  expect colors(series_of(cast, ["122"]).with_palette([:red, :blue])) == [(1, :blue), (2, :red)]
  expect colors(series_of(cast, ["21"]).with_palette([:red, :blue])) == [(1, :red), (2, :blue)]
}

test "with no color free, they share with the scene partners who say the least in total" {
  cast = cast_of([:white, :yellow, :yellow, :cyan], pinned: [1, 2, 3])  // so no repair follows
  for (scenes, color) in [
    (["1114", "224", "334"], Color.white),
    (["1114", "24", "34"], Color.yellow),
    (["114", "24", "34"], Color.white),
  ] {
    series = Series { ..series_of(cast, scenes), palette: [:white, :yellow, :cyan] }
    expect colors(series.with_palette([:white, :yellow]))
      == [(1, :white), (2, :yellow), (3, :yellow), (4, color)]
  }
}

test "a speaker with no dialogue keeps their color, or takes the first if it's dropped" {
  expect colors(series_of(cast_of([:white, :yellow]), []).with_palette([:red, :yellow]))
    == [(1, :red), (2, :yellow)]
  expect series_of(Cast(), []).with_palette([:red]).palette == [:red]
}

test "an added color goes to the quietest who needs it, and a new order recolors nobody" {
  series = series_of(cast_of([:white, :yellow, :yellow]), ["111233"])
  expect colors(series.with_palette([:white, :yellow, :red]))
    == [(1, :white), (2, :red), (3, :yellow)]
  expect series.with_palette([:yellow, :white]).cast == series.cast
}

test "a pinned color can't be dropped, even if no caption has it" {
  series = series_of(cast_of([:white, :yellow], pinned: [2]), [each("112", "11")])
  expect series.with_palette([:white, :red]) fails Refusal.drops_pin(2)
  expect colors(series.with_palette([:yellow])) == [(1, :yellow), (2, :yellow)]
}

// ## Colors of disguises

// Speaker 3 is a disguise of speaker 1. The samples' lines are in episode 1, so it's revealed.
fn with_disguise(colors: [Color], scenes: [Str]) -> Series {
  var cast = cast_of(colors)
  cast[3].alias = "Shadow"
  cast[3].revealed_at = Position { episode: 1, at_ms: 0 }
  cast[3].disguise_of = 1
  series_of(cast, scenes)
}

test "a revealed disguise's scenes and dialogue count as its character's" {
  cast = [Color.white, :white, :yellow]
  expect colors(settled(with_disguise(cast, ["1", "2233"])))
    == [(1, :white), (2, :yellow), (3, :yellow)]
  expect colors(settled(with_disguise(cast, ["1", "2223"])))
    == [(1, :yellow), (2, :white), (3, :yellow)]
}

test "an upload gives a first color to whoever is first shown, and not to who speaks" {
  series = with_disguise([:white, :white, :white], ["2"])
  expect colors(series.with_episode(1, lines_of(["2333"])))
    == [(1, :yellow), (2, :white), (3, :white)]

  // Viewers have seen speaker 1's color, on the disguise's line.
  seen = with_disguise([:yellow, :white, :white], ["3"])
  expect seen.with_episode(1, lines_of(["1"])).cast[1].color == :yellow
}

test "when colors are dropped, dialogue and scenes go by who is shown" {
  series = with_disguise([:white, :yellow, :yellow], ["22333"])
  expect colors(series.with_palette([:red, :blue])) == [(1, :red), (2, :blue), (3, :red)]
}

test "in a merge, `into` has spoken if a line is shown as them" {
  series = with_disguise([:white, :yellow, :white], ["3", "2"])
  expect series.merged(2, 1).cast[1].color == :white
  expect series.merged(2, 3).cast[3].color == :yellow
}

test "a scene's quota counts those who speak, whoever they're shown as" {
  crowd =
    List.filled_by(101, at => Line { id: at, episode: 1, scene: 1, start_ms: 0, speaker: at + 1 })
  series = with_disguise(List.filled(101, Color.white), [])
  expect series.with_episode(1, crowd) fails Refusal.crowded_scene
}

// ## Merges of disguises

test "a character's disguises go to whoever they're merged into, unless that gives one away" {
  var series = with_disguise([:white, :yellow, :white], ["13", "2"])
  expect series.merged(1, 2).cast[3].disguise_of == 2
  expect series.merged(2, 1).cast[3].disguise_of == 1

  series.cast[2].name = "Mr Shadow"
  expect series.merged(1, 2) fails names.Problem.thin_disguise(3, 2)
  expect series.merged(2, 1) fails names.Problem.thin_disguise(3, 1)
}

test "a merge into a disguise leaves it one, with the same reveal" {
  var series = with_disguise([:white, :yellow, :white], ["2"])
  series.cast[3].revealed_at = Position { episode: 5, at_ms: 10 }
  series.cast[2].revealed_at =
    each(none, some(Position { episode: 4, at_ms: 99 }), series.cast[3].revealed_at)
  merged = series.merged(2, 3).cast[3]
  expect merged.disguise_of == 1 and merged.revealed_at == series.cast[3].revealed_at

  series.cast[2].revealed_at = Position { episode: 5, at_ms: 11 }
  expect series.merged(2, 3) fails Flaw.later_reveal(2, 3)
}

test "a merge that would end or break a disguise is refused, before pins are compared" {
  var series = with_disguise([:white, :yellow, :cyan], [])
  for _, edit speaker in series.cast { speaker.is_pinned = true }
  series.cast[2].name = "Bo"
  expect series.merged(3, 3) fails Refusal.same_speaker
  expect series.merged(3, 4) fails Refusal.no_speaker(4)
  expect series.merged(3, 1) fails Flaw.already_disguise(3)
  expect series.merged(1, 3) fails Flaw.has_disguise(1, 3)
  expect series.merged(2, 3) fails Flaw.has_name(3, 2)
}

// ## Edits of disguises

test "an edit that moves or ends a disguise repairs colors" {
  series = with_disguise([:white, :yellow, :yellow], ["223"])
  now = Identity { alias: "Shadow", revealed_at: Position { episode: 1, at_ms: 0 } }
  later = Identity { ..now, revealed_at: Position { episode: 1, at_ms: 1 } }
  for (identity, ends_disguise, color) in [
    (now, false, Color.yellow),
    (later, false, Color.white),
    (now, true, Color.white),
  ] {
    edited = series.with_edited_speaker(3, identity, none, ends_disguise).cast[3]
    expect edited.color == color and (edited.disguise_of is none) == ends_disguise
  }
}

test "a disguise only gets a name or loses its reveal in an edit that ends it" {
  series = with_disguise([:white, :yellow, :yellow], [])
  named = Identity { alias: "Shadow", name: "Zed", revealed_at: series.cast[3].revealed_at }
  expect series.with_edited_speaker(3, named, :red, ends_disguise: false) fails Flaw.has_name(3, 3)
  expect series.with_edited_speaker(3, twin(), :red, ends_disguise: false) fails Flaw.no_reveal(3)
  for identity in [named, twin()] {
    expect series.with_edited_speaker(3, identity, none, ends_disguise: true).cast[3].disguise_of
      is none
  }
}
