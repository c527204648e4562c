import ./samples { cast_of, lines_of }

fn series_of(take cast: Cast, scenes: [Str]) -> Series {
  Series { palette: [:white, :yellow], next_speaker: cast.size + 1, cast, lines: lines_of(scenes) }
}

// Speaker 3 is a disguise of speaker 1. The samples' lines are in episode 1, so it's revealed.
fn with_disguise(colors: [Color], scenes: [Str]) -> Series {
  var cast = cast_of(colors)
  cast[3].alias = "Shadow"
  cast[3].revealed_at = Position { episode: 1, at_ms: 0 }
  cast[3].disguise_of = 1
  series_of(cast, scenes)
}

fn twin() -> Identity { Identity { alias: "Twin" } }

fn colors(series: Series) -> List<(SpeakerId, Color)> {
  series.cast.map((id, speaker) => (id, speaker.color))
}

// ## Splits

test "a split only recolors if the two share a scene, and then the quieter one" {
  series = series_of(cast_of([:white]), ["111", "1"])
  expect colors(series.split(1, [3], twin())) == [(1, :white), (2, :white)]
  expect colors(series.split(1, [0], twin())) == [(1, :white), (2, :yellow)]
  expect colors(series.split(1, [0, 1, 3], twin())) == [(1, :yellow), (2, :white)]
}

test "the pin stays with the speaker who was split" {
  after = series_of(cast_of([:white], pinned: [1]), ["111"]).split(1, [0, 1], twin())
  expect colors(after) == [(1, :white), (2, :yellow)] and not after.cast[2].is_pinned
}

test "a split can only move its own speaker's captions" {
  series = series_of(cast_of([:white, :yellow]), ["12"])
  expect series.split(1, [0, 1], twin()) fails Refusal.not_their_caption(1)
  expect series.split(1, [7], twin()) fails Refusal.not_their_caption(7)
  expect series.split(3, [0], twin()) fails Refusal.no_speaker(3)
  expect series.split(1, [0], Identity { alias: "voice 2" }) fails names.Problem.same_label(2, 3)
}

test "neither an upload nor a split may put over 100 speakers in a scene" {
  crowd =
    List.filled_by(101, at => Line { id: at, episode: 1, scene: 1, start_ms: 0, speaker: at + 1 })
  series = series_of(cast_of(List.filled(101, Color.white)), [])
  expect series.with_episode(1, crowd) fails Refusal.crowded_scene

  full = series.with_episode(1, crowd[..100] + [Line { ..crowd[0], id: 100 }])
  expect full.split(1, [100], twin()) fails Refusal.crowded_scene
}

// ## Palettes

test "of those whose color is dropped, the one with the most dialogue chooses first" {
  cast = cast_of([:white, :yellow])
  expect colors(series_of(cast, ["122"]).with_palette([:red, :blue])) == [(1, :blue), (2, :red)]
  expect colors(series_of(cast, ["21"]).with_palette([:red, :blue])) == [(1, :red), (2, :blue)]
}

test "with no color free, they share with the scene partners who say the least in total" {
  cast = cast_of([:white, :yellow, :yellow, :cyan], pinned: [1, 2, 3])  // so no repair follows
  for (scenes, color) in [
    (["1114", "224", "334"], Color.white),
    (["1114", "24", "34"], Color.yellow),
    (["114", "24", "34"], Color.white),
  ] {
    series = Series { ..series_of(cast, scenes), palette: [:white, :yellow, :cyan] }
    expect colors(series.with_palette([:white, :yellow]))
      == [(1, :white), (2, :yellow), (3, :yellow), (4, color)]
  }
}

test "a speaker with no dialogue keeps their color, or takes the first if it's dropped" {
  expect colors(series_of(cast_of([:white, :yellow]), []).with_palette([:red, :yellow]))
    == [(1, :red), (2, :yellow)]
  expect series_of(Cast(), []).with_palette([:red]).palette == [:red]
}

test "an added color goes to the quietest who needs it, and a new order recolors nobody" {
  series = series_of(cast_of([:white, :yellow, :yellow]), ["111233"])
  expect colors(series.with_palette([:white, :yellow, :red]))
    == [(1, :white), (2, :red), (3, :yellow)]
  expect series.with_palette([:yellow, :white]).cast == series.cast
}

test "a pinned color can't be dropped, even if no caption has it" {
  series = series_of(cast_of([:white, :yellow], pinned: [2]), [each("112", "11")])
  expect series.with_palette([:white, :red]) fails Refusal.drops_pin(2)
  expect colors(series.with_palette([:yellow])) == [(1, :yellow), (2, :yellow)]
}

// ## Colors of disguises

test "a revealed disguise's scenes and dialogue count as its character's" {
  cast = [Color.white, :white, :yellow]
  expect colors(settled(with_disguise(cast, ["1", "2233"])))
    == [(1, :white), (2, :yellow), (3, :yellow)]
  expect colors(settled(with_disguise(cast, ["1", "2223"])))
    == [(1, :yellow), (2, :white), (3, :yellow)]
}

test "when colors are dropped, dialogue and scenes go by who is shown" {
  series = with_disguise([:white, :yellow, :yellow], ["22333"])
  expect colors(series.with_palette([:red, :blue])) == [(1, :red), (2, :blue), (3, :red)]
}
