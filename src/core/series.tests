// Each change's own tests are beside it in series/, and use these helpers.
import ./samples { cast_of, lines_of }

fn series_of(take cast: Cast, scenes: [Str]) -> Series {
  Series { palette: [:white, :yellow], next_speaker: cast.size + 1, cast, lines: lines_of(scenes) }
}

// Speaker 3 is a disguise of speaker 1. The samples' lines are in episode 1, so it's revealed.
fn with_disguise(colors: [Color], scenes: [Str]) -> Series {
  var cast = cast_of(colors)
  cast[3].alias = "Shadow"
  cast[3].revealed_at = Position { episode: 1, at_ms: 0 }
  cast[3].disguise_of = 1
  series_of(cast, scenes)
}

fn twin() -> Identity { Identity { alias: "Twin" } }

fn colors(series: Series) -> List<(SpeakerId, Color)> {
  series.cast.map((id, speaker) => (id, speaker.color))
}

test "a revealed disguise's scenes and dialogue count as its character's" {
  cast = [Color.white, :white, :yellow]
  expect colors(settled(with_disguise(cast, ["1", "2233"])))
    == [(1, :white), (2, :yellow), (3, :yellow)]
  expect colors(settled(with_disguise(cast, ["1", "2223"])))
    == [(1, :yellow), (2, :white), (3, :yellow)]
}

test "neither an upload nor a split may put over 100 speakers in a scene" {
  crowd =
    List.filled_by(101, at => Line { id: at, episode: 1, scene: 1, start_ms: 0, speaker: at + 1 })
  series = series_of(cast_of(List.filled(101, Color.white)), [])
  expect series.with_episode(1, crowd) fails Refusal.crowded_scene

  full = series.with_episode(1, crowd[..100] + [Line { ..crowd[0], id: 100 }])
  expect full.split(1, [100], twin()) fails Refusal.crowded_scene
}
