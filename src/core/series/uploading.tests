import ../samples { lines_of }

test "an upload gives a first color to whoever is first shown, and not to who speaks" {
  series = with_disguise([:white, :white, :white], ["2"])
  expect colors(series.with_episode(1, lines_of(["2333"])))
    == [(1, :yellow), (2, :white), (3, :white)]

  // Viewers have seen speaker 1's color, on the disguise's line.
  seen = with_disguise([:yellow, :white, :white], ["3"])
  expect seen.with_episode(1, lines_of(["1"])).cast[1].color == :yellow
}

test "a scene's quota counts those who speak, whoever they're shown as" {
  crowd =
    List.filled_by(101, at => Line { id: at, episode: 1, scene: 1, start_ms: 0, speaker: at + 1 })
  series = with_disguise(List.filled(101, Color.white), [])
  expect series.with_episode(1, crowd) fails Refusal.crowded_scene
}
