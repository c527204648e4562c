import ../samples { cast_of }

test "of those whose color is dropped, the one with the most dialogue chooses first" {
  cast = cast_of([:white, :yellow])
  expect colors(series_of(cast, ["122"]).with_palette([:red, :blue])) == [(1, :blue), (2, :red)]
  expect colors(series_of(cast, ["21"]).with_palette([:red, :blue])) == [(1, :red), (2, :blue)]
}

test "with no color free, they share with the scene partners who say the least in total" {
  cast = cast_of([:white, :yellow, :yellow, :cyan], pinned: [1, 2, 3])  // so no repair follows
  for (scenes, color) in [
    (["1114", "224", "334"], Color.white),
    (["1114", "24", "34"], Color.yellow),
    (["114", "24", "34"], Color.white),
  ] {
    series = Series { ..series_of(cast, scenes), palette: [:white, :yellow, :cyan] }
    expect colors(series.with_palette([:white, :yellow]))
      == [(1, :white), (2, :yellow), (3, :yellow), (4, color)]
  }
}

test "a speaker with no dialogue keeps their color, or takes the first if it's dropped" {
  expect colors(series_of(cast_of([:white, :yellow]), []).with_palette([:red, :yellow]))
    == [(1, :red), (2, :yellow)]
  expect series_of(Cast(), []).with_palette([:red]).palette == [:red]
}

test "an added color goes to the quietest who needs it, and a new order recolors nobody" {
  series = series_of(cast_of([:white, :yellow, :yellow]), ["111233"])
  expect colors(series.with_palette([:white, :yellow, :red]))
    == [(1, :white), (2, :red), (3, :yellow)]
  expect series.with_palette([:yellow, :white]).cast == series.cast
}

test "a pinned color can't be dropped, even if no caption has it" {
  series = series_of(cast_of([:white, :yellow], pinned: [2]), [each("112", "11")])
  expect series.with_palette([:white, :red]) fails Refusal.drops_pin(2)
  expect colors(series.with_palette([:yellow])) == [(1, :yellow), (2, :yellow)]
}

test "when colors are dropped, dialogue and scenes go by who is shown" {
  series = with_disguise([:white, :yellow, :yellow], ["22333"])
  expect colors(series.with_palette([:red, :blue])) == [(1, :red), (2, :blue), (3, :red)]
}
