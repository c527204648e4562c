import ../samples { cast_of }

test "a split only recolors if the two share a scene, and then the quieter one" {
  series = series_of(cast_of([:white]), ["111", "1"])
  expect colors(series.split(1, [3], twin())) == [(1, :white), (2, :white)]
  expect colors(series.split(1, [0], twin())) == [(1, :white), (2, :yellow)]
  expect colors(series.split(1, [0, 1, 3], twin())) == [(1, :yellow), (2, :white)]
}

test "the pin stays with the speaker who was split" {
  after = series_of(cast_of([:white], pinned: [1]), ["111"]).split(1, [0, 1], twin())
  expect colors(after) == [(1, :white), (2, :yellow)] and not after.cast[2].is_pinned
}

test "a split can only move its own speaker's captions" {
  series = series_of(cast_of([:white, :yellow]), ["12"])
  expect series.split(1, [0, 1], twin()) fails Refusal.not_their_caption(1)
  expect series.split(1, [7], twin()) fails Refusal.not_their_caption(7)
  expect series.split(3, [0], twin()) fails Refusal.no_speaker(3)
  expect series.split(1, [0], Identity { alias: "voice 2" }) fails names.Problem.same_label(2, 3)
}
