import random
import ./samples { cast_of, lines_of }

fn repaired(take cast: Cast, palette: [Color], scenes: [Str]) -> List<Color> {
  repair(edit cast, palette, lines_of(scenes))
  cast.map((_, speaker) => speaker.color)
}

const two: List<Color> = [:white, :yellow]

test "whoever has the least dialogue in the whole series is recolored" {
  expect repaired(cast_of([:white, :white]), two, ["122"]) == [:yellow, :white]
  expect repaired(cast_of([:white, :white]), two, ["122", "11"]) == [:white, :yellow]
}

test "in a tie, the newer speaker is recolored" {
  expect repaired(cast_of([:white, :white]), two, ["12"]) == [:white, :yellow]
}

test "a pinned speaker stays, however little they say" {
  expect repaired(cast_of([:white, :white], pinned: [1]), two, ["122"]) == [:white, :yellow]
  expect repaired(cast_of([:white, :white], pinned: [1, 2]), two, ["122"]) == [:white, :white]
}

test "if the quietest has no free color, the next quietest moves" {
  expect repaired(cast_of([:white, :white, :yellow]), two, ["1222", "13"])
    == [:white, :yellow, :yellow]
}

test "colors stay as they are once they've run out" {
  expect repaired(cast_of([:white, :white, :yellow]), two, ["123"]) == [:white, :white, :yellow]
}

// Speaker 1 has no free color until speaker 2 leaves yellow, and then moves ahead of speaker 3.
test "a color that one move frees goes to the quietest speaker who needs it" {
  cast = cast_of([:white, :yellow, :white, :yellow, :cyan], pinned: [4, 5])
  expect repaired(cast, [:white, :yellow, :cyan], ["133333", "12", "15", "2224"])
    == [:yellow, :cyan, :white, :yellow, :cyan]
}

fn first_colors(take cast: Cast, scenes: [Str], newcomers: [SpeakerId]) -> List<Color> {
  choose_colors(edit cast, [:white, :yellow], lines_of(scenes), newcomers)
  cast.map((_, speaker) => speaker.color)
}

test "newcomers with the most dialogue choose first, and the rest share with the quietest" {
  expect first_colors(cast_of([:white, :white, :white]), ["122333"], [1, 2, 3])
    == [:yellow, :yellow, :white]
}

test "a newcomer works around those who are known or pinned" {
  expect first_colors(cast_of([:white, :white]), ["122"], [2]) == [:white, :yellow]
  expect first_colors(cast_of([:white, :white], pinned: [1]), ["122"], [1, 2]) == [:white, :yellow]
}

// ## A plain model

// Written from the rule's words, with nothing of the code's: for as long as there's someone who
// shares a color in a scene, isn't pinned and has a free color, recolor whichever says the least.
fn plainly_repaired(take cast: Cast, palette: [Color], lines: [Line]) -> Cast {
  quietest_first = cast.keys().reversed().sorted_by(id => lines.count(line => line.speaker == id))
  loop {
    moves = quietest_first.filter_map(id => {
      scenes = lines.filter(line => line.speaker == id).map(line => (line.episode, line.scene))
      near = lines
        .filter(line => line.speaker != id and scenes.has((line.episode, line.scene)))
        .map(line => cast[line.speaker].color)
      if cast[id].is_pinned or not near.has(cast[id].color) { return none }
      (id, try palette.first_where(color => not near.has(color)))
    })

    (id, color) = moves.first() else return cast
    cast[id].color = color
  }
}

test "a repair makes the same moves as a plain model" (seed: Int) {
  var rng = random.new(u64.wrap(seed))
  palette = copy Color.all[..2 + rng.below(3)]
  var cast =
    cast_of(List.filled_by(7, _ => palette[rng.below(palette.size)]), pinned: [rng.below(10)])
  lines = List.filled_by(rng.below(30), id => {
    Line {
      id,
      episode: 1 + rng.below(2),
      scene: 1 + rng.below(4),
      start_ms: 0,
      speaker: 1 + rng.below(7),
    }
  })

  expected = plainly_repaired(cast, palette, lines)
  repair(edit cast, palette, lines)
  expect cast == expected
}
