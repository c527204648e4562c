// Short ways to write a cast and a script in tests.
import ./palette { Color }
import ./script { Line, SpeakerId }
import ./speakers { Cast, Speaker }

// Speakers are numbered from 1, in the order of `colors`.
pub fn cast_of(colors: [Color], pinned: [SpeakerId] = []) -> Cast {
  var cast = Cast()
  for at, color in colors {
    cast[at + 1] = Speaker { alias: "Voice {at + 1}", color, is_pinned: pinned.has(at + 1) }
  }

  cast
}

// Each scene is written as who speaks, with a digit for each caption.
pub fn lines_of(scenes: [Str]) -> List<Line> {
  var lines = List<Line>()
  for at, scene in scenes {
    for digit in scene.bytes {
      lines.push(Line {
        id: lines.size,
        episode: 1,
        scene: at + 1,
        start_ms: 0,
        speaker: Int(digit - '0'),
      })
    }
  }

  lines
}
