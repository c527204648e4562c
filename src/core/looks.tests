import ./script { Position }
import ./speakers { Speaker }

fn cast() -> Cast {
  revealed_at = Position { episode: 2, at_ms: 5000 }
  Map.of_pairs([
    (1, Speaker { alias: "Detective", name: "Bo", color: :white }),
    (2, Speaker { alias: "Masked voice", name: "Ann", revealed_at, color: :white }),
    (3, Speaker { alias: "Waiter", color: :yellow }),
  ])
}

fn line(
  speaker: SpeakerId,
  episode: EpisodeNumber,
  scene: SceneNumber,
  start_ms: script.Milliseconds = 0,
) -> Line {
  Line { id: 0, episode, scene, start_ms, speaker }
}

fn labels(lines: [Line]) -> List<Text> { of(cast(), lines).map(look => look.label else "-") }

test "only those who share a color in a scene are labeled" {
  expect labels([line(1, 1, 1), line(3, 1, 1), line(1, 1, 1)]) == ["-", "-", "-"]
  expect labels([line(1, 1, 1), line(3, 1, 1), line(2, 1, 1)]) == ["Bo", "-", "Masked voice"]
  expect labels([line(1, 1, 1), line(2, 1, 2), line(2, 2, 1)]) == ["-", "-", "-"]
  expect labels([]).is_empty()
}

test "a name is shown from the millisecond of its reveal" {
  for (episode, start_ms, label) in [
    (1, 9000, "Masked voice"),
    (2, 4999, "Masked voice"),
    (2, 5000, "Ann"),
    (3, 0, "Ann"),
  ] {
    expect labels([line(1, episode, 1), line(2, episode, 1, start_ms)]) == ["Bo", label]
  }
}

// Speaker 4 is a disguise of speaker 2, and is unmasked a second before that name is revealed.
fn seen_with_disguise(lines: [Line]) -> List<Text> {
  var disguised = cast()
  revealed_at = Position { episode: 2, at_ms: 4000 }
  disguised[4] = Speaker { alias: "Shadow", revealed_at, color: :yellow, disguise_of: 2 }
  of(disguised, lines).map(look => "{look.shown_as} {look.color} {look.label else "-"}")
}

test "a disguise looks like its character from the millisecond of its reveal" {
  for (episode, start_ms, seen) in [
    (1, 9000, "4 yellow Shadow"),
    (2, 3999, "4 yellow Shadow"),
    (2, 4000, "2 white Masked voice"),
    (2, 5000, "2 white Ann"),
    (3, 0, "2 white Ann"),
  ] {
    scene = [line(4, episode, 1, start_ms), line(1, episode, 1), line(3, episode, 1)]
    expect seen_with_disguise(scene)[0] == seen
  }
}

test "a disguise that has been revealed isn't told apart from its character" {
  expect seen_with_disguise([line(4, 3, 1), line(2, 3, 1)]) == ["2 white -", "2 white -"]
}
