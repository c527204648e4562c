import ./script { Position }
import ./speakers { Speaker }

fn cast() -> Cast {
  revealed_at = Position { episode: 2, at_ms: 5000 }
  Map.of_pairs([
    (1, Speaker { alias: "Detective", name: "Bo", color: :white }),
    (2, Speaker { alias: "Masked voice", name: "Ann", revealed_at, color: :white }),
    (3, Speaker { alias: "Waiter", color: :yellow }),
  ])
}

fn line(
  speaker: SpeakerId,
  episode: EpisodeNumber,
  scene: SceneNumber,
  start_ms: script.Milliseconds = 0,
) -> Line {
  Line { id: 0, episode, scene, start_ms, speaker }
}

fn labels(lines: [Line]) -> List<Text> { of(cast(), lines).map(look => look.label else "-") }

test "only those who share a color in a scene are labeled" {
  expect labels([line(1, 1, 1), line(3, 1, 1), line(1, 1, 1)]) == ["-", "-", "-"]
  expect labels([line(1, 1, 1), line(3, 1, 1), line(2, 1, 1)]) == ["Bo", "-", "Masked voice"]
  expect labels([line(1, 1, 1), line(2, 1, 2), line(2, 2, 1)]) == ["-", "-", "-"]
  expect labels([]).is_empty()
}

test "a name is shown from the millisecond of its reveal" {
  for (episode, start_ms, label) in [
    (1, 9000, "Masked voice"),
    (2, 4999, "Masked voice"),
    (2, 5000, "Ann"),
    (3, 0, "Ann"),
  ] {
    expect labels([line(1, episode, 1), line(2, episode, 1, start_ms)]) == ["Bo", label]
  }
}
