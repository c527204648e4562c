import ./script { EpisodeNumber, SceneNumber }

fn line(speaker: SpeakerId, episode: EpisodeNumber, scene: SceneNumber) -> Line {
  Line { id: 0, episode, scene, start_ms: 0, speaker }
}

test "a scene's number only counts within its episode" {
  meetings =
    Meetings.of([line(1, 1, 1), line(3, 2, 1), line(2, 1, 1), line(1, 1, 1), line(2, 2, 1)])
  expect [1, 2, 3, 4].map(id => meetings.partners_of(id)) == [[2], [1, 3], [2], []]
}
