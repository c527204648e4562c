// Who speaks where in a series.
import json { Json }
import sql { Row }

// These are numbered within their series, and a number is never used again.
pub type SpeakerId = Int
pub type CaptionId = Int

pub type EpisodeNumber = Int where 1 <= it <= 99_999
pub type SceneNumber = Int where 1 <= it <= 99_999

// A time from the start of an episode, up to a day.
pub type Milliseconds = Int where 0 <= it <= 86_400_000

// A point in the series. Viewers are taken to watch the episodes in the order of their numbers.
pub data Position is Json { episode: EpisodeNumber, at_ms: Milliseconds }

pub fn Position.is_before(self, other: Position) -> Bool {
  @episode < other.episode or (@episode == other.episode and @at_ms < other.at_ms)
}

// What the rules need to know of a caption. They're never given its words.
pub data Line is Row {
  id: CaptionId,
  episode: EpisodeNumber,
  scene: SceneNumber,
  start_ms: Milliseconds,
  speaker: SpeakerId,
}

pub fn Line.position(self) -> Position { Position { episode: @episode, at_ms: @start_ms } }

pub spec fn in_one_scene(a: Line, b: Line) -> Bool { a.episode == b.episode and a.scene == b.scene }

// How much dialogue each speaker has, as a number of captions.
pub type Dialogue { counts: Map<SpeakerId, Int> }

pub fn Dialogue.in_lines(lines: [Line]) -> Dialogue {
  claim every id: SpeakerId { result.of(id) == lines.count(line => line.speaker == id) }

  var counts = Map<SpeakerId, Int>()
  for line in lines { counts.increment(line.speaker) }
  Dialogue { counts }
}

pub fn Dialogue.of(self, id: SpeakerId) -> Int { @counts.get(id) else 0 }
