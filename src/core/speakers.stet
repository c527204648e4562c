// The people who speak in a series, and what a label may call them.
import ./palette { Color }
import ./script { Line, Position, SpeakerId }

pub data Speaker {
  // What labels say while the name is unknown or hidden, such as "Masked voice".
  alias: Text,
  name: Text? = none,
  // When viewers learn the name. With no mark, they know it from the start.
  revealed_at: Position? = none,
  color: Color,
  is_pinned: Bool = false,
  // The character whom this speaker's captions are shown as, from the reveal on.
  disguise_of: SpeakerId? = none,
}

pub type Cast = Map<SpeakerId, Speaker>

pub fn Speaker.pinned_color(self) -> Color? {
  if @is_pinned { @color } else { none }
}

pub fn Speaker.has_hidden_name(self) -> Bool { @name is not none and @revealed_at is not none }

fn Speaker.is_hidden_at(self, position: Position) -> Bool {
  @revealed_at is some(mark) and position.is_before(mark)
}

pub fn Speaker.is_revealed_before(self, position: Position) -> Bool {
  if @revealed_at is some(mark) { mark.is_before(position) } else { true }
}

pub fn Speaker.label_at(self, position: Position) -> Str {
  if @name is some(name) and not @is_hidden_at(position) { name } else { @alias }
}

// Returns whom viewers take a line to be from. Every rule about colors and labels goes by this.
pub fn shown_as(cast: Cast, line: Line) -> SpeakerId {
  // It's the character, if the speaker is a disguise and the line starts at or after its reveal.
  claim if cast.get(line.speaker) is some(speaker) and speaker.disguise_of is some(character) {
    is_masked = speaker.revealed_at is some(mark)
      and (line.episode, line.start_ms) < (mark.episode, mark.at_ms)
    result == if is_masked { line.speaker } else { character }
  } else {
    result == line.speaker
  }

  speaker = cast.get(line.speaker) else return line.speaker
  character = speaker.disguise_of else return line.speaker
  if speaker.is_hidden_at(line.position()) { line.speaker } else { character }
}

spec fn goes_by(speaker: Speaker, label: Text) -> Bool {
  speaker.alias == label or speaker.name == some(label)
}

// No name or alias belongs to two speakers.
pub spec fn has_distinct_labels(cast: Cast) -> Bool {
  every a, one in cast {
    every b, other in cast {
      if a != b {
        not goes_by(other, one.alias) and if one.name is some(name) { not goes_by(other, name) }
      }
    }
  }
}

pub fn Speaker.is_hidden_longer_than(self, other: Speaker) -> Bool {
  @revealed_at is some(mark) and other.is_revealed_before(mark)
}

// Returns the one speaker that two turn out to be, or none if they're pinned to different colors.
// The later reveal is kept, since a caption of either could otherwise show the name too soon.
pub fn Speaker.joined_by(self, other: Speaker) -> Speaker? {
  if @is_pinned and other.is_pinned and @color != other.color { return none }
  Speaker {
    alias: @alias,
    name: @name else other.name,
    revealed_at: if other.is_hidden_longer_than(self) { other.revealed_at } else { @revealed_at },
    color: other.pinned_color() else @color,
    is_pinned: @is_pinned or other.is_pinned,
    disguise_of: @disguise_of,
  }
}
