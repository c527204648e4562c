// The people who speak in a series, and what a label may call them.
import ./palette { Color }
import ./script { Position, SpeakerId }

pub data Speaker {
  // What labels say while the name is unknown or hidden, such as "Masked voice".
  alias: Text,
  name: Text? = none,
  // When viewers learn the name. With no mark, they know it from the start.
  revealed_at: Position? = none,
  color: Color,
  is_pinned: Bool = false,
}

pub type Cast = Map<SpeakerId, Speaker>

pub fn Speaker.pinned_color(self) -> Color? {
  if @is_pinned { @color } else { none }
}

pub fn Speaker.has_hidden_name(self) -> Bool { @name is not none and @revealed_at is not none }

fn Speaker.is_hidden_at(self, position: Position) -> Bool {
  @revealed_at is some(mark) and position.is_before(mark)
}

pub fn Speaker.is_revealed_before(self, position: Position) -> Bool {
  if @revealed_at is some(mark) { mark.is_before(position) } else { true }
}

pub fn Speaker.label_at(self, position: Position) -> Text {
  if @name is some(name) and not @is_hidden_at(position) { name } else { @alias }
}

spec fn goes_by(speaker: Speaker, label: Text) -> Bool {
  speaker.alias == label or speaker.name == some(label)
}

// No name or alias belongs to two speakers.
pub spec fn has_distinct_labels(cast: Cast) -> Bool {
  every a, one in cast {
    every b, other in cast {
      if a != b {
        not goes_by(other, one.alias) and if one.name is some(name) { not goes_by(other, name) }
      }
    }
  }
}

pub fn Speaker.is_hidden_longer_than(self, other: Speaker) -> Bool {
  @revealed_at is some(mark) and other.is_revealed_before(mark)
}

// Returns the one speaker that two turn out to be, or none if they're pinned to different colors.
// The later reveal is kept, since a caption of either could otherwise show the name too soon.
pub fn Speaker.joined_by(self, other: Speaker) -> Speaker? {
  if @is_pinned and other.is_pinned and @color != other.color { return none }
  Speaker {
    alias: @alias,
    name: @name else other.name,
    revealed_at: if other.is_hidden_longer_than(self) { other.revealed_at } else { @revealed_at },
    color: other.pinned_color() else @color,
    is_pinned: @is_pinned or other.is_pinned,
  }
}
