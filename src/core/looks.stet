// How each caption looks to a viewer. Labels aren't stored. They're worked out here from the
// colors, so none can be missing or left behind after a change.
import ./palette { Color }
import ./script { EpisodeNumber, Line, SceneNumber, SpeakerId, in_one_scene }
import ./speakers { Cast, has_distinct_labels, shown_as }

// The label is borrowed from the cast, so a whole series' looks take no more memory for long names.
pub data Look { shown_as: SpeakerId, color: Color, label: Str? }

// Returns a look for each of `lines`, which have to include the whole of each of their scenes.
pub fn of(cast: Cast, lines: [Line]) -> List<Look> {
  from cast
  claim result.size == lines.size

  claim every i, line in lines { result[i].shown_as == shown_as(cast, line) }

  // Two who are shown in one scene differ in color, or else both have labels and those differ.
  claim if has_distinct_labels(cast) {
    every i in 0..lines.size {
      every j in 0..lines.size {
        if in_one_scene(lines[i], lines[j]) and result[i].shown_as != result[j].shown_as {
          can_be_told_apart(result[i], result[j])
        }
      }
    }
  }

  // Before a speaker's reveal, the only label that they can have is their alias.
  claim every i, line in lines {
    if cast.get(result[i].shown_as) is some(speaker) and speaker.revealed_at is some(mark) {
      if (line.episode, line.start_ms) < (mark.episode, mark.at_ms) {
        result[i].label is none or result[i].label == some(speaker.alias)
      }
    }
  }

  // From then on it's their name, if they have one.
  claim every i, line in lines {
    if result[i].label is some(label) and cast.get(result[i].shown_as) is some(speaker) {
      is_hidden = speaker.revealed_at is some(mark)
        and (line.episode, line.start_ms) < (mark.episode, mark.at_ms)
      is_hidden or label == (speaker.name else speaker.alias)
    }
  }

  // A caption has the color of whoever it's shown as, and a label exactly if someone else in its
  // scene has it too.
  claim every i, line in lines {
    cast.get(result[i].shown_as)?.color == some(result[i].color)
      and (result[i].label is not none) == any j, other in lines {
        in_one_scene(line, other)
          and result[j].shown_as != result[i].shown_as
          and result[j].color == result[i].color
      }
  }

  turns = lines.map(line => {
    speaker = shown_as(cast, line)
    slot = Slot { episode: line.episode, scene: line.scene, color: cast[speaker].color }
    Turn { slot, speaker }
  })

  shared = shared_slots(turns)
  List.filled_by(lines.size, i => {
    Turn { slot, speaker } = turns[i]
    label = if shared.has(slot) { some(cast[speaker].label_at(lines[i].position())) } else { none }
    Look { shown_as: speaker, color: slot.color, label }
  })
}

spec fn can_be_told_apart(a: Look, b: Look) -> Bool {
  a.color != b.color or (a.label is not none and b.label is not none and a.label != b.label)
}

// One color in one scene.
data Slot { episode: EpisodeNumber, scene: SceneNumber, color: Color }

data Turn { slot: Slot, speaker: SpeakerId }

// Returns the slots that two or more speakers are in.
fn shared_slots(turns: [Turn]) -> Set<Slot> {
  claim every turn in turns {
    result.has(turn.slot)
      == any other in turns { other.slot == turn.slot and other.speaker != turn.speaker }
  }

  var first_speakers = Map<Slot, SpeakerId>(), shared = Set<Slot>()
  for at, turn in turns {
    invariant every done in turns[..at] {
      first_speakers.get(done.slot) == some(done.speaker) or shared.has(done.slot)
    }

    invariant every slot, first in first_speakers {
      any done in turns[..at] { done.slot == slot and done.speaker == first }
    }

    invariant every slot in shared {
      first_speakers.get(slot) is some(first)
        and any done in turns[..at] { done.slot == slot and done.speaker != first }
    }

    first = first_speakers.get(turn.slot) else turn.speaker
    if first == turn.speaker { first_speakers[turn.slot] = first } else { shared.add(turn.slot) }
  }

  shared
}
