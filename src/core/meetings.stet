// Which speakers share a scene, anywhere in a series.
import bitset { BitSet }
import ./script { Line, SpeakerId, in_one_scene }

pub spec fn share_a_scene(lines: [Line], a: SpeakerId, b: SpeakerId) -> Bool {
  a != b and any one in lines {
    one.speaker == a and any other in lines { other.speaker == b and in_one_scene(one, other) }
  }
}

// In a big cast, millions of pairs may meet. Speakers are numbered from 1, so each takes one bit.
pub type Meetings { partners: Map<SpeakerId, BitSet> = Map() }

pub spec fn Meetings.has(self, a: SpeakerId, b: SpeakerId) -> Bool {
  @partners.get(a) is some(partners) and partners.has(b)
}

pub fn Meetings.partners_of(self, id: SpeakerId) -> List<SpeakerId> {
  claim every other: SpeakerId { result.has(other) == @has(id, other) }

  if @partners.get(id) is some(partners) { partners.list().map(other => other) } else { [] }
}

pub fn Meetings.has_any(self, id: SpeakerId, others: BitSet) -> Bool {
  claim result == any other: SpeakerId { others.has(other) and @has(id, other) }

  @partners.get(id) is some(partners) and partners.has_any(others)
}

pub fn Meetings.of(lines: [Line]) -> Meetings {
  claim every a: SpeakerId {
    every b: SpeakerId { result.has(a, b) == share_a_scene(lines, a, b) }
  }

  var meetings = Meetings {}
  scenes = lines.group_by(line => (line.episode, line.scene))
  for _, scene in scenes {
    invariant every place, done in scenes {
      _rest.has(place) or every one in done {
        every other in done {
          one.speaker == other.speaker or meetings.has(one.speaker, other.speaker)
        }
      }
    }

    invariant every a: SpeakerId {
      every b: SpeakerId {
        if meetings.has(a, b) { share_a_scene(lines, a, b) }
      }
    }

    prove every one in scene {
      lines.has(one) and every other in scene { in_one_scene(one, other) }
    }

    meetings.introduce(scene)
  }

  meetings
}

spec fn speaks_in(lines: [Line], id: SpeakerId) -> Bool {
  any line in lines { line.speaker == id }
}

fn Meetings.introduce(edit self, scene: [Line]) {
  claim every a: SpeakerId {
    every b: SpeakerId {
      @has(a, b)
        == if speaks_in(scene, a) {
          a != b and ((old self).has(a, b) or speaks_in(scene, b))
        } else {
          (old self).has(a, b)
        }
    }
  }

  var present = BitSet.new()
  for at, line in scene {
    invariant every id: SpeakerId { present.has(id) == speaks_in(scene[..at], id) }

    present.add(line.speaker)
  }

  for at, line in scene {
    invariant every a: SpeakerId {
      every b: SpeakerId {
        @has(a, b)
          == if speaks_in(scene[..at], a) {
            a != b and ((old self).has(a, b) or present.has(b))
          } else {
            (old self).has(a, b)
          }
      }
    }

    edit partners = @partners.get_or_insert(line.speaker, BitSet.new())
    partners.add_all(present)
    partners.remove(line.speaker)
  }
}
