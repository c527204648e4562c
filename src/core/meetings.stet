// Which speakers share a scene, anywhere in a series.
import ./script { EpisodeNumber, Line, SceneNumber, SpeakerId, in_one_scene }

pub spec fn share_a_scene(lines: [Line], a: SpeakerId, b: SpeakerId) -> Bool {
  a != b and any one in lines {
    one.speaker == a and any other in lines { other.speaker == b and in_one_scene(one, other) }
  }
}

pub type Meetings { partners: Map<SpeakerId, Set<SpeakerId>> = Map() }

pub spec fn Meetings.has(self, a: SpeakerId, b: SpeakerId) -> Bool {
  @partners.get(a) is some(partners) and partners.has(b)
}

pub fn Meetings.partners_of(self, id: SpeakerId) -> List<SpeakerId> {
  claim every other: SpeakerId { result.has(other) == @has(id, other) }

  if @partners.get(id) is some(partners) { partners.keys() } else { [] }
}

pub fn Meetings.of(lines: [Line]) -> Meetings {
  claim every a: SpeakerId {
    every b: SpeakerId { result.has(a, b) == share_a_scene(lines, a, b) }
  }

  var meetings = Meetings {}, scenes = Map<(EpisodeNumber, SceneNumber), List<SpeakerId>>()
  for at, line in lines {
    invariant every done in lines[..at] {
      scenes.get((done.episode, done.scene)) is some(present) and present.has(done.speaker)
    }

    invariant every place, present in scenes {
      every id in present {
        any done in lines[..at] { done.speaker == id and (done.episode, done.scene) == place }
      }
    }

    invariant every one in lines[..at] {
      every other in lines[..at] {
        if in_one_scene(one, other) and one.speaker != other.speaker {
          meetings.has(one.speaker, other.speaker)
        }
      }
    }

    invariant every a: SpeakerId {
      every b: SpeakerId {
        if meetings.has(a, b) { share_a_scene(lines, a, b) }
      }
    }

    edit present = scenes.get_or_insert((line.episode, line.scene), [])
    if present.has(line.speaker) { continue }
    meetings.introduce(line.speaker, present)
    present.push(line.speaker)
  }

  meetings
}

fn Meetings.introduce(edit self, id: SpeakerId, others: [SpeakerId]) {
  claim every a: SpeakerId {
    every b: SpeakerId {
      @has(a, b)
        == ((old self).has(a, b) or (a == id and others.has(b)) or (b == id and others.has(a)))
    }
  }

  for at, other in others {
    invariant every a: SpeakerId {
      every b: SpeakerId {
        @has(a, b)
          == ((old self).has(a, b)
            or (a == id and others[..at].has(b))
            or (b == id and others[..at].has(a)))
      }
    }

    @partners.get_or_insert(id, Set()).add(other)
    @partners.get_or_insert(other, Set()).add(id)
  }
}
