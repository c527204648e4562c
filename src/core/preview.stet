// What a merge or a split does to the captions.
import ./looks { Look }
import ./script { Line, SpeakerId }
import ./series { Series }

// A caption that gets another speaker, color or label.
pub data Affected { line: Line, look: Look, new_speaker: SpeakerId, new_look: Look }

// Returns them in the order in which viewers see them. `after` has to have the same captions as
// `before`, in the same order, as it does after a merge or a split.
pub fn affected(before: Series, after: Series) -> List<Affected> {
  require before.lines.size == after.lines.size

  // No caption that changes is left out.
  spec was = looks.of(before.cast, before.lines)
  spec now = looks.of(after.cast, after.lines)
  claim every at, line in before.lines {
    if was[at] != now[at] or line.speaker != after.lines[at].speaker {
      result.has(Affected {
        line,
        look: was[at],
        new_speaker: after.lines[at].speaker,
        new_look: now[at],
      })
    }
  }

  (old_looks, new_looks) = (looks.of(before.cast, before.lines), looks.of(after.cast, after.lines))
  all = List.filled_by(before.lines.size, at => Affected {
    line: before.lines[at],
    look: old_looks[at],
    new_speaker: after.lines[at].speaker,
    new_look: new_looks[at],
  })

  // Within an episode, ids are in order of time.
  all
    .filter(
      caption => caption.look != caption.new_look or caption.line.speaker != caption.new_speaker
    )
    .sorted_by(caption => (caption.line.episode, caption.line.id))
}
