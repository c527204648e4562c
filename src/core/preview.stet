// What a proposal does to the captions.
import ./looks { Look }
import ./script { Line, SpeakerId }
import ./series { Series }

// A caption that gets another speaker, color or label, or is shown as someone else.
pub data Affected { line: Line, look: Look, new_speaker: SpeakerId, new_look: Look }

// Returns them in the order in which viewers see them. `after` has to have the same captions as
// `before`, in the same order, as it does after any proposal.
pub fn affected(before: Series, after: Series) -> List<Affected> {
  require before.lines.size == after.lines.size

  // No caption that changes is left out.
  spec was = looks.of(before.cast, before.lines)
  spec now = looks.of(after.cast, after.lines)
  claim every at, line in before.lines {
    if was[at] != now[at] or line.speaker != after.lines[at].speaker {
      result.has(Affected {
        line,
        look: was[at],
        new_speaker: after.lines[at].speaker,
        new_look: now[at],
      })
    }
  }

  // Nothing else is listed, and nothing is listed twice.
  spec compared = range_list(0, before.lines.size).map(at => Affected {
    line: before.lines[at],
    look: was[at],
    new_speaker: after.lines[at].speaker,
    new_look: now[at],
  })

  claim is_permutation(result, compared.filter(caption => is_changed(caption)))

  // They're in order of episode and time. Ids settle a tie, so each page has the same order.
  claim every i in 0..result.size {
    every j in i + 1..result.size { place(result[i].line) <= place(result[j].line) }
  }

  (old_looks, new_looks) = (looks.of(before.cast, before.lines), looks.of(after.cast, after.lines))
  all = List.filled_by(before.lines.size, at => Affected {
    line: before.lines[at],
    look: old_looks[at],
    new_speaker: after.lines[at].speaker,
    new_look: new_looks[at],
  })

  prove all == compared
  all
    .filter(
      caption => caption.look != caption.new_look or caption.line.speaker != caption.new_speaker
    )
    .sorted_by(caption => (caption.line.episode, caption.line.start_ms, caption.line.id))
}

spec fn is_changed(caption: Affected) -> Bool {
  caption.line.speaker != caption.new_speaker
    or caption.look.shown_as != caption.new_look.shown_as
    or caption.look.color != caption.new_look.color
    or caption.look.label != caption.new_look.label
}

spec fn place(line: Line) -> (Int, Int, Int) { (line.episode, line.start_ms, line.id) }
