// What the rules say about colors, for claims to use. None of this runs, and none of it uses the
// code that chooses colors.
import ./meetings { share_a_scene }
import ./palette { Color }
import ./script { Line, SpeakerId, in_one_scene }
import ./speakers { Cast, Speaker, shown_as }

// The lines as viewers take them. These are the `lines` that every rule below is given.
pub spec fn as_shown(cast: Cast, lines: [Line]) -> [Line] {
  lines.map(line => Line { ..line, speaker: shown_as(cast, line) })
}

pub spec fn only_unpinned_colors_differ(before: Cast, after: Cast) -> Bool {
  (every id, _ in after { before.has(id) }) and every id, was in before {
    after.get(id) is some(now)
      and now == if was.is_pinned { was } else { Speaker { ..was, color: now.color } }
  }
}

pub spec fn wears_only(cast: Cast, palette: [Color]) -> Bool {
  every _, speaker in cast { palette.has(speaker.color) }
}

// Someone who shares a scene with `id` has this color.
pub spec fn is_worn_near(cast: Cast, lines: [Line], id: SpeakerId, color: Color) -> Bool {
  any other, speaker in cast { speaker.color == color and share_a_scene(lines, id, other) }
}

// The speakers of two lines of one scene who have the same color each have it worn near them.
pub proof fn both_wear_it(cast: Cast, lines: [Line], i: Size, j: Size) {
  require i < lines.size, j < lines.size, in_one_scene(lines[i], lines[j])

  spec (a, b) = (lines[i].speaker, lines[j].speaker)

  require a != b, cast.has(a), cast.has(b), cast[a].color == cast[b].color

  claim is_worn_near(cast, lines, a, cast[a].color) and is_worn_near(cast, lines, b, cast[b].color)
}

// Whoever shares a color is pinned, or has run out of colors.
pub spec fn shares_only_as_last_resort(cast: Cast, palette: [Color], lines: [Line]) -> Bool {
  every id, speaker in cast {
    if is_worn_near(cast, lines, id, speaker.color) and not speaker.is_pinned {
      every color in palette { is_worn_near(cast, lines, id, color) }
    }
  }
}

// ## Least dialogue first

// A lead never loses their color to a smaller part who could have moved instead. If the quieter of
// two who shared a color kept it, they're pinned, or each color was taken before or after.
pub spec fn spares_the_leads(before: Cast, after: Cast, palette: [Color], lines: [Line]) -> Bool {
  opaque
  every lead, was in before {
    every minor, speaker in before {
      if share_a_scene(lines, minor, lead)
          and captions_of(lines, minor) < captions_of(lines, lead)
          and speaker.color == was.color
          and after.get(lead)?.color != some(was.color)
          and after.get(minor)?.color == some(was.color)
          and not speaker.is_pinned {
        every color in palette {
          is_worn_near(before, lines, minor, color) or is_worn_near(after, lines, minor, color)
        }
      }
    }
  }
}

// It still holds after the next move, which is `id`'s first since the `start`.
pub proof fn move_spares_the_leads(
  start: Cast,
  before: Cast,
  after: Cast,
  palette: [Color],
  lines: [Line],
  id: SpeakerId,
) {
  require spares_the_leads(start, before, palette, lines),
    only_unpinned_colors_differ(start, before)
  require is_next_to_move(before, palette, lines, id), start.has(id), before.has(id), after.has(id)
  require start[id].color == before[id].color, after[id].color != before[id].color
  require every other: SpeakerId { other == id or after.get(other) == before.get(other) }

  claim spares_the_leads(start, after, palette, lines)

  prove every minor, _ in start {
    every color in palette {
      if is_worn_near(before, lines, minor, color) {
        is_worn_near(start, lines, minor, color) or is_worn_near(after, lines, minor, color)
      }
    }
  }
}

// `before` became `after` by moves that each recolored whoever's turn it was.
pub spec fn is_repaired_in_order(
  before: Cast,
  after: Cast,
  palette: [Color],
  lines: [Line],
) -> Bool {
  opaque
  any stages: Stages { stages.lead_from(before, after, palette, lines) }
}

// The cast at the start of a repair, and after each move.
pub spec data Stages { casts: List<Cast> }

pub spec fn Stages.lead_from(
  self,
  before: Cast,
  after: Cast,
  palette: [Color],
  lines: [Line],
) -> Bool {
  @casts.size > 0
    and @casts[0] == before
    and identical(@casts[@casts.size - 1], after)
    and every at in 1..@casts.size { is_one_move(@casts[at - 1], @casts[at], palette, lines) }
}

pub spec fn is_one_move(before: Cast, after: Cast, palette: [Color], lines: [Line]) -> Bool {
  opaque
  any id, now in after {
    is_next_to_move(before, palette, lines, id)
      and is_first_free(before, palette, lines, id, now.color)
      and every other: SpeakerId { other == id or after.get(other) == before.get(other) }
  }
}

// Of those who can move, `id` has the fewest captions, and in a tie was added last.
pub spec fn is_next_to_move(cast: Cast, palette: [Color], lines: [Line], id: SpeakerId) -> Bool {
  can_move(cast, palette, lines, id) and every other, _ in cast {
    if can_move(cast, palette, lines, other) {
      (captions_of(lines, id), other) <= (captions_of(lines, other), id)
    }
  }
}

spec fn can_move(cast: Cast, palette: [Color], lines: [Line], id: SpeakerId) -> Bool {
  cast.get(id) is some(speaker)
    and not speaker.is_pinned
    and is_worn_near(cast, lines, id, speaker.color)
    and any color in palette { not is_worn_near(cast, lines, id, color) }
}

pub spec fn is_first_free(
  cast: Cast,
  palette: [Color],
  lines: [Line],
  id: SpeakerId,
  color: Color,
) -> Bool {
  any at, found in palette {
    found == color
      and not is_worn_near(cast, lines, id, color)
      and every earlier in palette[..at] { is_worn_near(cast, lines, id, earlier) }
  }
}

spec fn captions_of(lines: [Line], id: SpeakerId) -> Int { lines.count(line => line.speaker == id) }
