// Choosing colors, so that speakers who share a scene have different ones wherever they can.
import bitset { BitSet }
import ./color_rules {
  Stages, is_repaired_in_order, is_worn_near, only_unpinned_colors_differ,
  shares_only_as_last_resort, spares_the_leads,
}
import ./meetings { Meetings }
import ./palette { Color, Palette }
import ./script { Dialogue, Line, SpeakerId }
import ./speakers { Cast, Speaker }

// Recolors speakers who share a color with a scene partner, one at a time, starting with whoever
// has the least dialogue. Each gets the first color of the palette that no partner has. Anyone for
// whom there's none keeps their color, and so gets a label.
pub fn repair(edit cast: Cast, palette: [Color], lines: [Line]) {
  claim terminates
  claim only_unpinned_colors_differ(old cast, cast)

  // Nobody is recolored without need, and whoever is gets a color that's theirs in all their
  // scenes.
  claim every id, speaker in cast {
    if not wears(old cast, id, speaker.color) {
      palette.has(speaker.color)
        and not is_worn_near(cast, lines, id, speaker.color)
        and is_worn_near(old cast, lines, id, (old cast)[id].color)
    }
  }

  claim if shares_only_as_last_resort(old cast, palette, lines) { identical(cast, old cast) }
  claim shares_only_as_last_resort(cast, palette, lines)
  claim is_repaired_in_order(old cast, cast, palette, lines)
  claim spares_the_leads(old cast, cast, palette, lines)

  (meetings, dialogue) = (Meetings.of(lines), Dialogue.in_lines(lines))
  var wearers = Wearers.of(cast)
  var waiting = cast.keys().filter(id => {
    not cast[id].is_pinned and is_taken(cast, wearers, meetings, id, cast[id].color)
  })

  // Everyone is considered again after each move, since it may have freed a color for them.
  spec var stages = Stages { casts: [cast] }
  while next_move(cast, wearers, palette, meetings, dialogue, waiting) is some(move) {
    invariant wearers.are_of(cast)
    invariant stages.lead_from(old cast, cast, palette, lines)
    invariant spares_the_leads(old cast, cast, palette, lines)
    invariant only_unpinned_colors_differ(old cast, cast)
    invariant every id in waiting {
      cast.get(id) is some(speaker)
        and not speaker.is_pinned
        and wears(old cast, id, speaker.color)
        and is_worn_near(old cast, lines, id, speaker.color)
    }

    invariant every id, speaker in cast {
      if not waiting.has(id) and not speaker.is_pinned {
        not is_worn_near(cast, lines, id, speaker.color)
      }
    }

    invariant every id, speaker in cast {
      if not wears(old cast, id, speaker.color) {
        palette.has(speaker.color) and is_worn_near(old cast, lines, id, (old cast)[id].color)
      }
    }

    decreases waiting.size

    spec was = cast
    prove color_rules.is_next_to_move(cast, palette, lines, move.speaker)
    prove color_rules.is_first_free(cast, palette, lines, move.speaker, move.color)
    cast[move.speaker].color = move.color
    proof color_rules.move_spares_the_leads(old cast, was, cast, palette, lines, move.speaker)
    prove color_rules.is_one_move(was, cast, palette, lines)
    spec stages = Stages { casts: stages.casts + [cast] }
    wearers = Wearers.of(cast)
    waiting.retain(id => id != move.speaker)
  }
}

// Gives a color to speakers who need one, since they're new or theirs has left the palette. Here
// those with the most dialogue choose first, or else minor parts could use up the palette and leave
// two leads sharing a color.
pub fn choose_colors(edit cast: Cast, palette: Palette, lines: [Line], choosers: [SpeakerId]) {
  claim only_unpinned_colors_differ(old cast, cast)
  claim every id, speaker in cast { choosers.has(id) or (old cast).get(id) == speaker }
  claim if choosers.is_empty() { identical(cast, old cast) }
  claim every id, speaker in cast {
    if choosers.has(id) and not speaker.is_pinned { palette.has(speaker.color) }
  }

  (meetings, dialogue) = (Meetings.of(lines), Dialogue.in_lines(lines))
  var uncolored = Set.of(choosers.filter(id => not cast[id].is_pinned))
  in_turn = choosers.sorted_by(id => (-dialogue.of(id), id))
  for at, id in in_turn {
    invariant if choosers.is_empty() { identical(cast, old cast) }
    invariant only_unpinned_colors_differ(old cast, cast)
    invariant every other, speaker in cast {
      choosers.has(other) or (old cast).get(other) == speaker
    }

    invariant every done in in_turn[..at] {
      if cast.get(done) is some(speaker) and not speaker.is_pinned { palette.has(speaker.color) }
    }

    if cast[id].is_pinned { continue }
    partners = meetings.partners_of(id).filter(other => not uncolored.has(other))

    // A free color scores 0. If there's none, they share with those who say the least.
    best = palette.min_by(color => {
      partners.filter(other => wears(cast, other, color)).sum(other => dialogue.of(other))
    })

    cast[id].color = best else panic("a palette is never empty")
    _ = uncolored.swap_remove(id)
  }
}

fn wears(cast: Cast, id: SpeakerId, color: Color) -> Bool {
  cast.get(id) is some(speaker) and speaker.color == color
}

// Who has each color.
type Wearers { by_color: Map<Color, BitSet> = Map() }

spec fn Wearers.has(self, id: SpeakerId, color: Color) -> Bool {
  @by_color.get(color) is some(ids) and ids.has(id)
}

spec fn Wearers.are_of(self, cast: Cast) -> Bool {
  opaque
  every id: SpeakerId {
    every color: Color { @has(id, color) == wears(cast, id, color) }
  }
}

fn Wearers.of(cast: Cast) -> Wearers {
  claim result.are_of(cast)

  var wearers = Wearers {}
  for id, speaker in cast {
    invariant every other: SpeakerId {
      every color: Color {
        wearers.has(other, color) == (wears(cast, other, color) and not _rest.has(other))
      }
    }

    wearers.by_color.get_or_insert(speaker.color, BitSet.new()).add(id)
  }

  wearers
}

fn is_taken(cast: Cast, wearers: Wearers, meetings: Meetings, id: SpeakerId, color: Color) -> Bool {
  claim if wearers.are_of(cast) {
    result == any other, speaker in cast { speaker.color == color and meetings.has(id, other) }
  }

  prove if wearers.are_of(cast) {
    every other: SpeakerId { wearers.has(other, color) == wears(cast, other, color) }
  }

  wearers.by_color.get(color) is some(ids) and meetings.has_any(id, ids)
}

// Returns the color to move to, or none if the speaker doesn't have to move or can't.
fn better_color(
  cast: Cast,
  wearers: Wearers,
  palette: [Color],
  meetings: Meetings,
  id: SpeakerId,
) -> Color? {
  if not is_taken(cast, wearers, meetings, id, (try cast.get(id)).color) { return none }
  palette.first_where(color => not is_taken(cast, wearers, meetings, id, color))
}

data Move { speaker: SpeakerId, color: Color }

// Of those who have a better color, picks the one with the least dialogue. In a tie, that's the
// one who was added last.
fn next_move(
  cast: Cast,
  wearers: Wearers,
  palette: [Color],
  meetings: Meetings,
  dialogue: Dialogue,
  waiting: [SpeakerId],
) -> Move? {
  claim every id in waiting {
    if better_color(cast, wearers, palette, meetings, id) is not none {
      result is some(move) and (dialogue.of(move.speaker), id) <= (dialogue.of(id), move.speaker)
    }
  }

  claim if result is some(move) {
    waiting.has(move.speaker)
      and better_color(cast, wearers, palette, meetings, move.speaker) == some(move.color)
  }

  moves = waiting.filter_map(id => Move {
    speaker: id,
    color: try better_color(cast, wearers, palette, meetings, id),
  })

  // `~` reverses the order of ids as `-` would, but can't overflow.
  moves.min_by(move => (dialogue.of(move.speaker), ~move.speaker))
}
