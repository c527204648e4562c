// What the store requires of a series before it saves it.
part of series

// ## The series by itself

// What's true of a series after any change.
pub spec fn Series.is_settled(self) -> Bool { @has_valid_names() and @needs_no_repair() }

pub spec fn Series.has_valid_names(self) -> Bool {
  has_distinct_labels(@cast) and name_rules.are_valid(@cast)
}

// Whoever shares a color in a scene is pinned, or has run out of colors.
spec fn Series.needs_no_repair(self) -> Bool {
  shares_only_as_last_resort(@cast, @palette, as_shown(@cast, @lines))
}

// The same after an edit, except that other speakers' names may keep the problems that they had
// `before`, so long as no more captions show them.
pub spec fn Series.is_settled_after_edit(self, before: Series, id: SpeakerId) -> Bool {
  @needs_no_repair()
    and name_rules.fits_in(@cast, id)
    and name_rules.are_no_worse(before.cast, @cast)
    and (@has_valid_names() or (not before.has_valid_names() and @labels_no_more_than(before)))
}

// Every caption is shown as it was `before`, and whoever shares a color in a scene already had it.
spec fn Series.labels_no_more_than(self, before: Series) -> Bool {
  opaque
  as_shown(@cast, @lines) == as_shown(before.cast, before.lines)
    and @moved_only_to_free_colors(before.cast)
}

spec fn Series.moved_only_to_free_colors(self, was: Cast) -> Bool {
  every id, now in @cast {
    was.get(id)?.color == now.color
      or not is_worn_near(@cast, as_shown(@cast, @lines), id, now.color)
  }
}

// ## What a change keeps

// Every pin, reveal and hidden name of `before` still holds, unless it's the speaker's who was
// `edited`. If a speaker has gone, it holds of whoever has their lines.
pub spec fn Series.keeps_marks_of(self, before: Series, edited: SpeakerId?) -> Bool {
  every id, was in before.cast {
    edited == id or any heir, now in @cast {
      keeps_pin(was, now)
        and keeps_secret(was, now)
        and keeps_hidden_name(was, now)
        and (heir == id or @took_over(before, id, heir))
    }
  }
}

// If the speaker was pinned, they still are, and to the same color.
spec fn keeps_pin(before: Speaker, after: Speaker?) -> Bool {
  if before.is_pinned {
    after is some(now) and now.is_pinned and now.color == before.color
  }
}

// If the speaker had a reveal, they still do, and it's no sooner.
spec fn keeps_secret(before: Speaker, after: Speaker?) -> Bool {
  if before.revealed_at is some(was) {
    after is some(now)
      and now.revealed_at is some(mark)
      and (mark.episode, mark.at_ms) >= (was.episode, was.at_ms)
  }
}

// If the speaker had a name with a reveal, they still have that name.
spec fn keeps_hidden_name(before: Speaker, after: Speaker?) -> Bool {
  if before.name is not none and before.revealed_at is not none {
    after is some(now) and now.name == before.name
  }
}

// Every disguise of `before` is still one, with the same reveal, unless it's the speaker who was
// `edited`. If its character has gone, it belongs to whoever has their lines. None is made unsound.
pub spec fn Series.keeps_disguises_of(self, before: Series, edited: SpeakerId?) -> Bool {
  opaque
  (if are_sound(before.cast) { are_sound(@cast) }) and every id, was in before.cast {
    if edited != id and was.disguise_of is some(character) {
      @cast.get(id) is some(now)
        and now.revealed_at == was.revealed_at
        and now.disguise_of is some(heir)
        and (heir == character or @took_over(before, character, heir))
    }
  }
}

spec fn Series.took_over(self, before: Series, gone: SpeakerId, heir: SpeakerId) -> Bool {
  not @cast.has(gone)
    and every at, line in before.lines { line.speaker != gone or @lines.get(at)?.speaker == heir }
}

// It has the same lines as `before`, except for who speaks them.
pub spec fn Series.keeps_lines_of(self, before: Series) -> Bool {
  @lines.size == before.lines.size
    and every at, line in @lines { Line { ..before.lines[at], speaker: line.speaker } == line }
}

// It has the same palette as `before`. If everyone had a color from that, they still do.
pub spec fn Series.keeps_palette_of(self, before: Series) -> Bool {
  @palette == before.palette
    and if wears_only(before.cast, before.palette) { wears_only(@cast, @palette) }
}
