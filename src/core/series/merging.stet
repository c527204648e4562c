// Merging two speakers who turn out to be one.
part of series

// Gives all of `from`'s lines and disguises to `into`, removes `from` and repairs the colors.
// `Speaker.joined_by` says whose alias, name, reveal and pin the merged speaker has.
pub fn Series.merged(take self, from: SpeakerId, into: SpeakerId) -> Series {
  // A merge that no rule refuses goes through, and no other does.
  claim if (old self).has_valid_names() { succeeds == (old self).may_merge(from, into) }

  // Lines only change speaker, and only `from`'s do.
  claim if succeeds {
    result.lines == (old self).lines.map(line => {
      if line.speaker == from { Line { ..line, speaker: into } } else { line }
    })
  }

  claim if succeeds { result.is_settled() and result.keeps_palette_of(old self) }
  claim if succeeds { not result.cast.has(from) }
  claim if succeeds { result.keeps_disguises_of(old self, edited: none) }
  claim if succeeds {
    was = old self
    was_shown = was.lines.any(line => shown_as(was.cast, line) == into)
    speaker = merged_speaker(was.cast[from], was.cast[into], was_shown)
    result.is_repair_after(was.cast, into, speaker, removed: from)
  }

  // Every pin holds, and every hidden name is kept and stays hidden for at least as long, those two
  // speakers' included.
  claim if succeeds {
    every id, was in (old self).cast {
      now = result.cast.get(if id == from { into } else { id })
      keeps_pin(was, now) and keeps_secret(was, now) and keeps_hidden_name(was, now)
    }
  }

  // If `into` was less of a secret than `from`, their alias may be the very name that's hidden. So
  // we have to know the name, and no label of theirs has a word of it until `from`'s reveal.
  claim if succeeds and (old self).cast[from].revealed_at is some(mark) {
    if not keeps_secret((old self).cast[from], (old self).cast[into]) {
      result.cast[into].name is some(name) and every position: Position {
        if (position.episode, position.at_ms) < (mark.episode, mark.at_ms) {
          not has_a_word_of(result.cast[into].label_at(position), name)
        }
      }
    }
  }

  // No other merge is refused for its alias.
  claim if fails Refusal.unsafe_alias(_) {
    (was_from, was_into) = ((old self).cast[from], (old self).cast[into])
    not keeps_secret(was_from, was_into)
      and if (was_into.name else was_from.name) is some(name) {
        has_a_word_of(was_into.alias, name)
      }
  }

  if from == into { fail Refusal.same_speaker }
  source = @cast.get(from) else fail Refusal.no_speaker(from)
  var target = copy @cast.get(into) else fail Refusal.no_speaker(into)
  disguises.check_merge(@cast, from, into)

  // Viewers have never seen the color of someone who hasn't spoken, so it's no reason to move
  // anyone.
  if not target.is_pinned and not @lines.any(line => shown_as(@cast, line) == into) {
    target.color = source.color
  }

  @cast[into] = target.joined_by(source) else fail Refusal.pins_differ
  if target.name is not none and source.has_hidden_name() { fail Refusal.names_differ(from, into) }
  @cast.retain((id, _) => id != from)
  disguises.hand_over(edit @cast, from, into)
  for edit line in @lines {
    if line.speaker == from { line.speaker = into }
  }

  spec before = (old self).cast
  spec has_spoken = (old self).lines.any(line => shown_as(before, line) == into)
  spec joined = merged_speaker(source, before[into], has_into_spoken: true)
  prove @cast.get(into) == merged_speaker(source, before[into], has_spoken)
  prove @keeps_palette_of(old self)
  proof sound_after_merge(before, @cast, from, into, has_spoken)
  proof names_after_merge(before, @cast, from, into, joined)

  after = settled(self)
  prove name_rules.is_named_as(joined, after.cast.get(into))

  // This comes last, since any other refusal goes before it.
  if source.is_hidden_longer_than(target) and not names.has_safe_alias(after.cast[into]) {
    fail Refusal.unsafe_alias(into)
  }

  after
}

// ## Terms for its claims

// No rule refuses the merge.
pub spec fn Series.may_merge(self, from: SpeakerId, into: SpeakerId) -> Bool {
  source = @cast.get(from) else return false
  target = @cast.get(into) else return false
  merged = merged_speaker(source, target, has_into_spoken: true)
  from != into
    and disguises.allow_merge(@cast, from, into)
    and not (source.is_pinned and target.is_pinned and source.color != target.color)
    and keeps_hidden_name(source, merged)
    and spoils_nothing(merged, @cast, from, into)
    and unmasks_nobody(merged, @cast, from, into)
    and (keeps_secret(source, target)
      or (merged.name is some(name) and not has_a_word_of(merged.alias, name)))
}

// Who two speakers are once they're merged, before any color is repaired.
spec fn merged_speaker(from: Speaker, into: Speaker, has_into_spoken: Bool) -> Speaker {
  keeps_color = into.is_pinned or (has_into_spoken and not from.is_pinned)
  Speaker {
    alias: into.alias,
    name: into.name else from.name,
    revealed_at: if keeps_secret(from, into) { into.revealed_at } else { from.revealed_at },
    color: if keeps_color { into.color } else { from.color },
    is_pinned: into.is_pinned or from.is_pinned,
    disguise_of: into.disguise_of,
  }
}

// No label of the merged speaker would show a hidden name, and nobody else's would show theirs.
spec fn spoils_nothing(merged: Speaker, cast: Cast, from: SpeakerId, into: SpeakerId) -> Bool {
  opaque
  not gives_away(merged, merged) and every id, other in cast {
    id == from or id == into or not (gives_away(other, merged) or gives_away(merged, other))
  }
}

// No disguise of either speaker would give the merged speaker away.
spec fn unmasks_nobody(merged: Speaker, cast: Cast, from: SpeakerId, into: SpeakerId) -> Bool {
  opaque
  every _, other in cast { not unmasks(handed_over(other, from, into), into, merged) }
}

// ## Lemmas

// A merge can't make two labels read alike, and any spoiler that it makes is the merged speaker's.
proof fn names_after_merge(
  before: Cast,
  after: Cast,
  from: SpeakerId,
  into: SpeakerId,
  merged: Speaker,
) {
  require disguises.allow_merge(before, from, into)
  require from != into, before.has(from), before.has(into), after.has(into), not after.has(from)
  require merged.alias == before[into].alias,
    merged.name == (before[into].name else before[from].name),
    merged.disguise_of == before[into].disguise_of
  require after[into] == Speaker { ..merged, color: after[into].color }
  require every id: SpeakerId {
    id == from or id == into or after.get(id) == left_of(before, id, from, into)
  }

  spec passed = name_rules.are_valid(before)
  claim if passed { has_distinct_spellings(after) }
  claim if passed {
    has_no_spoilers(after) == spoils_nothing(merged, before, from, into)
  }

  claim if passed {
    has_no_thin_disguises(after) == unmasks_nobody(merged, before, from, into)
  }
}

proof fn sound_after_merge(
  before: Cast,
  after: Cast,
  from: SpeakerId,
  into: SpeakerId,
  has_spoken: Bool,
) {
  require from != into, disguises.allow_merge(before, from, into)
  require after.get(into) == merged_speaker(before[from], before[into], has_spoken)
  require every id: SpeakerId {
    id == into or after.get(id) == left_of(before, id, from, into)
  }

  claim if are_sound(before) { are_sound(after) }
}
