// Adding a speaker, and editing one.
part of series

// The new speaker's number is `next_speaker`. Their color is chosen when they first speak.
pub fn Series.with_speaker(take self, identity: Identity) -> Series {
  claim if succeeds { result.is_settled() and result.keeps_palette_of(old self) }
  claim if succeeds { result.keeps_marks_of(old self, edited: none) }
  claim if succeeds { result.keeps_disguises_of(old self, edited: none) }

  // The new speaker takes nobody's place, and nothing else changes except by the repair.
  claim if succeeds { not (old self).cast.has((old self).next_speaker) }
  claim if succeeds {
    was = old self
    speaker = identity.as_speaker(was.palette[0], is_pinned: false, disguise_of: none)
    result.lines == was.lines
      and result.is_repair_after(was.cast, was.next_speaker, speaker, removed: none)
  }

  @add(identity.in_color(@palette[0]))
  after = settled(self)
  proof marks_stay(old self, after, edited: none)
  after
}

// A speaker who is unpinned keeps their color until a repair needs to change it.
pub fn Series.with_edited_speaker(
  take self,
  id: SpeakerId,
  identity: Identity,
  pin: Color?,
  ends_disguise: Bool,
) -> Series {
  // An edit that no rule refuses goes through, in any series, and no other does.
  claim succeeds == (old self).may_edit(id, identity, pin, ends_disguise)

  claim if succeeds {
    result.is_settled_after_edit(old self, id) and result.keeps_palette_of(old self)
  }

  claim if succeeds { result.keeps_marks_of(old self, edited: id) }
  claim if succeeds { result.keeps_disguises_of(old self, edited: id) }

  // Nothing else changes, except by the repair, which moves no pinned color.
  claim if succeeds {
    was = (old self).cast[id]
    character = if ends_disguise { none } else { was.disguise_of }
    speaker = identity.as_speaker(pin else was.color, is_pinned: pin is not none, character)
    result.lines == (old self).lines
      and result.is_repair_after((old self).cast, id, speaker, removed: none)
  }

  current = @cast.get(id) else fail Refusal.no_speaker(id)
  disguise_of = if ends_disguise { none } else { current.disguise_of }
  edited = Speaker {
    ..identity.in_color(pin else current.color),
    is_pinned: pin is not none,
    disguise_of,
  }

  disguises.check_name_and_reveal(id, edited)
  if pin is some(color) and not @palette.has(color) { fail Refusal.not_in_palette }

  // These decide which captions have labels, so they could show names that are no worse than
  // before.
  can_bring_labels = pin != current.pinned_color()
    or (current.disguise_of is not none
      and (ends_disguise or identity.revealed_at != current.revealed_at))

  before = copy @cast
  @cast[id] = edited
  @repair_colors()
  proof disguises_after_edit(old self, self, id)
  proof names_after_edit(
    before,
    @cast,
    id,
    identity.as_speaker(@palette[0], is_pinned: false, disguise_of),
  )
  if names.check_edit(before, @cast, id) is some(problem) and can_bring_labels { fail problem }
  proof marks_stay(old self, self, edited: id)
  self
}

// ## Terms for an edit's claims

// No rule refuses the edit.
spec fn Series.may_edit(
  self,
  id: SpeakerId,
  identity: Identity,
  pin: Color?,
  ends_disguise: Bool,
) -> Bool {
  current = @cast.get(id) else return false
  character = if ends_disguise { none } else { current.disguise_of }
  (if character is not none { identity.name is none and identity.revealed_at is not none })
    and (if pin is some(color) { @palette.has(color) })
    and would_fit(identity.as_speaker(@palette[0], is_pinned: false, character), @cast, id)
    and (others_pass(@cast, id)
      or (pin == current.pinned_color()
        and character == current.disguise_of
        and if character is not none { identity.revealed_at == current.revealed_at }))
}

// ## Lemmas

// Colors and pins make no difference to names.
proof fn names_after_edit(before: Cast, after: Cast, id: SpeakerId, edited: Speaker) {
  require after.has(id), name_rules.is_named_as(after[id], edited)
  require every other, was in before {
    other == id or name_rules.is_named_as(was, after.get(other))
  }

  require every other, _ in after { before.has(other) }

  claim name_rules.renames_only(before, after, id)
  claim name_rules.fits_in(after, id) == would_fit(edited, before, id)
  claim if name_rules.fits_in(after, id) { name_rules.are_valid(after) == others_pass(before, id) }
}

// An edit only changes who is shown if it ends a disguise or moves its reveal.
proof fn disguises_after_edit(before: Series, after: Series, id: SpeakerId) {
  require before.cast.has(id), after.cast.has(id), after.lines == before.lines
  require every other, speaker in before.cast {
    other == id or name_rules.is_named_as(speaker, after.cast.get(other))
  }

  require every other, _ in after.cast { before.cast.has(other) }

  spec (was, now) = (before.cast[id], after.cast[id])

  require now.disguise_of is none
    or (now.disguise_of == was.disguise_of and now.name is none and now.revealed_at is not none)

  claim after.keeps_disguises_of(before, edited: id)
  claim if was.disguise_of is none
      or (now.disguise_of is not none and now.revealed_at == was.revealed_at) {
    as_shown(after.cast, after.lines) == as_shown(before.cast, before.lines)
  }
}

// If nobody has gone, each speaker is their own heir.
proof fn marks_stay(before: Series, after: Series, edited: SpeakerId?) {
  require every id, was in before.cast {
    now = after.cast.get(id)
    edited == id
      or (now is not none
        and keeps_pin(was, now)
        and keeps_secret(was, now)
        and keeps_hidden_name(was, now))
  }

  claim after.keeps_marks_of(before, edited)
}
