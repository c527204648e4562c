// Making one speaker a disguise of another.
part of series

// Makes `from` a disguise of `into`. Every line keeps its speaker.
pub fn Series.disguised(take self, from: SpeakerId, into: SpeakerId) -> Series {
  // A disguise that no rule refuses goes through, and no other does.
  claim if (old self).has_valid_names() { succeeds == (old self).may_disguise(from, into) }

  claim if succeeds { result.is_settled() and result.keeps_palette_of(old self) }
  claim if succeeds { result.keeps_disguises_of(old self, edited: none) }

  // Nothing else changes, except by the repair.
  claim if succeeds {
    was = old self
    speaker = Speaker { ..was.cast[from], disguise_of: into }
    result.lines == was.lines and result.is_repair_after(was.cast, from, speaker, removed: none)
  }

  if from == into { fail Refusal.own_disguise }
  if not @cast.has(from) { fail Refusal.no_speaker(from) }
  if not @cast.has(into) { fail Refusal.no_speaker(into) }
  disguises.check_new(@cast, from, into)
  @cast[from].disguise_of = into
  prove if are_sound((old self).cast) { are_sound(@cast) }
  proof names_after_disguise((old self).cast, @cast, from, into)
  settled(self)
}

// No rule refuses the disguise.
pub spec fn Series.may_disguise(self, from: SpeakerId, into: SpeakerId) -> Bool {
  voice = @cast.get(from) else return false
  character = @cast.get(into) else return false
  from != into
    and voice.name is none
    and voice.revealed_at is not none
    and voice.disguise_of is none
    and character.disguise_of is none
    and disguises.has_none(@cast, from)
    and not has_a_word_of(voice.alias, character.name else character.alias)
}

// The only problem that a disguise can bring to names is that its own alias gives it away.
proof fn names_after_disguise(before: Cast, after: Cast, from: SpeakerId, into: SpeakerId) {
  require from != into, before.has(from), before.has(into)
  require after.get(from) == Speaker { ..before[from], disguise_of: into }
  require every id: SpeakerId { id == from or after.get(id) == before.get(id) }

  claim if has_distinct_spellings(before) { has_distinct_spellings(after) }
  claim if has_no_spoilers(before) { has_no_spoilers(after) }
  claim if has_no_thin_disguises(before) {
    has_no_thin_disguises(after) == not unmasks(after[from], into, before[into])
  }
}
