// Splitting a speaker who turns out to be two.
part of series

// Gives some of `from`'s lines to a new speaker, whose number is `next_speaker`. They start in
// `from`'s color, so captions only look different where the two have to be told apart.
pub fn Series.split(
  take self,
  from: SpeakerId,
  captions: [CaptionId],
  identity: Identity,
) -> Series {
  // Lines only change speaker, and only those that were listed do.
  claim if succeeds {
    result.lines == (old self).lines.map(line => {
      if captions.has(line.id) { Line { ..line, speaker: (old self).next_speaker } } else { line }
    })
  }

  claim if succeeds { result.is_settled() and result.keeps_palette_of(old self) }
  claim if succeeds { result.keeps_disguises_of(old self, edited: none) }

  // The new speaker takes nobody's place, and nobody else changes except by the repair.
  claim if succeeds { not (old self).cast.has((old self).next_speaker) }
  claim if succeeds {
    was = old self
    speaker = identity.as_speaker(was.cast[from].color, is_pinned: false, disguise_of: none)
    result.is_repair_after(was.cast, was.next_speaker, speaker, removed: none)
  }

  color = (@cast.get(from) else fail Refusal.no_speaker(from)).color
  theirs = Set.of(@lines.filter(line => line.speaker == from).map(line => line.id))
  if captions.first_where(id => not theirs.has(id)) is some(id) {
    fail Refusal.not_their_caption(id)
  }

  (moving, newcomer) = (Set.of(captions), @next_speaker)
  @add(identity.in_color(color))
  proof disguises.stay_sound((old self).cast, @cast)
  for edit line in @lines {
    if moving.has(line.id) { line.speaker = newcomer }
  }

  if has_crowded_scene(@lines) { fail Refusal.crowded_scene }
  settled(self)
}
