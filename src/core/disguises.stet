// Who may be a disguise, and of whom. What its alias may be is in name_rules.stet.
import ./name_rules { is_named_as }
import ./script { SpeakerId }
import ./speakers { Cast, Speaker }

pub type Flaw =
  | already_disguise(SpeakerId)
  | of_a_disguise(from: SpeakerId, into: SpeakerId)
  | has_disguise(character: SpeakerId, disguise: SpeakerId)
  | has_name(disguise: SpeakerId, name_of: SpeakerId)
  | no_reveal(SpeakerId)
  | later_reveal(from: SpeakerId, into: SpeakerId)

// Each disguise has a reveal and no name, and its character is a speaker who is no disguise.
pub spec fn are_sound(cast: Cast) -> Bool {
  opaque
  every _, speaker in cast {
    if speaker.disguise_of is some(id) {
      speaker.name is none
        and speaker.revealed_at is not none
        and cast.get(id) is some(character)
        and character.disguise_of is none
    }
  }
}

// Neither colors nor a new speaker who is no disguise make any difference.
pub proof fn stay_sound(before: Cast, after: Cast) {
  require every id, was in before { is_named_as(was, after.get(id)) }
  require every id, now in after { before.has(id) or now.disguise_of is none }

  claim if are_sound(before) { are_sound(after) }
}

pub spec fn has_none(cast: Cast, character: SpeakerId) -> Bool {
  every _, speaker in cast { speaker.disguise_of != character }
}

// The speaker, once any disguise of `from` has gone to `into`.
pub spec fn handed_over(speaker: Speaker, from: SpeakerId, into: SpeakerId) -> Speaker {
  if speaker.disguise_of == from { Speaker { ..speaker, disguise_of: into } } else { speaker }
}

// Fails if the speaker is a disguise, and has a name or no reveal.
pub fn check_name_and_reveal(id: SpeakerId, speaker: Speaker) {
  if speaker.disguise_of is none { return }
  if speaker.name is not none { fail Flaw.has_name(id, id) }
  if speaker.revealed_at is none { fail Flaw.no_reveal(id) }
}

// Fails if `from` can't become a disguise of `into`.
pub fn check_new(cast: Cast, from: SpeakerId, into: SpeakerId) {
  require cast.has(from), cast.has(into)

  if cast[from].disguise_of is not none { fail Flaw.already_disguise(from) }
  if cast[into].disguise_of is not none { fail Flaw.of_a_disguise(from, into) }
  check_has_none(cast, from)
  check_name_and_reveal(from, Speaker { ..cast[from], disguise_of: into })
}

pub spec fn allow_merge(cast: Cast, from: SpeakerId, into: SpeakerId) -> Bool {
  source = cast.get(from) else return false
  target = cast.get(into) else return false
  source.disguise_of is none
    and if target.disguise_of is not none {
      source.name is none
        and has_none(cast, from)
        and if source.revealed_at is some(mark) {
          target.revealed_at is some(own) and (mark.episode, mark.at_ms) <= (own.episode, own.at_ms)
        }
    }
}

// Fails if the merge would end a disguise, move its reveal or leave it unsound.
pub fn check_merge(cast: Cast, from: SpeakerId, into: SpeakerId) {
  require cast.has(from), cast.has(into)
  claim succeeds == allow_merge(cast, from, into)

  (source, target) = (cast[from], cast[into])
  if source.disguise_of is not none { fail Flaw.already_disguise(from) }
  if target.disguise_of is none { return }
  check_has_none(cast, from)
  if source.name is not none { fail Flaw.has_name(into, from) }
  if source.is_hidden_longer_than(target) { fail Flaw.later_reveal(from, into) }
}

fn check_has_none(cast: Cast, character: SpeakerId) {
  claim succeeds == has_none(cast, character)

  for id, speaker in cast {
    if speaker.disguise_of == character { fail Flaw.has_disguise(character, id) }
  }
}

// Gives all of `from`'s disguises to `into`.
pub fn hand_over(edit cast: Cast, from: SpeakerId, into: SpeakerId) {
  claim every id, _ in cast { (old cast).has(id) }
  claim every id, was in old cast { cast.get(id) == handed_over(was, from, into) }

  for _, edit speaker in cast {
    if speaker.disguise_of == from { speaker.disguise_of = into }
  }
}
