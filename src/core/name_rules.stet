// What the rules say about names, for claims to use. None of this runs, and none of it uses the
// checks in names.stet.
import ./color_rules { only_unpinned_colors_differ }
import ./looks
import ./script { Line, SpeakerId }
import ./speakers { Cast, Speaker, shown_as }
import ./spelling { has_a_word_of, has_whole_name, spellings }

// ## What can be wrong between two speakers

// Viewers could mistake a label of one for a label of the other.
pub spec fn read_alike(one: Speaker, other: Speaker) -> Bool {
  any spelled: Text { is_spelled(one, spelled) and is_spelled(other, spelled) }
}

pub spec fn is_spelled(speaker: Speaker, spelled: Text) -> Bool {
  spellings(speaker.alias).has(spelled)
    or (speaker.name is some(name) and spellings(name).has(spelled))
}

// A label that `speaker` could have before `hidden`'s reveal has the whole of their name in it.
pub spec fn gives_away(speaker: Speaker, hidden: Speaker) -> Bool {
  hidden.name is some(secret)
    and hidden.revealed_at is some(mark)
    and (has_whole_name(speaker.alias, secret)
      or (speaker.name is some(name)
        and has_whole_name(name, secret)
        and if speaker.revealed_at is some(own) {
          (own.episode, own.at_ms) < (mark.episode, mark.at_ms)
        }))
}

// `speaker` is a disguise of the character, whose number is `id`, and has an alias that says so.
pub spec fn unmasks(speaker: Speaker, id: SpeakerId, character: Speaker) -> Bool {
  speaker.disguise_of == id and has_a_word_of(speaker.alias, character.name else character.alias)
}

// ## Names that pass

pub spec fn are_valid(cast: Cast) -> Bool {
  has_distinct_spellings(cast) and has_no_spoilers(cast) and has_no_thin_disguises(cast)
}

pub spec fn has_distinct_spellings(cast: Cast) -> Bool {
  opaque
  every a, one in cast {
    every b, other in cast { a == b or not read_alike(one, other) }
  }
}

pub spec fn has_no_spoilers(cast: Cast) -> Bool {
  opaque
  every _, speaker in cast {
    every _, hidden in cast { not gives_away(speaker, hidden) }
  }
}

pub spec fn has_no_thin_disguises(cast: Cast) -> Bool {
  opaque
  every _, speaker in cast {
    every id, character in cast { not unmasks(speaker, id, character) }
  }
}

// Colors make no difference to names.
pub proof fn names_after_recoloring(before: Cast, after: Cast) {
  require only_unpinned_colors_differ(before, after)

  claim has_distinct_spellings(after) == has_distinct_spellings(before)
  claim has_no_spoilers(after) == has_no_spoilers(before)
  claim has_no_thin_disguises(after) == has_no_thin_disguises(before)
}

// ## What viewers see when names pass

// Until a name's reveal, it isn't in the label of any caption, whoever speaks it.
pub proof fn no_label_has_a_hidden_name(cast: Cast, lines: [Line], hidden: SpeakerId) {
  require has_no_spoilers(cast), cast.has(hidden)
  require every line in lines { cast.has(shown_as(cast, line)) }

  claim if cast[hidden].name is some(secret) and cast[hidden].revealed_at is some(mark) {
    every at, look in looks.of(cast, lines) {
      if (lines[at].episode, lines[at].start_ms) < (mark.episode, mark.at_ms)
          and look.label is some(label) {
        not has_whole_name(label, secret)
      }
    }
  }
}

// Until its reveal, a disguise's captions are shown as the disguise, and their labels have no word
// of the character's name.
pub proof fn no_caption_unmasks(cast: Cast, lines: [Line], id: SpeakerId) {
  require has_no_thin_disguises(cast), cast.has(id)
  require every line in lines { cast.has(shown_as(cast, line)) }

  claim if cast[id].revealed_at is some(mark)
      and cast[id].disguise_of is some(wearer)
      and cast.get(wearer) is some(character) {
    every at, look in looks.of(cast, lines) {
      if lines[at].speaker == id
          and (lines[at].episode, lines[at].start_ms) < (mark.episode, mark.at_ms) {
        look.shown_as == id
          and look.color == cast[id].color
          and if look.label is some(label) {
            not has_a_word_of(label, character.name else character.alias)
          }
      }
    }
  }
}

// ## An edit among names that may not pass

// The speaker has no part in any problem.
pub spec fn fits_in(cast: Cast, id: SpeakerId) -> Bool {
  opaque
  cast.has(id) and every other, _ in cast { go_together(cast, id, other) }
}

pub spec fn go_together(cast: Cast, a: SpeakerId, b: SpeakerId) -> Bool {
  opaque
  cast.get(a) is some(one)
    and cast.get(b) is some(other)
    and (a == b or not read_alike(one, other))
    and not gives_away(one, other)
    and not gives_away(other, one)
    and not unmasks(one, b, other)
    and not unmasks(other, a, one)
}

// Any labels that read alike, or give away a name or a disguise, did so `before`. Those speakers'
// aliases, names, reveals and characters haven't changed.
pub spec fn are_no_worse(before: Cast, after: Cast) -> Bool {
  opaque
  every a, one in after {
    every b, other in after {
      if (a != b and read_alike(one, other)) or gives_away(one, other) or unmasks(one, b, other) {
        is_named_as(one, before.get(a)) and is_named_as(other, before.get(b))
      }
    }
  }
}

pub spec fn is_named_as(speaker: Speaker, other: Speaker?) -> Bool {
  other is some(Speaker { alias, name, revealed_at, disguise_of, .. })
    and (speaker.alias, speaker.name, speaker.revealed_at) == (alias, name, revealed_at)
    and speaker.disguise_of == disguise_of
}

// Everyone but `id` is named as they were.
pub spec fn renames_only(before: Cast, after: Cast, id: SpeakerId) -> Bool {
  opaque
  every other, speaker in after { other == id or is_named_as(speaker, before.get(other)) }
}

// In `id`'s place, the speaker would have no part in any problem, whatever problems others have.
pub spec fn would_fit(edited: Speaker, cast: Cast, id: SpeakerId) -> Bool {
  opaque
  not gives_away(edited, edited)
    and not unmasks(edited, id, edited)
    and every other, speaker in cast {
      other == id
        or not (read_alike(edited, speaker)
          or gives_away(edited, speaker)
          or gives_away(speaker, edited)
          or unmasks(edited, other, speaker)
          or unmasks(speaker, id, edited))
    }
}

// There's no problem among the speakers other than `id`.
pub spec fn others_pass(cast: Cast, id: SpeakerId) -> Bool {
  opaque
  every a, one in cast {
    every b, other in cast {
      a == id
        or b == id
        or not ((a != b and read_alike(one, other))
          or gives_away(one, other)
          or unmasks(one, b, other))
    }
  }
}
