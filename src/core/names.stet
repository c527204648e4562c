// Which names and aliases a series may have together.
import unicode
import ./script { SpeakerId }
import ./speakers { Cast, Speaker, has_distinct_labels }

// A name or an alias, as someone typed it.
pub type Label = Text
  where is_label(it), "must be one line of at most 60 characters, with a letter or a digit"

fn is_label(text: Str) -> Bool {
  text.char_count() <= 60
    and not text.chars.any(c => c.is_unsafe_to_print() or c is '\n' | '\r' | '\t')
    and spelling(text).chars.any(c => unicode.is_letter(c) or unicode.is_digit(c))
}

pub type Problem =
  | same_label(one: SpeakerId, other: SpeakerId)
  | spoiler(label_of: SpeakerId, name_of: SpeakerId)

// Fails if viewers could mistake one speaker's label for another's, or if a label would give away
// a name that's still hidden.
pub fn check(cast: Cast) {
  claim if succeeds { has_distinct_labels(cast) }

  check_distinct(cast)
  check_no_spoilers(cast)
}

fn check_distinct(cast: Cast) {
  claim if succeeds { has_distinct_labels(cast) }

  var owners = Owners {}
  for id, speaker in cast {
    invariant every done, earlier in cast {
      if not _rest.has(done) {
        owners.by_text.get(earlier.alias) == some(done)
          and if earlier.name is some(name) { owners.by_text.get(name) == some(done) }
      }
    }

    owners.assign(speaker.alias, id)
    if speaker.name is some(name) { owners.assign(name, id) }
  }
}

// Labels that are the same have the same spelling too, but the proof can only follow `by_text`.
type Owners { by_text: Map<Text, SpeakerId> = Map(), by_spelling: Map<Text, SpeakerId> = Map() }

fn Owners.assign(edit self, label: Str, id: SpeakerId) {
  assign(edit @by_text, label, id)
  assign(edit @by_spelling, spelling(label), id)
}

fn assign(edit owners: Map<Text, SpeakerId>, key: Str, id: SpeakerId) {
  if owners.get(key) is some(owner) and owner != id { fail Problem.same_label(owner, id) }
  owners[key] = id
}

fn check_no_spoilers(cast: Cast) {
  aliases = cast.map((id, speaker) => (id, spelling(speaker.alias)))
  known_names = cast.filter_map((id, speaker) => (id, spelling(try speaker.name)))
  for (hidden_id, name) in known_names {
    mark = cast[hidden_id].revealed_at else continue
    for (id, alias) in aliases {
      if alias.contains(name) { fail Problem.spoiler(id, hidden_id) }
    }

    for (id, other_name) in known_names {
      if other_name.contains(name) and cast[id].is_revealed_before(mark) {
        fail Problem.spoiler(id, hidden_id)
      }
    }
  }
}

// Returns a label's words without case or punctuation, with a space on both sides of each, so that
// `contains` only finds whole words. Chinese and Japanese have no spaces, so each wide character
// counts as a word.
fn spelling(label: Str) -> Text {
  var spaced = ""
  for c in unicode.fold_full(unicode.nfkc(label)).chars {
    if unicode.is_default_ignorable(c) { continue }
    if c.is_space() or unicode.is_punctuation_or_symbol(c) {
      spaced.push(' ')
    } else if unicode.char_width(c) == 2 {
      spaced.add(" {c} ")
    } else {
      spaced.push_char(c)
    }
  }

  " {unicode.words(spaced).join(" ")} "
}
