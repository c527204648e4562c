// Checks that a cast's names and aliases can go together, by the rules in name_rules.stet.
import ./name_rules {
  are_no_worse, are_valid, fits_in, gives_away, go_together, has_distinct_spellings,
  has_no_spoilers, has_no_thin_disguises, is_spelled, read_alike, renames_only, unmasks,
}
import ./script { Position, SpeakerId }
import ./speakers { Cast, Speaker, has_distinct_labels }
import ./spelling { has_a_word_of, has_whole_name, phrases, spellings }

pub type Problem =
  | same_label(one: SpeakerId, other: SpeakerId)
  | spoiler(label_of: SpeakerId, name_of: SpeakerId)
  | thin_disguise(disguise: SpeakerId, character: SpeakerId)

// Fails if viewers could mistake one speaker's label for another's, or if a label would give away
// a name that's still hidden, or who is in a disguise.
pub fn check(cast: Cast) {
  claim succeeds == are_valid(cast)
  claim if succeeds { has_distinct_labels(cast) }

  check_distinct(cast)
  check_no_spoilers(cast)
  check_disguises(cast)
}

// Nobody can tell from its letters whether an alias is really a name, so it takes a name to
// compare it with.
pub fn has_safe_alias(speaker: Speaker) -> Bool {
  speaker.name is some(name) and not has_a_word_of(speaker.alias, name)
}

// ## After an edit

// Like `check`, after an edit of one speaker. Names that were saved under a looser comparison may
// have several problems, which an editor can only mend one at a time. So in such a cast, this only
// fails for the edited speaker's. It returns the first problem that's left among the others.
pub fn check_edit(before: Cast, after: Cast, id: SpeakerId) -> Problem? {
  require after.has(id)
  claim if succeeds { fits_in(after, id) and (result is none) == are_valid(after) }
  claim if renames_only(before, after, id) and fits_in(after, id) {
    succeeds and are_no_worse(before, after)
  }

  claim if succeeds and are_valid(before) { result is none }
  claim if succeeds and result is none { has_distinct_labels(after) }

  problem = first_problem(after) else return none
  if first_problem(before) is none { fail problem }
  check_fits_in(after, id)
  problem
}

fn first_problem(cast: Cast) -> Problem? {
  claim (result is none) == are_valid(cast)
  claim if result is none { has_distinct_labels(cast) }

  check(cast) catch problem { return problem }
  none
}

fn check_fits_in(cast: Cast, id: SpeakerId) {
  require cast.has(id)
  claim succeeds == fits_in(cast, id)

  for other, _ in cast {
    invariant every done, _ in cast { _rest.has(done) or go_together(cast, id, done) }

    if other != id and have_one_spelling(cast[id], cast[other]) {
      fail Problem.same_label(other, id)
    }

    if shows_too_soon(cast[other], cast[id]) { fail Problem.spoiler(other, id) }
    if shows_too_soon(cast[id], cast[other]) { fail Problem.spoiler(id, other) }
    check_disguise(cast, other, id)
    check_disguise(cast, id, other)
    prove go_together(cast, id, other)
  }
}

fn have_one_spelling(one: Speaker, other: Speaker) -> Bool {
  claim result == read_alike(one, other)

  theirs = spellings(other.alias) + spellings(other.name else other.alias)
  spellings(one.alias).any(spelled => theirs.has(spelled))
    or spellings(one.name else one.alias).any(spelled => theirs.has(spelled))
}

fn shows_too_soon(speaker: Speaker, hidden: Speaker) -> Bool {
  claim result == gives_away(speaker, hidden)

  secret = hidden.name else return false
  mark = hidden.revealed_at else return false
  has_whole_name(speaker.alias, secret)
    or (speaker.name is some(name)
      and speaker.is_revealed_before(mark)
      and has_whole_name(name, secret))
}

// ## Labels that read alike

fn check_distinct(cast: Cast) {
  claim succeeds == has_distinct_spellings(cast)
  claim if succeeds { has_distinct_labels(cast) }

  proof a_spelling_has_one_owner(cast)
  var owners = Owners {}
  for id, speaker in cast {
    invariant every done, earlier in cast {
      if not _rest.has(done) {
        owners.by_text.get(earlier.alias) == some(done)
          and if earlier.name is some(name) { owners.by_text.get(name) == some(done) }
      }
    }

    invariant every done, earlier in cast {
      if not _rest.has(done) {
        every spelled: Text {
          if is_spelled(earlier, spelled) { owners.by_spelling.get(spelled) == some(done) }
        }
      }
    }

    invariant every spelled, owner in owners.by_spelling {
      cast.get(owner) is some(earlier) and is_spelled(earlier, spelled)
    }

    owners.add_label(speaker.alias, id)
    if speaker.name is some(name) { owners.add_label(name, id) }
  }
}

proof fn a_spelling_has_one_owner(cast: Cast) {
  claim if has_distinct_spellings(cast) {
    every spelled: Text {
      every a, one in cast {
        every b, other in cast {
          if is_spelled(one, spelled) and is_spelled(other, spelled) { a == b }
        }
      }
    }
  }
}

// Labels that are the same have the same spellings too, but the proof can only follow `by_text`.
type Owners { by_text: Map<Text, SpeakerId> = Map(), by_spelling: Map<Text, SpeakerId> = Map() }

fn Owners.add_label(edit self, label: Str, id: SpeakerId) {
  reserve_spellings(edit @by_spelling, spellings(label), id)
  if @by_text.get(label) is some(owner) and owner != id {
    panic("the same label has the same spellings")
  }

  @by_text[label] = id
}

// Fails if another speaker already has one of them.
fn reserve_spellings(edit owners: Map<Text, SpeakerId>, keys: [Text], id: SpeakerId) {
  claim fails == any key in keys { (old owners).get(key) is some(owner) and owner != id }
  claim if succeeds {
    every key: Text {
      owners.get(key) == if keys.has(key) { some(id) } else { (old owners).get(key) }
    }
  }

  for key in keys {
    if owners.get(key) is some(owner) and owner != id { fail Problem.same_label(owner, id) }
    owners[key] = id
  }
}

// ## Spoilers

fn check_no_spoilers(cast: Cast) {
  claim if has_distinct_spellings(cast) { succeeds == has_no_spoilers(cast) }

  hidden_names = hidden_names_in(cast)
  for id, speaker in cast {
    invariant if has_distinct_spellings(cast) {
      every done, earlier in cast {
        _rest.has(done) or every _, hidden in cast { not gives_away(earlier, hidden) }
      }
    }

    for phrase in phrases(speaker.alias) {
      if hidden_names.get(phrase) is some((owner, _)) {
        proof is_a_spoiler(cast, id, owner)
        fail Problem.spoiler(id, owner)
      }
    }

    if speaker.name is some(name) {
      for phrase in phrases(name) {
        if hidden_names.get(phrase) is some((owner, mark)) and speaker.is_revealed_before(mark) {
          proof is_a_spoiler(cast, id, owner)
          fail Problem.spoiler(id, owner)
        }
      }
    }

    prove if speaker.name is some(name) {
      every spelled in phrases(name) {
        if hidden_names.get(spelled) is some(found) { not speaker.is_revealed_before(found.1) }
      }
    }

    prove if has_distinct_spellings(cast) {
      every _, hidden in cast { not gives_away(speaker, hidden) }
    }
  }
}

// Returns the speaker and the reveal for each spelling of a hidden name.
fn hidden_names_in(cast: Cast) -> Map<Text, (SpeakerId, Position)> {
  claim every spelled, found in result {
    cast.get(found.0) is some(hidden)
      and hidden.revealed_at == found.1
      and hidden.name is some(name)
      and spellings(name).has(spelled)
  }

  claim if has_distinct_spellings(cast) {
    every _, hidden in cast {
      if hidden.revealed_at is some(mark) and hidden.name is some(name) {
        every spelled in spellings(name) { result.get(spelled) is some(found) and found.1 == mark }
      }
    }
  }

  var names = Map<Text, (SpeakerId, Position)>()
  for id, speaker in cast {
    if speaker.name is some(name) and speaker.revealed_at is some(mark) {
      put_all(edit names, spellings(name), (id, mark))
    }
  }

  names
}

fn put_all(
  edit names: Map<Text, (SpeakerId, Position)>,
  keys: [Text],
  found: (SpeakerId, Position),
) {
  claim every key: Text {
    names.get(key) == if keys.has(key) { some(found) } else { (old names).get(key) }
  }

  for key in keys { names[key] = found }
}

proof fn is_a_spoiler(cast: Cast, id: SpeakerId, owner: SpeakerId) {
  require cast.has(id), cast.has(owner), gives_away(cast[id], cast[owner])
  claim not has_no_spoilers(cast)
}

// ## Disguises

fn check_disguises(cast: Cast) {
  claim succeeds == has_no_thin_disguises(cast)

  for id, speaker in cast {
    if speaker.disguise_of is some(character) { check_disguise(cast, id, character) }
  }
}

fn check_disguise(cast: Cast, id: SpeakerId, character_id: SpeakerId) {
  claim fails
    == (cast.get(id) is some(speaker)
      and cast.get(character_id) is some(character)
      and unmasks(speaker, character_id, character))

  if cast.get(id) is some(speaker)
      and speaker.disguise_of == character_id
      and cast.get(character_id) is some(character)
      and has_a_word_of(speaker.alias, character.name else character.alias) {
    fail Problem.thin_disguise(id, character_id)
  }
}
