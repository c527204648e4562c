import ./script { EpisodeNumber }

pub fn voice(alias: Str) -> Speaker { Speaker { alias, color: :white } }
pub fn known(alias: Str, name: Str) -> Speaker { Speaker { alias, name, color: :white } }

pub fn hidden(alias: Str, name: Str, episode: EpisodeNumber) -> Speaker {
  Speaker { alias, name, revealed_at: Position { episode, at_ms: 0 }, color: :white }
}

pub fn disguise(alias: Str) -> Speaker {
  Speaker { ..voice(alias), revealed_at: Position { episode: 5, at_ms: 0 }, disguise_of: 1 }
}

pub fn check_pair(one: Speaker, other: Speaker) { check(Map.of_pairs([(1, one), (2, other)])) }

test "two speakers can't have labels that read the same" {
  label = each("Man 1", "MAN 1", " man  #1 ", "Ｍan 1", "Ma\u{200d}n 1")
  expect check_pair(voice("Man 1"), voice(label)) fails :same_label(1, 2)
  expect check_pair(voice("Man 1"), known("Waiter", label)) fails :same_label(1, 2)
  expect check_pair(known("Cook", "Man 1"), known("Waiter", label)) fails :same_label(1, 2)
  check_pair(voice("Man 11"), voice(label))
}

test "no alias has a hidden name in it" {
  ann = hidden("Masked voice", "Ann", 5)
  expect check_pair(ann, voice("ANN's mother")) fails :spoiler(2, 1)
  expect check_pair(hidden("Ann?", "Ann", 5), voice("Waiter")) fails :spoiler(1, 1)
  expect check_pair(hidden("声", "田中", 5), voice("田中の母")) fails :spoiler(2, 1)
  check_pair(ann, voice("Announcer"))
  check_pair(known("Woman", "Ann"), voice("Ann's mother"))
}

test "a name may have a hidden name in it only if it's revealed no sooner" {
  ann = hidden("Masked voice", "Ann", 5)
  expect check_pair(ann, known("Child", "Ann Junior")) fails :spoiler(2, 1)
  expect check_pair(ann, hidden("Child", "Ann Junior", 4)) fails :spoiler(2, 1)
  check_pair(ann, hidden("Child", "Ann Junior", 5))
}

test "an alias is safe if there's a name, and it has none of its words however they're written" {
  expect not has_safe_alias(voice("Woman"))
  for alias in ["Ann", "Dr. LEE", "lee's double", "Mary-Ann", "Ａnn", "A\u{200d}nn"] {
    expect not has_safe_alias(known(alias, "Ann Lee"))
  }

  for alias in ["Woman in the annex", "Annie", "Leek seller"] {
    expect has_safe_alias(known(alias, "Ann Lee"))
  }

  expect not has_safe_alias(known("田さん", "田中")) and has_safe_alias(known("声", "田中"))
}

test "a disguise's alias has no word of its character's name, or else of their alias" {
  character = each(voice("Ann Lee"), known("Woman", "Ann Lee"), hidden("Woman", "Ann Lee", 2))
  for alias in ["Masked Ann", "LEE's shadow", "Dr. L.E.E."] {
    expect check_pair(character, disguise(alias)) fails :thin_disguise(2, 1)
    check_pair(character, voice(alias))
  }

  for alias in ["Masked woman", "Voice in the annex"] { check_pair(character, disguise(alias)) }
}

test "of two stored disguises that give their character away, either can be mended first" {
  before = Map.of_pairs([(1, voice("Ann")), (2, disguise("Masked Ann")), (3, disguise("Ann 2"))])
  (id, other) = each((2, 3), (3, 2))
  var after = copy before
  expect check_edit(before, after, id) fails :thin_disguise(_, 1)
  after[id].alias = "Shadow"
  expect check_edit(before, after, id) == :thin_disguise(other, 1)

  // The character has a part in the problem that's left.
  expect check_edit(after, after, 1) fails :thin_disguise(_, 1)
}
