import random
import ./script { EpisodeNumber }

fn voice(alias: Str) -> Speaker { Speaker { alias, color: :white } }
fn known(alias: Str, name: Str) -> Speaker { Speaker { alias, name, color: :white } }

fn hidden(alias: Str, name: Str, episode: EpisodeNumber) -> Speaker {
  Speaker { alias, name, revealed_at: Position { episode, at_ms: 0 }, color: :white }
}

fn check_pair(one: Speaker, other: Speaker) { check(Map.of_pairs([(1, one), (2, other)])) }

test "two speakers can't have labels that read the same" {
  label = each("Man 1", "MAN 1", " man  #1 ", "Ｍan 1", "Ma\u{200d}n 1")
  expect check_pair(voice("Man 1"), voice(label)) fails :same_label(1, 2)
  expect check_pair(voice("Man 1"), known("Waiter", label)) fails :same_label(1, 2)
  expect check_pair(known("Cook", "Man 1"), known("Waiter", label)) fails :same_label(1, 2)
  check_pair(voice("Man 11"), voice(label))
}

test "no alias has a hidden name in it" {
  ann = hidden("Masked voice", "Ann", 5)
  expect check_pair(ann, voice("ANN's mother")) fails :spoiler(2, 1)
  expect check_pair(hidden("Ann?", "Ann", 5), voice("Waiter")) fails :spoiler(1, 1)
  expect check_pair(hidden("声", "田中", 5), voice("田中の母")) fails :spoiler(2, 1)
  check_pair(ann, voice("Announcer"))
  check_pair(known("Woman", "Ann"), voice("Ann's mother"))
}

test "a name may have a hidden name in it only if it's revealed no sooner" {
  ann = hidden("Masked voice", "Ann", 5)
  expect check_pair(ann, known("Child", "Ann Junior")) fails :spoiler(2, 1)
  expect check_pair(ann, hidden("Child", "Ann Junior", 4)) fails :spoiler(2, 1)
  check_pair(ann, hidden("Child", "Ann Junior", 5))
}

test "an alias is safe if there's a name, and it has none of its words however they're written" {
  expect not has_safe_alias(voice("Woman"))
  for alias in ["Ann", "Dr. LEE", "lee's double", "Mary-Ann", "Ａnn", "A\u{200d}nn"] {
    expect not has_safe_alias(known(alias, "Ann Lee"))
  }

  for alias in ["Woman in the annex", "Annie", "Leek seller"] {
    expect has_safe_alias(known(alias, "Ann Lee"))
  }

  expect not has_safe_alias(known("田さん", "田中")) and has_safe_alias(known("声", "田中"))
}

fn disguise(alias: Str) -> Speaker {
  Speaker { ..voice(alias), revealed_at: Position { episode: 5, at_ms: 0 }, disguise_of: 1 }
}

test "a disguise's alias has no word of its character's name, or else of their alias" {
  character = each(voice("Ann Lee"), known("Woman", "Ann Lee"), hidden("Woman", "Ann Lee", 2))
  for alias in ["Masked Ann", "LEE's shadow", "Dr. L.E.E."] {
    expect check_pair(character, disguise(alias)) fails :thin_disguise(2, 1)
    check_pair(character, voice(alias))
  }

  for alias in ["Masked woman", "Voice in the annex"] { check_pair(character, disguise(alias)) }
}

test "of two stored disguises that give their character away, either can be mended first" {
  before = Map.of_pairs([(1, voice("Ann")), (2, disguise("Masked Ann")), (3, disguise("Ann 2"))])
  id = each(2, 3)
  var after = copy before
  expect check_edit(before, after, id) fails :thin_disguise(_, 1)
  after[id].alias = "Shadow"
  check_edit(before, after, id)

  // The character has a part in the problem that's left.
  expect check_edit(after, after, 1) fails :thin_disguise(_, 1)
}

test "a label is one short line that says something" {
  for text in [
    "",
    " ",
    "???",
    "\u{200b}",
    "\u{3164}",
    "Ann\nBo",
    "Ann\u{202e}",
    "a".repeat(61),
    "㌀".repeat(16),
  ] {
    expect not is_label(text)
  }

  for text in ["Zoë", "007", "田中", "a".repeat(60)] { expect is_label(text) }
}

// ## A name is the same name however it's typed

// Each check has to see `name` in `typed`, and the other way around.
fn expect_one_name(name: Str, typed: Str) {
  for (one, other) in [(name, typed), (typed, name)] {
    expect check_pair(voice(one), voice(other)) fails :same_label(1, 2)
    expect check_pair(hidden("00", one, 5), voice("1 {other} 2")) fails :spoiler(2, 1)
    expect not has_safe_alias(known("1 {other} 2", "3 {one} 4"))
  }
}

// Capitals are as each language writes them.
const in_capitals: List<(Text, Text)> = [
  ("Pat O'Brien", "PAT O'BRIEN"),
  ("T.J.", "T.J."),
  ("Zoë Strauß", "ZOË STRAUSS"),
  ("Ali Işık", "ALİ IŞIK"),
  ("Νίκος Μάιος", "ΝΙΚΟΣ ΜΑΪΟΣ"),
  ("Пётр", "ПЁТР"),
  ("Nguyễn", "NGUYỄN"),
  ("田中 アン", "田中 ｱﾝ"),
]

const gaps: List<Text> = ["", "", "", " ", ".", "-", "’", ". ", "\u{a0}", "\u{200b}"]

test "case, spaces and punctuation make no difference, wherever they are" (seed: Int) {
  var rng = random.new(u64.wrap(seed)), typed = ""
  (name, capitals) = in_capitals[rng.below(in_capitals.size)]
  for c in (if rng.below(2) == 0 { name } else { capitals }).chars {
    if unicode.is_letter(c) { typed.add("{c}{gaps[rng.below(gaps.size)]}") }
  }

  expect_one_name(name, if rng.below(2) == 0 { unicode.nfd(typed) } else { typed })
}

test "every letter is the same as its capital and its small form" {
  set_time_limit(120s)
  for code in 0..0x20000 {
    c = Char.of(u32(code)) else continue
    if not unicode.is_letter(c) { continue }
    letter = "{c}"
    for form in [unicode.upper(letter), unicode.lower(letter)] {
      if form != letter { expect_one_name(letter, form) }
    }
  }
}

test "names that differ by a letter or an accent are different names" {
  (one, other) =
    each(("Hà", "Hạ"), ("カン", "ガン"), ("Ann", "Anna"), ("Νίκος", "Νίκη"), ("Ali", "Alí"))
  check_pair(hidden("Voice", one, 5), voice(other))
}
