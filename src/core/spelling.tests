import random
import ./names { check_pair, disguise, has_safe_alias, hidden, known, voice }

test "a label is one short line that says something" {
  for text in [
    "",
    " ",
    "???",
    "\u{200b}",
    "\u{3164}",
    "Ann\nBo",
    "Ann\u{202e}",
    "a".repeat(61),
    "㌀".repeat(16),
  ] {
    expect not is_label(text)
  }

  for text in ["Zoë", "007", "田中", "a".repeat(60)] { expect is_label(text) }
}

// ## A name is the same name however it's typed

// Each check has to see `name` in `typed`, and the other way around.
fn expect_one_name(name: Str, typed: Str) {
  for (one, other) in [(name, typed), (typed, name)] {
    expect check_pair(voice(one), voice(other)) fails :same_label(1, 2)
    expect check_pair(hidden("00", one, 5), voice("1 {other} 2")) fails :spoiler(2, 1)
    expect not has_safe_alias(known("1 {other} 2", "3 {one} 4"))
  }
}

// Capitals are as each language writes them.
const in_capitals: List<(Text, Text)> = [
  ("Pat O'Brien", "PAT O'BRIEN"),
  ("T.J.", "T.J."),
  ("Zoë Strauß", "ZOË STRAUSS"),
  ("Ali Işık", "ALİ IŞIK"),
  ("Νίκος Μάιος", "ΝΙΚΟΣ ΜΑΪΟΣ"),
  ("Пётр", "ПЁТР"),
  ("Nguyễn", "NGUYỄN"),
  ("田中 アン", "田中 ｱﾝ"),
]

const gaps: List<Text> = ["", "", "", " ", ".", "-", "’", ". ", "\u{a0}", "\u{200b}"]

test "case, spaces and punctuation make no difference, wherever they are" (seed: Int) {
  var rng = random.new(u64.wrap(seed)), typed = ""
  (name, capitals) = in_capitals[rng.below(in_capitals.size)]
  for c in (if rng.below(2) == 0 { name } else { capitals }).chars {
    if unicode.is_letter(c) { typed.add("{c}{gaps[rng.below(gaps.size)]}") }
  }

  expect_one_name(name, if rng.below(2) == 0 { unicode.nfd(typed) } else { typed })
}

test "every letter is the same as its capital and its small form" {
  set_time_limit(120s)
  for code in 0..0x20000 {
    c = Char.of(u32(code)) else continue
    if not unicode.is_letter(c) { continue }
    letter = "{c}"
    for form in [unicode.upper(letter), unicode.lower(letter)] {
      if form != letter { expect_one_name(letter, form) }
    }
  }
}

test "names that differ by a letter or an accent are different names" {
  (one, other) = each(
    ("Hà", "Hạ"),
    ("カン", "ガン"),
    ("Ann", "Anna"),
    ("Νίκος", "Νίκη"),
    ("Ali", "Alí"),
    ("ｶﾝ", "ｶﾞﾝ"),
    ("ユキ", "ユーキ"),
    ("Иван", "Ива\u{301}н"),
    ("Zoe¨", "Zoë"),
    ("राम", "रम"),
  )
  check_pair(hidden("Voice", one, 5), voice(other))
}

// ## A mark that's typed by itself is punctuation

fn has_property(ranges: [Int], c: Char) -> Bool {
  ranges.chunks(2).any(range => range[0] <= Int(c) <= range[1])
}

// Going by Unicode's tables, these are all the characters that spell nothing: spaces, punctuation,
// symbols, and the diacritics that stand alone and belong to no one alphabet.
fn all_marks() -> List<Char> {
  diacritics = unicode.property_ranges("Diacritic") else panic("it's a property")
  extenders = unicode.property_ranges("Extender") else panic("it's a property")
  var marks = List<Char>()
  for code in 0..0x20000 {
    c = Char.of(u32(code)) else continue
    plain = unicode.nfkd("{c}")
    is_diacritic = unicode.category(c) is :modifier_letter
      and unicode.script(c) is :common
      and has_property(diacritics, c)
      and not has_property(extenders, c)
      and plain == "{c}"
    is_sign = unicode.is_punctuation_or_symbol(c)
      and not plain.chars.any(part => unicode.category(part).label[0] is 'L' | 'N')
    if is_diacritic or is_sign or plain.starts_with(" ") { marks.push(c) }
  }

  marks
}

test "every apostrophe, sign and accent by itself counts as ' does, wherever it is" {
  set_time_limit(120s)
  marks = all_marks()
  expect "\u{2b9}\u{2bc}\u{2bf}´¨‾ˆˇͺ゛".chars.all(c => marks.has(c))
  for mark in marks + "ʹːՙߴⸯﾞﾟ".char_list() {
    for typed in ["O'Brien", "'O''Brien'"] {
      expect_one_name("O'Brien", typed.replace("'", "{mark}"))
    }

    expect check_pair(hidden("Voice", "Νίκος", 5), voice("ο{mark}Νίκος{mark}μου")) fails :spoiler(
      2,
      1,
    )
    expect check_pair(voice("Ann{mark}Lee"), disguise("Dr. Lee")) fails :thin_disguise(2, 1)
  }
}

// ## Nothing that was noticed before is missed

// How labels were split into words before marks by themselves counted as punctuation. Series were
// stored by this, so leave it as it is.
fn former_words(label: Str) -> List<Text> {
  var plain = "", letter: Char = ' '
  for c in unicode.nfkd(unicode.fold_full(unicode.nfkd(label))).chars {
    if unicode.is_default_ignorable(c) { continue }
    if unicode.category(c) is not :nonspacing_mark {
      letter = if c == 'ı' { 'i' } else { c }
      plain.push_char(letter)
    } else if unicode.script(letter) is not :greek and not (letter == 'i' and c == '\u{307}') {
      plain.push_char(c)
    }
  }

  spaced = unicode.nfc(plain).chars.map(c => {
    if unicode.is_punctuation_or_symbol(c) {
      " "
    } else if unicode.char_width(c) == 2 {
      " {c} "
    } else {
      "{c}"
    }
  })

  unicode.words(spaced.join("")).map(word => copy word)
}

fn former_runs(label: Str) -> List<Text> {
  all = former_words(label)
  var runs = List<Text>()
  for start in 0..all.size {
    for last in start..all.size { runs.push(all[start..=last].join("")) }
  }

  runs
}

// Several of these spell the same as a pair of others, as "а´" does "а\u{301}" and "ŉ" does "ʼn".
const pieces: List<Text> = [
  "",
  " ",
  "'",
  "\u{2bc}",
  "ŉ",
  "n",
  "а",
  "´",
  "\u{301}",
  "ͺ",
  "ι",
  "ｶ",
  "ﾞ",
  "゛",
  "ガ",
  "ก",
  "\u{e34}",
]

test "whatever the former comparison noticed still is" {
  set_time_limit(120s)
  pairs = pieces.flat_map(first => pieces.map(second => first + second))
  names = pairs.filter(is_label).map(name => (name, former_words(name).join(""), former_runs(name)))
  for label in Set.of(pairs.flat_map(pair => pieces.map(third => pair + third))) {
    (spelled, runs) = (former_words(label).join(""), former_runs(label))
    for (name, secret, parts) in names {
      if spelled == secret {
        expect check_pair(voice(name), voice(label)) fails :same_label(1, 2)
      }

      if runs.has(secret) {
        expect check_pair(hidden("00", name, 5), voice(label)) fails _
      }

      if parts.any(part => runs.has(part)) { expect has_a_word_of(label, name) }
    }
  }
}
