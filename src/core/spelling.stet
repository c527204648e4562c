// How a label's text is read, so that names can be compared whatever their case, spacing and
// punctuation. The rules about names all rely on this, but it's only tested.
import unicode

// A name or an alias, as someone typed it.
pub type Label = Text
  where is_label(it), "must be one line of at most 60 characters, with a letter or a digit"

// One character can stand for many, as ㌀ does, and `phrases` grows with the square of their
// number.
fn is_label(text: Str) -> Bool {
  text.char_count() <= 60
    and unicode.nfkc(text).char_count() <= 60
    and not text.chars.any(c => c.is_unsafe_to_print() or c is '\n' | '\r' | '\t')
    and unicode.fold_full(unicode.nfkc(text)).chars.any(c => {
      (unicode.is_letter(c) or unicode.is_digit(c)) and not unicode.is_default_ignorable(c)
    })
}

pub fn has_whole_name(label: Str, name: Str) -> Bool {
  claim result == any spelled in spellings(name) { phrases(label).has(spelled) }

  shown = phrases(label)
  spellings(name).any(spelled => shown.has(spelled))
}

// A word may be written in parts on either side, as "TJ" is in "T.J.".
pub fn has_a_word_of(label: Str, name: Str) -> Bool {
  shown = Set.of(phrases(label))
  phrases(name).any(phrase => shown.has(phrase))
}

// Returns each reading of a label, without case, spaces or punctuation.
pub fn spellings(label: Str) -> List<Text> { readings(label).map(all => all.join("")) }

// Returns the spelling of each run of one or more of a label's words, in each of its readings.
pub fn phrases(label: Str) -> List<Text> {
  var found = List<Text>()
  for all in readings(label) {
    for start in 0..all.size {
      var run = ""
      for word in all[start..] {
        run.add(word)
        found.push(run)
      }
    }
  }

  found
}

// A mark that's typed by itself is punctuation in "O´Brien", but "Ива´н" is also how someone types
// "Ива́н". So a label that has such marks is read both with and without them. Returns the words of
// each reading.
fn readings(label: Str) -> List<List<Text>> {
  typed = unicode.nfkd(label)
  bare = without_lone_marks(typed)
  if bare == typed { [words(typed)] } else { [words(typed), words(bare)] }
}

// Puts a space for each mark that isn't on a letter or a digit. The text has to be in NFKD, which
// writes most lone accents as a space and a combining mark.
fn without_lone_marks(text: Str) -> Text {
  var bare = "", base: Char = ' '
  for c in text.chars {
    if unicode.category(c) is :nonspacing_mark | :spacing_mark | :enclosing_mark {
      bare.push_char(if can_carry(base, c) { c } else { ' ' })
    } else {
      kept = if is_mark_among_letters(c) { ' ' } else { c }
      if not unicode.is_default_ignorable(c) { base = kept }
      bare.push_char(kept)
    }
  }

  bare
}

// The half-width voicing marks of Japanese stand by themselves unless they follow a kana, though
// NFKD gives them no space.
fn can_carry(base: Char, mark: Char) -> Bool {
  if mark is '\u{3099}' | '\u{309a}' { return unicode.script(base) is :hiragana | :katakana }
  not (base.is_space() or unicode.is_punctuation_or_symbol(base))
}

// Unicode counts these apostrophes, accents and tone marks as letters.
fn is_mark_among_letters(c: Char) -> Bool {
  c is '\u{2b9}'..='\u{2ff}' | '\u{559}' | '\u{7f4}' | '\u{7f5}' | '\u{971}' | '\u{2e2f}'
    | '\u{a67f}' | '\u{a717}'..='\u{a71f}' | '\u{a788}'
}

// Returns a label's words without case or punctuation. Chinese and Japanese have no spaces, so each
// wide character counts as a word.
fn words(label: Str) -> List<Text> {
  var spaced = ""
  for c in without_case(label).chars {
    if c.is_space() or unicode.is_punctuation_or_symbol(c) {
      spaced.push(' ')
    } else if unicode.char_width(c) == 2 {
      spaced.add(" {c} ")
    } else {
      spaced.push_char(c)
    }
  }

  unicode.words(spaced).map(word => copy word)
}

// Folding isn't enough for two languages. Turkish pairs i with İ and ı with I, so all four count as
// one letter. Greek drops its accents in capitals, so those don't count. The label has to be in
// NFKD.
fn without_case(label: Str) -> Text {
  var plain = "", letter: Char = ' '
  for c in unicode.nfkd(unicode.fold_full(label)).chars {
    if unicode.is_default_ignorable(c) { continue }
    if unicode.category(c) is not :nonspacing_mark {
      letter = if c == 'ı' { 'i' } else { c }
      plain.push_char(letter)
    } else if unicode.script(letter) is not :greek and not (letter == 'i' and c == dot_above) {
      plain.push_char(c)
    }
  }

  unicode.nfc(plain)
}

const dot_above: Char = '\u{307}'
