// A whole series, and each way in which it can change. A change returns a new series whose labels
// have been checked and whose colors have been repaired.
part series/conditions, series/editing, series/merging, series/theorems, series/uploading

import json { Json }
import ./coloring
import ./color_rules {
  as_shown, is_repaired_in_order, is_worn_near, only_unpinned_colors_differ,
  shares_only_as_last_resort, spares_the_leads, wears_only,
}
import ./disguises { are_sound, handed_over }
import ./looks
import ./name_rules {
  gives_away, has_distinct_spellings, has_no_spoilers, has_no_thin_disguises,
  names_after_recoloring, others_pass, unmasks, would_fit,
}
import ./names
import ./palette { Color, Palette }
import ./script { CaptionId, Dialogue, EpisodeNumber, Line, Position, SpeakerId }
import ./speakers { Cast, Speaker, has_distinct_labels, shown_as }
import ./spelling { Label, has_a_word_of, has_whole_name }

pub const max_speakers = 2_000
pub const max_captions = 200_000
pub const max_speakers_in_scene = 100

pub data Series {
  palette: Palette,
  cast: Cast = Cast(),
  lines: List<Line> = [],  // in no particular order
  next_speaker: SpeakerId = 1,
}

pub type Refusal =
  | no_speaker(SpeakerId)
  | not_their_caption(CaptionId)
  | same_speaker
  | own_disguise
  | pins_differ
  | names_differ(from: SpeakerId, into: SpeakerId)
  | unsafe_alias(SpeakerId)
  | not_in_palette
  | drops_pin(SpeakerId)
  | too_many_speakers
  | too_many_captions
  | crowded_scene

// Who a speaker is.
pub data Identity is Json { alias: Label, name: Label? = none, revealed_at: Position? = none }

fn Identity.in_color(self, color: Color) -> Speaker {
  Speaker { alias: @alias, name: @name, revealed_at: @revealed_at, color }
}

// Returns the lines with the speakers that they're shown as, which is what colors are chosen by.
fn Series.shown_lines(self) -> List<Line> {
  claim result == as_shown(@cast, @lines)

  @lines.map(line => Line { ..line, speaker: shown_as(@cast, line) })
}

// The series has these very speakers, except for the colors that a repair moved, in order of least
// dialogue.
spec fn Series.is_repair_of(self, cast: Cast) -> Bool {
  only_unpinned_colors_differ(cast, @cast)
    and is_repaired_in_order(cast, @cast, @palette, as_shown(@cast, @lines))
    and spares_the_leads(cast, @cast, @palette, as_shown(@cast, @lines))
}

// The same, once `id` has become `speaker`, and `removed` has gone and left them any disguises.
spec fn Series.is_repair_after(
  self,
  was: Cast,
  id: SpeakerId,
  speaker: Speaker,
  removed: SpeakerId?,
) -> Bool {
  any cast: Cast {
    @is_repair_of(cast) and cast.get(id) == speaker and every other: SpeakerId {
      other == id or cast.get(other) == left_of(was, other, removed, id)
    }
  }
}

spec fn left_of(was: Cast, id: SpeakerId, removed: SpeakerId?, heir: SpeakerId) -> Speaker? {
  gone = removed else return was.get(id)
  if id == gone { none } else { handed_over(try was.get(id), gone, heir) }
}

spec fn Identity.as_speaker(
  self,
  color: Color,
  is_pinned: Bool,
  disguise_of: SpeakerId?,
) -> Speaker {
  Speaker { alias: @alias, name: @name, revealed_at: @revealed_at, color, is_pinned, disguise_of }
}

fn Series.repair_colors(edit self) {
  claim @is_repair_of(old @cast) and identical(self, Series { ..old self, cast: @cast })
  claim @needs_no_repair()
  claim @keeps_palette_of(old self) and @moved_only_to_free_colors(old @cast)
  claim if (old self).needs_no_repair() { identical(@cast, old @cast) }

  shown = @shown_lines()
  coloring.repair(edit @cast, @palette, shown)
}

// Every change but an edit goes through here.
fn settled(take series: Series) -> Series {
  claim succeeds == name_rules.are_valid((old series).cast)
  claim if succeeds and are_sound((old series).cast) { are_sound(result.cast) }
  claim if succeeds {
    result.is_settled()
      and result.is_repair_of((old series).cast)
      and identical(result, Series { ..old series, cast: result.cast })
  }

  claim if succeeds { result.keeps_palette_of(old series) }
  claim if succeeds and (old series).needs_no_repair() { identical(result.cast, (old series).cast) }

  series.repair_colors()
  proof names_after_recoloring((old series).cast, series.cast)
  names.check(series.cast)
  series
}

fn Series.add(edit self, take speaker: Speaker) {
  if @cast.size >= max_speakers { fail Refusal.too_many_speakers }
  if @cast.has(@next_speaker) { panic("a speaker's number is never used twice") }
  @cast[@next_speaker] = speaker
  @next_speaker += 1
}

// The work of a repair grows with the square of a scene's speakers.
fn has_crowded_scene(lines: [Line]) -> Bool {
  lines.group_by(line => (line.episode, line.scene)).any((_, scene) => {
    Set.of(scene.map(line => line.speaker)).size > max_speakers_in_scene
  })
}

// The series is as a change leaves it, and `palette` has the very colors that its own has.
spec fn Series.is_only_reordered_by(self, palette: [Color]) -> Bool {
  @needs_no_repair()
    and wears_only(@cast, @palette)
    and every color: Color { palette.has(color) == @palette.has(color) }
}

// Those whose color is dropped choose a new one, as newcomers do. A pin can neither move nor stay
// outside the palette, so its color can't be dropped.
pub fn Series.with_palette(take self, take palette: Palette) -> Series {
  // It goes through exactly when the series' names pass, and no pinned color is dropped.
  claim succeeds
    == (name_rules.are_valid((old self).cast) and every _, was in (old self).cast {
      if was.is_pinned { (old palette).has(was.color) }
    })

  claim if succeeds {
    result.palette == old palette and wears_only(result.cast, old palette)
  }

  claim if succeeds { result.is_settled() and result.lines == (old self).lines }
  claim if succeeds { result.keeps_disguises_of(old self, edited: none) }
  claim if succeeds { only_unpinned_colors_differ((old self).cast, result.cast) }

  // Apart from the repair, only those whose color is dropped get another.
  claim if succeeds {
    any colored: Cast {
      result.is_repair_of(colored) and every id, was in (old self).cast {
        if (old palette).has(was.color) { colored.get(id) == was }
      }
    }
  }

  // A new order alone recolors nobody.
  claim if succeeds and (old self).is_only_reordered_by(old palette) {
    result.cast == (old self).cast
  }

  dropped = @cast.keys().filter(id => not palette.has(@cast[id].color))
  if dropped.first_where(id => @cast[id].is_pinned) is some(id) { fail Refusal.drops_pin(id) }

  prove every id, was in @cast { dropped.has(id) == not palette.has(was.color) }
  @palette = palette
  shown = @shown_lines()
  coloring.choose_colors(edit @cast, @palette, shown, dropped)
  proof names_after_recoloring((old self).cast, @cast)
  prove wears_only(@cast, @palette)
  prove if (old self).is_only_reordered_by(@palette) { dropped.is_empty() }
  prove if (old self).is_only_reordered_by(@palette) { @needs_no_repair() }
  proof disguises.stay_sound((old self).cast, @cast)
  settled(self)
}

// No rule refuses the disguise.
pub spec fn Series.may_disguise(self, from: SpeakerId, into: SpeakerId) -> Bool {
  voice = @cast.get(from) else return false
  character = @cast.get(into) else return false
  from != into
    and voice.name is none
    and voice.revealed_at is not none
    and voice.disguise_of is none
    and character.disguise_of is none
    and disguises.has_none(@cast, from)
    and not has_a_word_of(voice.alias, character.name else character.alias)
}

// The only problem that a disguise can bring to names is that its own alias gives it away.
proof fn names_after_disguise(before: Cast, after: Cast, from: SpeakerId, into: SpeakerId) {
  require from != into, before.has(from), before.has(into)
  require after.get(from) == Speaker { ..before[from], disguise_of: into }
  require every id: SpeakerId { id == from or after.get(id) == before.get(id) }

  claim if has_distinct_spellings(before) { has_distinct_spellings(after) }
  claim if has_no_spoilers(before) { has_no_spoilers(after) }
  claim if has_no_thin_disguises(before) {
    has_no_thin_disguises(after) == not unmasks(after[from], into, before[into])
  }
}

// Makes `from` a disguise of `into`. Every line keeps its speaker.
pub fn Series.disguised(take self, from: SpeakerId, into: SpeakerId) -> Series {
  // A disguise that no rule refuses goes through, and no other does.
  claim if (old self).has_valid_names() { succeeds == (old self).may_disguise(from, into) }

  claim if succeeds { result.is_settled() and result.keeps_palette_of(old self) }

  claim if succeeds { result.keeps_disguises_of(old self, edited: none) }

  // Nothing else changes, except by the repair.
  claim if succeeds {
    was = old self
    speaker = Speaker { ..was.cast[from], disguise_of: into }
    result.lines == was.lines and result.is_repair_after(was.cast, from, speaker, removed: none)
  }

  if from == into { fail Refusal.own_disguise }
  if not @cast.has(from) { fail Refusal.no_speaker(from) }
  if not @cast.has(into) { fail Refusal.no_speaker(into) }
  disguises.check_new(@cast, from, into)
  @cast[from].disguise_of = into
  prove if are_sound((old self).cast) { are_sound(@cast) }
  proof names_after_disguise((old self).cast, @cast, from, into)
  settled(self)
}

// Gives some of `from`'s lines to a new speaker, whose number is `next_speaker`. They start in
// `from`'s color, so captions only look different where the two have to be told apart.
pub fn Series.split(
  take self,
  from: SpeakerId,
  captions: [CaptionId],
  identity: Identity,
) -> Series {
  // Lines only change speaker, and only those that were listed do.
  claim if succeeds {
    result.lines == (old self).lines.map(line => {
      if captions.has(line.id) { Line { ..line, speaker: (old self).next_speaker } } else { line }
    })
  }

  claim if succeeds { result.is_settled() and result.keeps_palette_of(old self) }

  claim if succeeds { result.keeps_disguises_of(old self, edited: none) }
  claim if succeeds {
    every id, was in (old self).cast {
      keeps_pin(was, result.cast.get(id)) and keeps_secret(was, result.cast.get(id))
    }
  }

  claim if succeeds {
    was = old self
    speaker = identity.as_speaker(was.cast[from].color, is_pinned: false, disguise_of: none)
    result.is_repair_after(was.cast, was.next_speaker, speaker, removed: none)
  }

  color = (@cast.get(from) else fail Refusal.no_speaker(from)).color
  theirs = Set.of(@lines.filter(line => line.speaker == from).map(line => line.id))
  if captions.first_where(id => not theirs.has(id)) is some(id) {
    fail Refusal.not_their_caption(id)
  }

  (moving, newcomer) = (Set.of(captions), @next_speaker)
  @add(identity.in_color(color))
  proof disguises.stay_sound((old self).cast, @cast)
  for edit line in @lines {
    if moving.has(line.id) { line.speaker = newcomer }
  }

  if has_crowded_scene(@lines) { fail Refusal.crowded_scene }
  settled(self)
}
