// A whole series. Each way in which it can change has a part in series/, and returns a new series
// whose labels have been checked and whose colors have been repaired.
part series/changing_palette
part series/conditions
part series/disguising
part series/editing
part series/merging
part series/splitting
part series/theorems
part series/uploading

import json { Json }
import ./coloring
import ./color_rules {
  as_shown, is_repaired_in_order, is_worn_near, only_unpinned_colors_differ,
  shares_only_as_last_resort, spares_the_leads, wears_only,
}
import ./disguises { are_sound, handed_over }
import ./looks
import ./name_rules {
  gives_away, has_distinct_spellings, has_no_spoilers, has_no_thin_disguises,
  names_after_recoloring, others_pass, unmasks, would_fit,
}
import ./names
import ./palette { Color, Palette }
import ./script { CaptionId, Dialogue, EpisodeNumber, Line, Position, SpeakerId }
import ./speakers { Cast, Speaker, has_distinct_labels, shown_as }
import ./spelling { Label, has_a_word_of, has_whole_name }

pub const max_speakers = 2_000
pub const max_captions = 200_000
pub const max_speakers_in_scene = 100

pub data Series {
  palette: Palette,
  cast: Cast = Cast(),
  lines: List<Line> = [],  // in no particular order
  next_speaker: SpeakerId = 1,
}

pub type Refusal =
  | no_speaker(SpeakerId)
  | not_their_caption(CaptionId)
  | same_speaker
  | own_disguise
  | pins_differ
  | names_differ(from: SpeakerId, into: SpeakerId)
  | unsafe_alias(SpeakerId)
  | not_in_palette
  | drops_pin(SpeakerId)
  | too_many_speakers
  | too_many_captions
  | crowded_scene

// Who a speaker is.
pub data Identity is Json { alias: Label, name: Label? = none, revealed_at: Position? = none }

// ## Steps that the changes share

// Every change but an edit goes through here.
fn settled(take series: Series) -> Series {
  claim succeeds == name_rules.are_valid((old series).cast)
  claim if succeeds and are_sound((old series).cast) { are_sound(result.cast) }
  claim if succeeds {
    result.is_settled()
      and result.is_repair_of((old series).cast)
      and identical(result, Series { ..old series, cast: result.cast })
  }

  claim if succeeds { result.keeps_palette_of(old series) }
  claim if succeeds and (old series).needs_no_repair() { identical(result.cast, (old series).cast) }

  series.repair_colors()
  proof names_after_recoloring((old series).cast, series.cast)
  names.check(series.cast)
  series
}

fn Series.repair_colors(edit self) {
  claim @is_repair_of(old @cast) and identical(self, Series { ..old self, cast: @cast })
  claim @needs_no_repair()
  claim @keeps_palette_of(old self) and @moved_only_to_free_colors(old @cast)
  claim if (old self).needs_no_repair() { identical(@cast, old @cast) }

  shown = @shown_lines()
  coloring.repair(edit @cast, @palette, shown)
}

// Returns the lines with the speakers that they're shown as, which is what colors are chosen by.
fn Series.shown_lines(self) -> List<Line> {
  claim result == as_shown(@cast, @lines)

  @lines.map(line => Line { ..line, speaker: shown_as(@cast, line) })
}

fn Identity.in_color(self, color: Color) -> Speaker {
  Speaker { alias: @alias, name: @name, revealed_at: @revealed_at, color }
}

fn Series.add(edit self, take speaker: Speaker) {
  if @cast.size >= max_speakers { fail Refusal.too_many_speakers }
  if @cast.has(@next_speaker) { panic("a speaker's number is never used twice") }
  @cast[@next_speaker] = speaker
  @next_speaker += 1
}

// The work of a repair grows with the square of a scene's speakers.
fn has_crowded_scene(lines: [Line]) -> Bool {
  lines.group_by(line => (line.episode, line.scene)).any((_, scene) => {
    Set.of(scene.map(line => line.speaker)).size > max_speakers_in_scene
  })
}

// ## Terms for the changes' claims

// The series has these very speakers, except for the colors that a repair moved, in order of least
// dialogue.
spec fn Series.is_repair_of(self, cast: Cast) -> Bool {
  only_unpinned_colors_differ(cast, @cast)
    and is_repaired_in_order(cast, @cast, @palette, as_shown(@cast, @lines))
    and spares_the_leads(cast, @cast, @palette, as_shown(@cast, @lines))
}

// The same, once `id` has become `speaker`, and `removed` has gone and left them any disguises.
spec fn Series.is_repair_after(
  self,
  was: Cast,
  id: SpeakerId,
  speaker: Speaker,
  removed: SpeakerId?,
) -> Bool {
  any cast: Cast {
    @is_repair_of(cast) and cast.get(id) == speaker and every other: SpeakerId {
      other == id or cast.get(other) == left_of(was, other, removed, id)
    }
  }
}

spec fn left_of(was: Cast, id: SpeakerId, removed: SpeakerId?, heir: SpeakerId) -> Speaker? {
  gone = removed else return was.get(id)
  if id == gone { none } else { handed_over(try was.get(id), gone, heir) }
}

spec fn Identity.as_speaker(
  self,
  color: Color,
  is_pinned: Bool,
  disguise_of: SpeakerId?,
) -> Speaker {
  Speaker { alias: @alias, name: @name, revealed_at: @revealed_at, color, is_pinned, disguise_of }
}
