// A merge, a split or a disguise that someone proposes.
import json { Json }
import ./script { CaptionId, SpeakerId }
import ./series { Identity, Series }

pub type Change = merge(Merge) | split(Split) | disguise(Disguise)

pub Change is Json {
  tag = :member("type")
  is_saved = true
}

pub data Merge { from: SpeakerId, into: SpeakerId }
pub data Split { from: SpeakerId, captions: SomeCaptions, new_speaker: Identity }
pub data Disguise { from: SpeakerId, into: SpeakerId }
pub type SomeCaptions = List<CaptionId> where not it.is_empty(), "can't be empty"

pub fn Change.applied_to(self, take series: Series) -> Series {
  claim if succeeds { result.is_settled() and result.keeps_palette_of(old series) }

  claim if succeeds { result.keeps_marks_of(old series, edited: none) }
  claim if succeeds { result.keeps_disguises_of(old series, edited: none) }
  claim if succeeds { result.keeps_lines_of(old series) }

  claim if self is :merge(merge) and (old series).has_valid_names() {
    succeeds == (old series).may_merge(merge.from, merge.into)
  }

  claim if self is :disguise(disguise) and (old series).has_valid_names() {
    succeeds == (old series).may_disguise(disguise.from, disguise.into)
  }

  match self {
    :merge(merge) => series.merged(merge.from, merge.into)
    :split(split) => series.split(split.from, split.captions, split.new_speaker)
    :disguise(disguise) => series.disguised(disguise.from, disguise.into)
  }
}
