// The reply that shows an editor what a proposal would do.
import error
import json { Json }
import server/db { Tx }
import server/http
import /src/core/looks { Look }
import /src/core/palette { Color }
import /src/core/preview { Affected }
import /src/core/script { CaptionId, EpisodeNumber, Line, Milliseconds, SceneNumber, SpeakerId }
import /src/core/series { Series }
import /src/core/speakers { Cast }
import /src/store { Caption, Head }
import ./speaker_routes { SpeakerView }

pub data Preview {
  revision: Int,
  speakers: List<SpeakerChange>,
  total_captions: Int,
  captions: List<CaptionChange>,  // one page of them
  next: Text?,
}

pub Preview is Json { writes_null = true }

pub data SpeakerChange { before: SpeakerView?, after: SpeakerView? }
pub SpeakerChange is Json { writes_null = true }

pub data CaptionChange is Json {
  id: CaptionId,
  episode: EpisodeNumber,
  scene: SceneNumber,
  start_ms: Milliseconds,
  end_ms: Milliseconds,
  text: Text,
  before: Appearance,
  after: Appearance,
}

pub data Appearance { speaker: SpeakerId, shown_as: SpeakerId, color: Color, label: Text? }
pub Appearance is Json { writes_null = true }

fn Appearance.of(speaker: SpeakerId, look: Look) -> Appearance {
  Appearance { speaker, shown_as: look.shown_as, color: look.color, label: look.label }
}

pub type PageSize = Int where 1 <= it <= 5_000
pub data Paging is http.Query { after: Text? = none, limit: PageSize = 1_000 }

// Fails if the series isn't at the revision that the editor previewed.
pub fn check_revision(head: Head, seen: Int) {
  if seen != head.revision {
    fail error.conflict("The series has changed since that preview.", code: "stale_preview")
  }
}

// A cursor has the revision in it, so that all the pages of a preview are of the same one.
fn cursor(head: Head, shown: Int) -> Text { "{head.revision}-{shown}" }

fn parse_cursor(text: Str) -> (Int, Size)? {
  (revision, shown) = text.cut('-')
  (try revision.to_int(), try Size.of(try (try shown).to_int()))
}

// Returns how many captions the earlier pages had. Fails if the cursor is bad or stale.
pub fn start_of_page(head: Head, paging: Paging) -> Size {
  claim if succeeds {
    if paging.after is some(text) {
      parse_cursor(text) == (head.revision, result)
    } else {
      result == 0
    }
  }

  (revision, shown) = parse_cursor(paging.after else return 0)
    else fail error.bad_request("`after` has to be the `next` of a page.")
  check_revision(head, revision)
  shown
}

pub fn page(
  edit tx: Tx,
  head: Head,
  before: Series,
  after: Series,
  start: Size,
  limit: PageSize,
) -> Preview {
  // A page is the next part of the list, with nothing skipped, and says where the rest begins.
  claim if succeeds and head.revision >= 0 {
    all = preview.affected(before, after)
    last = min(start + limit, all.size)
    result.revision == head.revision
      and result.total_captions == all.size
      and result.captions.size == last - start
      and (every at, shown in result.captions { describes(shown, all[start + at]) })
      and if result.next is some(next) {
        last < all.size
          and parse_cursor(next) is some(place)
          and place.0 == head.revision
          and place.1 == last
      } else {
        last == all.size
      }
  }

  affected = preview.affected(before, after)
  if start > affected.size { fail error.bad_request("`after` is past the last page.") }

  wanted = affected[start..].first_items(limit)
  captions = store.load_captions(edit tx, head, wanted.map(item => item.line.id))
  end = start + wanted.size
  Preview {
    revision: head.revision,
    speakers: speaker_changes(before.cast, after.cast),
    total_captions: affected.size,
    captions: wanted.map(item => caption_change(item, captions[item.line.id])),
    next: if end < affected.size { cursor(head, end) } else { none },
  }
}

spec fn describes(shown: CaptionChange, affected: Affected) -> Bool {
  (line, was, now) = (affected.line, affected.look, affected.new_look)
  (shown.id, shown.episode, shown.scene, shown.start_ms)
      == (line.id, line.episode, line.scene, line.start_ms)
    and shown.before == Appearance {
      speaker: line.speaker,
      shown_as: was.shown_as,
      color: was.color,
      label: was.label,
    }
    and shown.after == Appearance {
      speaker: affected.new_speaker,
      shown_as: now.shown_as,
      color: now.color,
      label: now.label,
    }
}

fn speaker_changes(before: Cast, after: Cast) -> List<SpeakerChange> {
  ids = before.keys() + after.keys().filter(id => not before.has(id))
  ids.filter(id => before.get(id) != after.get(id)).map(id => SpeakerChange {
    before: before.get(id).map(speaker => SpeakerView.of(id, speaker)),
    after: after.get(id).map(speaker => SpeakerView.of(id, speaker)),
  })
}

fn caption_change(affected: Affected, caption: Caption) -> CaptionChange {
  Affected { line, look, new_speaker, new_look } = affected
  Line { id, episode, scene, start_ms, speaker } = line
  CaptionChange {
    id,
    episode,
    scene,
    start_ms,
    end_ms: caption.end_ms,
    text: caption.text,
    before: Appearance.of(speaker, look),
    after: Appearance.of(new_speaker, new_look),
  }
}
