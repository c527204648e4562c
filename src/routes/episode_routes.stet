// The routes that list a series' episodes, and upload, show and delete their captions.
import error
import json { Json }
import server/db { Tx }
import server/http { SignedIn }
import server/verbs { Verbs }
import /src/core/looks { Look }
import /src/core/palette { Color }
import /src/core/script { CaptionId, EpisodeNumber, Line, Milliseconds, SceneNumber, SpeakerId }
import /src/core/speakers { Cast }
import /src/core/webvtt { Cue }
import /src/store { Caption, EpisodeSize, Saved }
import ./refusals

pub fn add_routes(edit router: http.Router<Text>) {
  router.query("GET /series/:series_id/episodes", list_episodes)

  router.with(http.Options { cpu: store.series_cpu, max_body: 16 << 20 }, group => {
    group.change("PUT /series/:series_id/episodes/:episode", put_episode)
  })

  router.with(http.Options { cpu: store.series_cpu }, group => {
    group.query("GET /series/:series_id/episodes/:episode", show_episode)
    group.query("GET /series/:series_id/episodes/:episode/captions.vtt", export_episode)
    group.change("DELETE /series/:series_id/episodes/:episode", delete_episode)
  })
}

// Subtitle formats end a caption at a blank line, so it can't have one.
type Words = Text
  where it.char_count() <= 500 and it.split('\n').all(row => is_row_of_words(row)),
    "must have at most 500 characters, with no blank line or control character"

fn is_row_of_words(row: Str) -> Bool {
  not row.is_blank() and row.bytes.all(byte => byte >= ' ' and byte != 0x7f)
}

data NewCaption {
  scene: SceneNumber,
  start_ms: Milliseconds,
  end_ms: Milliseconds,
  speaker: SpeakerId,
  text: Words,
} where start_ms < end_ms, "must end after it starts"

NewCaption is Json

type NewCaptions = List<NewCaption> where 1 <= it.size <= 5_000
type Revision = Int where it >= 0

// `revision` is the one that came with the copy that the captions were made from.
data NewEpisode is Json { captions: NewCaptions, revision: Revision? = none }

// This is only read so that a `revision` in the wrong place isn't ignored.
data UploadQuery is http.Query { revision: List<Text> = [] }

// Replaces all of an episode's captions. They get new ids, so a split that was proposed for the
// old ones can't move the wrong lines.
fn put_episode(
  caller: SignedIn<Text>,
  edit tx: Tx,
  series_id: Int,
  episode: EpisodeNumber,
  new: NewEpisode,
  query: UploadQuery,
) -> Saved {
  claim before replace_episode(_, _, _, _, _, copied_at) { copied_at == new.revision }

  if not query.revision.is_empty() {
    fail error.bad_request("An upload's `revision` goes in its body, and not in the query.")
  }

  locked = store.lock(edit tx, caller, series_id)
  var captions = List<Caption>()
  for NewCaption { scene, start_ms, end_ms, speaker, text } in new.captions.sorted_by(
    caption => caption.start_ms
  ) {
    id = locked.head.next_caption + captions.size
    captions.push(Caption { line: Line { id, episode, scene, start_ms, speaker }, end_ms, text })
  }

  replace_episode(edit tx, caller, locked, episode, captions, copied_at: new.revision)
}

// An empty `revision` gets 400, since taking it for none would delete whatever is there.
data DeletionQuery { revision: Revision? = none }
DeletionQuery is http.Query { null_is_none = false }

fn delete_episode(
  caller: SignedIn<Text>,
  edit tx: Tx,
  series_id: Int,
  episode: EpisodeNumber,
  query: DeletionQuery,
  body: http.Body,
) -> Saved {
  claim before replace_episode(_, _, _, _, _, copied_at) { copied_at == query.revision }

  if has_revision(body.bytes) {
    fail error.bad_request("A deletion's `revision` goes in the query, as in `?revision=4`.")
  }

  locked = store.lock(edit tx, caller, series_id)
  if not locked.series.lines.any(line => line.episode == episode) { fail error.not_found() }
  replace_episode(edit tx, caller, locked, episode, [], copied_at: query.revision)
}

// A body that isn't JSON may be a form, or JSON with a typo, so there the word alone counts.
fn has_revision(body: [u8]) -> Bool {
  parsed = json.parse(body) catch _ { return body.contains("revision") }
  parsed.root().get("revision") is not none
}

// `copied_at` is the revision of the client's copy, if they gave one.
fn replace_episode(
  edit tx: Tx,
  caller: SignedIn<Text>,
  locked: store.Locked,
  episode: EpisodeNumber,
  captions: [Caption],
  copied_at: Revision?,
) -> Saved {
  proved require every caption in captions { caption.line.episode == episode }

  // Under the lock that it saves with, it saw no change to the episode since the client's copy.
  claim before store.save_episode(_, _, current, _, replaced, _) {
    if copied_at is some(revision) {
      last store.last_change(_, current, replaced) returned changed_at
        and changed_at <= revision <= current.head.revision
    }
  }

  if copied_at is some(revision) { check_copy(edit tx, locked, episode, revision) }
  after = refusals.explained(
    () => locked.series.with_episode(episode, captions.map(caption => caption.line))
  )
  store.save_episode(edit tx, caller, locked, after, episode, captions)
}

fn check_copy(edit tx: Tx, locked: store.Locked, episode: EpisodeNumber, copied_at: Revision) {
  if copied_at > locked.head.revision {
    fail error.conflict("The series hasn't reached that revision.", code: "stale_episode")
  }

  if store.last_change(edit tx, locked, episode) > copied_at {
    fail error.conflict("The episode has changed since that revision.", code: "stale_episode")
  }
}

data EpisodeList is Json { items: List<EpisodeSize> }

fn list_episodes(caller: SignedIn<Text>, edit tx: Tx, series_id: Int) -> EpisodeList {
  head = store.find(edit tx, caller, series_id)
  EpisodeList { items: store.episode_sizes(edit tx, head) }
}

data CaptionView {
  id: CaptionId,
  scene: SceneNumber,
  start_ms: Milliseconds,
  end_ms: Milliseconds,
  speaker: SpeakerId,
  shown_as: SpeakerId,
  text: Text,
  color: Color,
  label: Text?,
}

CaptionView is Json { writes_null = true }

data EpisodeView is Json { revision: Int, captions: List<CaptionView> }

fn show_episode(
  caller: SignedIn<Text>,
  edit tx: Tx,
  series_id: Int,
  episode: EpisodeNumber,
) -> EpisodeView {
  head = store.find(edit tx, caller, series_id)
  cast = store.load_cast(edit tx, head)
  captions = captions_with_looks(edit tx, head, cast, episode).map(((caption, look)) => {
    Caption { line, end_ms, text } = caption
    Line { id, scene, start_ms, speaker, .. } = line
    Look { shown_as, color, label } = look
    CaptionView { id, scene, start_ms, end_ms, speaker, shown_as, text, color, label }
  })

  EpisodeView { revision: head.revision, captions }
}

fn export_episode(
  caller: SignedIn<Text>,
  edit tx: Tx,
  series_id: Int,
  episode: EpisodeNumber,
) -> http.Response {
  head = store.find(edit tx, caller, series_id)
  cast = store.load_cast(edit tx, head)
  cues = captions_with_looks(edit tx, head, cast, episode).map(((caption, look)) => {
    Cue { start_ms: caption.line.start_ms, end_ms: caption.end_ms, text: caption.text, look }
  })

  http.text(200, webvtt.file(cues)).header("content-type", "text/vtt; charset=utf-8")
}

fn captions_with_looks(
  edit tx: Tx,
  head: store.Head,
  cast: Cast,
  episode: EpisodeNumber,
) -> List<(Caption, Look)> {
  from cast

  captions = store.load_episode(edit tx, head, episode)
  if captions.is_empty() { fail error.not_found() }
  shown = looks.of(cast, captions.map(caption => caption.line))
  List.filled_by(captions.size, i => (captions[i], shown[i]))
}
