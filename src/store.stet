// Loads a series from its tables, and saves a change to it.
import error
import json { Json }
import sql { Row }
import server/db { Tx }
import server/http { SignedIn }
import ./access { Editor }
import ./core/color_rules { wears_only }
import ./core/palette { Color, Palette }
import ./core/script { CaptionId, Dialogue, EpisodeNumber, Line, Milliseconds, Position, SpeakerId }
import ./core/series { Series }
import ./core/speakers { Cast, Speaker }
import ./overdue

// The CPU time of a request that works on a whole series at once.
pub const series_cpu = 10s

// A series' own row. Its revision goes up with each change to its palette, speakers or
// captions.
pub data Head is Row {
  id: Int,
  palette: Palette,
  revision: Int,
  next_speaker: SpeakerId,
  next_caption: CaptionId,
}

// The revision that the change in progress makes.
fn Head.next_revision(self) -> Int { @revision + 1 }

pub fn find(edit tx: Tx, caller: SignedIn<Text>, id: Int) -> Head {
  error.found(tx.find<Head>(access.all_series(caller), id))
}

// A series that nobody else can change until this transaction ends.
pub check Locked { pub head: Head, pub series: Series }

pub fn lock(edit tx: Tx, caller: SignedIn<Text>, id: Int) -> Locked {
  claim if succeeds { overdue.watch called }

  overdue.watch(edit tx)
  head = error.found(tx.find_for_update<Head>(access.all_series(caller), id))
  Locked { series: load(edit tx, head), head }
}

pub fn load(edit tx: Tx, head: Head) -> Series {
  lines =
    tx.all<Line>("select id, episode, scene, start_ms, speaker from {access.captions_of(head.id)}")
  Series {
    palette: head.palette,
    cast: load_cast(edit tx, head),
    lines,
    next_speaker: head.next_speaker,
  }
}

data SpeakerRow is Row {
  series_id: Int,
  id: SpeakerId,
  alias: Text,
  name: Text?,
  reveal_episode: EpisodeNumber?,
  reveal_ms: Milliseconds?,
  color: Color,
  is_pinned: Bool,
  disguise_of: SpeakerId?,
}

// The row says all that there is to say of the speaker, their pin and their reveal included.
spec fn SpeakerRow.holds(self, speaker: Speaker?) -> Bool {
  speaker is some(Speaker { alias, name, revealed_at, color, is_pinned, disguise_of })
    and (@alias, @name, @color, @is_pinned) == (alias, name, color, is_pinned)
    and @disguise_of == disguise_of
    and if revealed_at is some(mark) {
      @reveal_episode == mark.episode and @reveal_ms == mark.at_ms
    } else {
      @reveal_episode is none
    }
}

fn SpeakerRow.of(series_id: Int, id: SpeakerId, speaker: Speaker) -> SpeakerRow {
  claim result.holds(speaker) and (result.series_id, result.id) == (series_id, id)

  Speaker { alias, name, revealed_at, color, is_pinned, disguise_of } = speaker
  (reveal_episode, reveal_ms) = (revealed_at?.episode, revealed_at?.at_ms)
  SpeakerRow {
    series_id,
    id,
    alias,
    name,
    reveal_episode,
    reveal_ms,
    color,
    is_pinned,
    disguise_of,
  }
}

fn SpeakerRow.speaker(self) -> Speaker {
  claim @holds(result)

  revealed_at = @reveal_episode.map(episode => {
    Position { episode, at_ms: @reveal_ms else panic("the table has both or neither") }
  })

  Speaker {
    alias: @alias,
    name: @name,
    revealed_at,
    color: @color,
    is_pinned: @is_pinned,
    disguise_of: @disguise_of,
  }
}

pub fn load_cast(edit tx: Tx, head: Head) -> Cast {
  cast_in(tx.all<SpeakerRow>("select * from {access.speakers_of(head.id)} order by id"))
}

fn cast_in(rows: [SpeakerRow]) -> Cast {
  claim every row in rows { result.has(row.id) }
  claim every id, speaker in result {
    any row in rows { row.id == id and row.holds(speaker) }
  }

  Map.of(rows, row => (row.id, row.speaker()))
}

pub data Caption is Row { line: Line, end_ms: Milliseconds, text: Text }

// Returns the captions in the order in which they're shown.
pub fn load_episode(edit tx: Tx, head: Head, episode: EpisodeNumber) -> List<Caption> {
  tx.all<Caption>(
    "select * from {access.captions_of(head.id)} where episode = {episode} order by id"
  )
}

pub fn load_captions(edit tx: Tx, head: Head, ids: [CaptionId]) -> Map<CaptionId, Caption> {
  rows = tx.all<Caption>("select * from {access.captions_of(head.id)} where id = any({ids})")
  Map.of(rows, caption => (caption.line.id, caption))
}

pub data EpisodeSize is Json, Row { episode: EpisodeNumber, captions: Int }

pub fn episode_sizes(edit tx: Tx, head: Head) -> List<EpisodeSize> {
  tx.all<EpisodeSize>("""
    select episode, count(*) as captions from {access.captions_of(head.id)}
    group by episode order by episode
    """)
}

// Returns the revision at which the episode last changed, which is 0 if it never has.
pub fn last_change(edit tx: Tx, locked: Locked, episode: EpisodeNumber) -> Int {
  episodes = access.episodes_of(locked.head.id)
  tx.one<Int>("select changed_at from {episodes} where number = {episode}") else 0
}

data EpisodeRow is Row { series_id: Int, number: EpisodeNumber, changed_at: Int }

fn mark_changed(edit tx: Tx, head: Head, episodes: Set<EpisodeNumber>) {
  (series_id, changed_at) = (head.id, head.next_revision())
  _ = tx.insert_all(
    access.episodes_of(series_id),
    episodes.map(number => EpisodeRow { series_id, number, changed_at }),
    "(series_id, number) do update set changed_at = excluded.changed_at",
  )
}

data CaptionRow is Row { series_id: Int, caption: Caption }

// The captions' ids have to count up from the series' `next_caption`, in order of time.
fn replace_captions(
  edit tx: Tx,
  caller: SignedIn<Text>,
  locked: Locked,
  episode: EpisodeNumber,
  captions: [Caption],
) {
  series_id = locked.head.id
  rows = access.captions_of(series_id)
  tx.execute("delete from {rows} where episode = {episode}")
  _ = tx.insert_all(rows, captions.map(caption => CaptionRow { series_id, caption }))
  tx.must_change("""
    update {access.all_series(caller)} set next_caption = next_caption + {captions.size}
    where id = {series_id}
    """)
  mark_changed(edit tx, locked.head, Set.of([episode]))
}

pub data Recolored is Json { speaker: SpeakerId, from: Color, to: Color }
pub data Saved is Json { revision: Int, recolored: List<Recolored> }

pub fn save(edit tx: Tx, caller: SignedIn<Text>, locked: Locked, after: Series) -> Saved {
  proved require after.is_settled(), after.keeps_marks_of(locked.series, edited: none)
  proved require after.keeps_disguises_of(locked.series, edited: none)
  proved require after.keeps_lines_of(locked.series), after.keeps_palette_of(locked.series)

  write(edit tx, caller, locked, after)
}

// This is the only way to clear or change a pin or a hidden name, to make a reveal sooner, or to
// move or end a disguise.
pub fn save_edit(
  edit tx: Tx,
  editor: Editor,
  locked: Locked,
  after: Series,
  edited: SpeakerId,
) -> Saved {
  proved require after.is_settled_after_edit(locked.series, edited)
  proved require after.keeps_marks_of(locked.series, edited)
  proved require after.keeps_disguises_of(locked.series, edited)
  proved require after.lines == locked.series.lines, after.keeps_palette_of(locked.series)

  write(edit tx, editor.caller, locked, after)
}

// This is the only way to add or remove captions. They take the place of all that the episode had.
pub fn save_episode(
  edit tx: Tx,
  caller: SignedIn<Text>,
  locked: Locked,
  after: Series,
  episode: EpisodeNumber,
  captions: [Caption],
) -> Saved {
  proved require after.is_settled(), after.keeps_marks_of(locked.series, edited: none)
  proved require after.keeps_disguises_of(locked.series, edited: none)
  proved require after.keeps_palette_of(locked.series)
  proved require every caption in captions { caption.line.episode == episode }
  proved require after.lines
    == locked.series.lines.filter(line => line.episode != episode)
      + captions.map(caption => caption.line)

  replace_captions(edit tx, caller, locked, episode, captions)
  write(edit tx, caller, locked, after)
}

// This is the only way to change the palette.
pub fn save_palette(edit tx: Tx, editor: Editor, locked: Locked, after: Series) -> Saved {
  proved require after.is_settled(), after.keeps_marks_of(locked.series, edited: none)
  proved require after.keeps_disguises_of(locked.series, edited: none)
  proved require after.lines == locked.series.lines, wears_only(after.cast, after.palette)

  write(edit tx, editor.caller, locked, after)
}

fn write(edit tx: Tx, caller: SignedIn<Text>, locked: Locked, after: Series) -> Saved {
  claim if succeeds {
    last load_cast(_, _) returned stored and stored == after.cast
  }

  (head, before) = (locked.head, locked.series)
  changed = changed_rows(head.id, before.cast, after.cast)
  _ = tx.insert_all(access.speakers_of(head.id), changed, """
    (series_id, id) do update set alias = excluded.alias, name = excluded.name,
      reveal_episode = excluded.reveal_episode, reveal_ms = excluded.reveal_ms,
      color = excluded.color, is_pinned = excluded.is_pinned, disguise_of = excluded.disguise_of
    """)

  moved = moved_lines(before.lines, after.lines)
  reassign_captions(edit tx, head, moved)
  gone = removed_speakers(before.cast, after.cast)
  tx.execute("delete from {access.speakers_of(head.id)} where id = any({gone})")

  revision = head.next_revision()
  tx.save(access.all_series(caller), head, Head {
    ..copy head,
    palette: after.palette,
    revision,
    next_speaker: after.next_speaker,
  })

  check_speakers(edit tx, head, after.cast)
  if not moved.is_empty() { check_captions(edit tx, head, after.lines) }
  Saved { revision, recolored: recolored(before.cast, after.cast) }
}

// No proof can see what a statement does, so this reads back what was saved. A failure rolls the
// whole change back.
fn check_speakers(edit tx: Tx, head: Head, cast: Cast) {
  if load_cast(edit tx, head) != cast {
    fail error.other("the stored speakers aren't those that were saved")
  }
}

data Spoken is Row { speaker: SpeakerId, captions: Int }

// The same for captions, which are only counted, since there may be 200,000 of them.
fn check_captions(edit tx: Tx, head: Head, lines: [Line]) {
  stored = tx.all<Spoken>(
    "select speaker, count(*) as captions from {access.captions_of(head.id)} group by speaker"
  )
  dialogue = Dialogue.in_lines(lines)
  if stored.sum(row => row.captions) != lines.size
      or stored.any(row => row.captions != dialogue.of(row.speaker)) {
    fail error.other("the stored captions aren't those that were saved")
  }
}

fn changed_rows(series_id: Int, before: Cast, after: Cast) -> List<SpeakerRow> {
  claim every row in result { row.series_id == series_id and row.holds(after.get(row.id)) }
  claim every id, speaker in after {
    before.get(id) == speaker or any row in result { row.id == id }
  }

  after.filter_map((id, speaker) => {
    if before.get(id) == some(speaker) { none } else { SpeakerRow.of(series_id, id, speaker) }
  })
}

fn removed_speakers(before: Cast, after: Cast) -> List<SpeakerId> {
  claim every id: SpeakerId { result.has(id) == (before.has(id) and not after.has(id)) }

  before.keys().filter(id => not after.has(id))
}

fn reassign_captions(edit tx: Tx, head: Head, moved: [Line]) {
  for speaker, lines in moved.group_by(line => line.speaker) {
    ids = lines.map(line => line.id)
    tx.must_change(
      "update {access.captions_of(head.id)} set speaker = {speaker} where id = any({ids})"
    )
  }

  mark_changed(edit tx, head, Set.of(moved.map(line => line.episode)))
}

// Returns the lines that are in both lists and have a new speaker. `replace_captions` adds and
// removes the others.
fn moved_lines(before: [Line], after: [Line]) -> List<Line> {
  claim every line in result {
    after.has(line) and any was in before { was.id == line.id and was.speaker != line.speaker }
  }

  claim every line in after {
    if any was in before { was.id == line.id } {
      result.has(line) or any was in before { was.id == line.id and was.speaker == line.speaker }
    }
  }

  speakers = Map.of(before, line => (line.id, line.speaker))
  after.filter(line => speakers.get(line.id) is some(was) and was != line.speaker)
}

fn recolored(before: Cast, after: Cast) -> List<Recolored> {
  after.filter_map((id, speaker) => {
    from = (try before.get(id)).color
    if from == speaker.color { none } else { Recolored { speaker: id, from, to: speaker.color } }
  })
}
