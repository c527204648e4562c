// A slow, plain series, written from README.md and NOTES.md with none of the server's code. Its
// speakers and captions have the shapes that the API shows.
import json { Json }

pub data SeenMark is Json { episode: Int, at_ms: Int }

pub data SeenSpeaker is Json {
  id: Int,
  alias: Text,
  name: Text?,
  revealed_at: SeenMark?,
  color: Text,
  pinned_color: Text?,
  disguise_of: Int?,
}

pub data SeenCaption is Json {
  id: Int,
  scene: Int,
  speaker: Int,
  shown_as: Int,
  color: Text,
  label: Text?,
  text: Text,
  start_ms: Int,
  end_ms: Int,
}

pub data NewSpeaker is Json { alias: Text, name: Text? = none, revealed_at: SeenMark? = none }
pub data NewCaption is Json { scene: Int, start_ms: Int, end_ms: Int, speaker: Int, text: Text }

pub type Edit =
  | alias(Text)
  | name(Text?)
  | revealed_at(SeenMark?)
  | pinned_color(Text?)
  | no_disguise

pub type Step =
  | add(NewSpeaker)
  | patch(speaker: Int, change: Edit)
  | upload(episode: Int, captions: List<NewCaption>, revision: Int?)
  | delete(episode: Int, revision: Int?)
  | merge(from: Int, into: Int)
  | disguise(from: Int, into: Int)
  | split(from: Int, captions: List<Int>, new_speaker: NewSpeaker)
  | palette(List<Text>)

// Each is the code of a 409, except that `not_found` is a 404, and `unsafe_alias` is a `spoiler`.
pub type Refusal =
  | not_found
  | stale_episode
  | no_speaker
  | no_caption
  | same_speaker
  | bad_disguise
  | pins_differ
  | names_differ
  | not_in_palette
  | same_label
  | spoiler
  | unsafe_alias

pub data Row { id: Int, episode: Int, caption: NewCaption }

pub data Model {
  palette: List<Text>,
  speakers: Map<Int, SeenSpeaker> = Map(),
  rows: List<Row> = [],        // in the order in which they're shown
  past: List<List<Row>> = [],  // the rows at each earlier revision, from 0
  next_speaker: Int = 1,
  next_caption: Int = 1,
}

// ## Steps

pub fn Model.after(take self, step: Step) -> Model {
  var handed_a_reveal: Int? = none
  earlier_rows = copy @rows
  match step {
    :add(new) => @add(new, copy @palette[0])
    :patch(id, change) => @patch(id, change)
    :upload(episode, captions, revision) => {
      if revision is some(copied) and @is_stale(episode, copied) { fail Refusal.stale_episode }
      @upload(episode, captions)
    }
    :delete(episode, revision) => {
      if not @rows.any(row => row.episode == episode) { fail Refusal.not_found }
      if revision is some(copied) and @is_stale(episode, copied) { fail Refusal.stale_episode }
      @upload(episode, [])
    }
    :merge(from, into) => {
      if @hands_over_reveal(from, into) { handed_a_reveal = into }
      @merge(from, into)
    }
    :disguise(from, into) => @disguise(from, into)
    :split(from, captions, new) => @split(from, captions, new)
    :palette(colors) => @change_palette(colors)
  }

  @check_disguises()
  @check_labels()
  if handed_a_reveal is some(id) {
    name = @speakers[id].name else fail Refusal.unsafe_alias
    if share_a_word(@speakers[id].alias, name) { fail Refusal.unsafe_alias }
  }

  while @next_move() is some((id, color)) { @speakers[id].color = color }
  @past.push(earlier_rows)
  self
}

pub fn Model.revision(self) -> Int { @past.size }

// A copy is good if the episode has had the very same rows at every revision since.
pub fn Model.is_stale(self, episode: Int, revision: Int) -> Bool {
  now = @rows.filter(row => row.episode == episode)
  revision > @revision()
    or @past[revision..].any(rows => rows.filter(row => row.episode == episode) != now)
}

fn Model.add(edit self, new: NewSpeaker, color: Text) {
  NewSpeaker { alias, name, revealed_at } = new
  id = @next_speaker
  @speakers[id] = SeenSpeaker {
    id,
    alias,
    name,
    revealed_at,
    color,
    pinned_color: none,
    disguise_of: none,
  }

  @next_speaker += 1
}

fn Model.patch(edit self, id: Int, change: Edit) {
  edit speaker = @speakers.get(id) else fail Refusal.not_found
  match change {
    :alias(alias) => speaker.alias = alias
    :name(name) => speaker.name = name
    :revealed_at(mark) => speaker.revealed_at = mark
    :no_disguise => speaker.disguise_of = none
    :pinned_color(pin) => {
      if pin is some(color) and not @palette.has(color) { fail Refusal.not_in_palette }
      speaker.pinned_color = pin
      if pin is some(color) { speaker.color = color }
    }
  }
}

fn Model.upload(edit self, episode: Int, captions: [NewCaption]) {
  if captions.any(caption => not @speakers.has(caption.speaker)) { fail Refusal.no_speaker }
  newcomers = @speakers.keys().filter(id => {
    @dialogue(id) == 0
      and @speakers[id].pinned_color is none
      and captions.any(caption => @shown_as(Row { id: 0, episode, caption }) == id)
  })

  @rows.retain(row => row.episode != episode)
  for caption in captions.sorted_by(caption => caption.start_ms) {
    @rows.push(Row { id: @next_caption, episode, caption })
    @next_caption += 1
  }

  @rows.sort_by(row => row.episode)
  @choose_colors(newcomers)
}

fn Model.change_palette(edit self, colors: [Text]) {
  if @speakers.any((_, speaker) => speaker.pinned_color is some(pin) and not colors.has(pin)) {
    fail Refusal.not_in_palette
  }

  @palette = colors
  @choose_colors(@speakers.keys().filter(id => not colors.has(@speakers[id].color)))
}

// `ids` are in the order in which they were added.
fn Model.choose_colors(edit self, ids: [Int]) {
  var uncolored = ids.sorted_by(id => -@dialogue(id))
  while not uncolored.is_empty() {
    id = uncolored.remove(0)
    colored = @partners(id).filter(other => not uncolored.has(other))
    choices = @palette.sorted_by(color => {
      colored.filter(other => @speakers[other].color == color).sum(other => @dialogue(other))
    })

    @speakers[id].color = choices[0]
  }
}

pub fn Model.hands_over_reveal(self, from: Int, into: Int) -> Bool {
  mark = @speakers.get(from)?.revealed_at else return false
  is_known_before(@speakers.get(into) else return false, mark)
}

fn Model.merge(edit self, from: Int, into: Int) {
  if from == into { fail Refusal.same_speaker }
  voice = copy @speakers.get(from) else fail Refusal.no_speaker
  var merged = copy @speakers.get(into) else fail Refusal.no_speaker
  if voice.disguise_of is not none { fail Refusal.bad_disguise }
  if merged.disguise_of is not none and @hands_over_reveal(from, into) { fail Refusal.bad_disguise }

  var refusals = List<Refusal>()  // A bad disguise goes before these.
  if merged.pinned_color is none {
    if voice.pinned_color is not none or @dialogue(into) == 0 { merged.color = voice.color }
    merged.pinned_color = voice.pinned_color
  } else if voice.pinned_color is not none and voice.pinned_color != merged.pinned_color {
    refusals.push(:pins_differ)
  }

  if merged.name is none {
    merged.name = voice.name
  } else if voice.name is not none and voice.revealed_at is not none {
    refusals.push(:names_differ)
  }

  if @hands_over_reveal(from, into) { merged.revealed_at = voice.revealed_at }
  @speakers[into] = merged
  @speakers.retain((id, _) => id != from)
  for edit row in @rows {
    if row.caption.speaker == from { row.caption.speaker = into }
  }

  for _, edit speaker in @speakers {
    if speaker.disguise_of == from { speaker.disguise_of = into }
  }

  @check_disguises()
  if refusals.first() is some(refusal) { fail refusal }
}

fn Model.disguise(edit self, from: Int, into: Int) {
  if from == into { fail Refusal.same_speaker }
  if not (@speakers.has(from) and @speakers.has(into)) { fail Refusal.no_speaker }
  if @speakers[from].disguise_of is not none { fail Refusal.bad_disguise }
  @speakers[from].disguise_of = into
}

fn Model.check_disguises(self) {
  for _, speaker in @speakers {
    character = @speakers[speaker.disguise_of else continue]
    if speaker.name is not none
        or speaker.revealed_at is none
        or character.disguise_of is not none {
      fail Refusal.bad_disguise
    }
  }
}

fn Model.split(edit self, from: Int, captions: [Int], new: NewSpeaker) {
  color = copy (@speakers.get(from) else fail Refusal.no_speaker).color
  for id in captions {
    if not @rows.any(row => row.id == id and row.caption.speaker == from) {
      fail Refusal.no_caption
    }
  }

  for edit row in @rows {
    if captions.has(row.id) { row.caption.speaker = @next_speaker }
  }

  @add(new, color)
}

// ## Names

// The tests' labels are all ASCII.
fn words_of(label: Str) -> List<Text> {
  var spaced = ""
  for byte in label.lower_ascii().bytes {
    spaced.push_char(if byte.is_letter() or byte.is_digit() { Char(byte) } else { ' ' })
  }

  spaced.words().map(word => copy word)
}

fn spelling(label: Str) -> Text { words_of(label).join("") }

// The name's letters are in the label, from the start of a word to the end of one.
pub fn has_whole_name(label: Str, name: Str) -> Bool {
  var edges: List<Int> = [0]
  for word in words_of(label) { edges.push(edges[edges.size - 1] + word.size) }
  letters = spelling(name)
  edges.any(at => spelling(label)[at..].starts_with(letters) and edges.has(at + letters.size))
}

pub fn share_a_word(label: Str, name: Str) -> Bool {
  words = words_of(name)
  for first in 0..words.size {
    for last in first..words.size {
      if has_whole_name(label, words[first..=last].join(" ")) { return true }
    }
  }

  false
}

fn is_known_before(speaker: SeenSpeaker, mark: SeenMark) -> Bool {
  own = speaker.revealed_at else return true
  (own.episode, own.at_ms) < (mark.episode, mark.at_ms)
}

fn Model.check_labels(self) {
  labels = @speakers.values().flat_map(speaker => {
    Set.of([spelling(speaker.alias), spelling(speaker.name else speaker.alias)]).keys()
  })

  if Set.of(labels).size < labels.size { fail Refusal.same_label }
  for _, hidden in @speakers {
    (secret, mark) = (hidden.name else continue, hidden.revealed_at else continue)
    for _, speaker in @speakers {
      if has_whole_name(speaker.alias, secret) { fail Refusal.spoiler }
      if has_whole_name(speaker.name else continue, secret) and is_known_before(speaker, mark) {
        fail Refusal.spoiler
      }
    }
  }

  for _, speaker in @speakers {
    character = @speakers[speaker.disguise_of else continue]
    if share_a_word(speaker.alias, character.name else character.alias) { fail Refusal.spoiler }
  }
}

// ## Colors and labels

fn Model.shown_as(self, row: Row) -> Int {
  speaker = @speakers[row.caption.speaker]
  if speaker.disguise_of is some(character)
      and speaker.revealed_at is some(mark)
      and (row.episode, row.caption.start_ms) >= (mark.episode, mark.at_ms) {
    return character
  }

  speaker.id
}

fn Model.dialogue(self, id: Int) -> Int { @rows.count(row => @shown_as(row) == id) }

fn Model.others_in_scene(self, row: Row) -> List<Int> {
  @rows
    .filter(other => other.episode == row.episode and other.caption.scene == row.caption.scene)
    .map(other => @shown_as(other))
    .filter(id => id != @shown_as(row))
}

fn Model.partners(self, id: Int) -> List<Int> {
  Set.of(@rows.filter(row => @shown_as(row) == id).flat_map(row => @others_in_scene(row))).keys()
}

fn Model.next_move(self) -> (Int, Text)? {
  for id in @speakers.keys().reversed().sorted_by(id => @dialogue(id)) {
    near = @partners(id).map(other => @speakers[other].color)
    if @speakers[id].pinned_color is none and near.has(@speakers[id].color) {
      return (id, @palette.first_where(color => not near.has(color)) else continue)
    }
  }

  none
}

// Returns each caption with its episode's number.
pub fn Model.captions(self) -> List<(Int, SeenCaption)> {
  @rows.map(row => {
    NewCaption { scene, start_ms, end_ms, speaker, text } = row.caption
    shown_as = @shown_as(row)
    SeenSpeaker { alias, name, revealed_at, color, .. } = @speakers[shown_as]
    is_hidden = revealed_at is some(mark) and (row.episode, start_ms) < (mark.episode, mark.at_ms)
    is_shared = @others_in_scene(row).any(other => @speakers[other].color == color)
    label: Text? = if not is_shared { none } else if is_hidden { alias } else { name else alias }
    (
      row.episode,
      SeenCaption { id: row.id, scene, speaker, shown_as, color, label, text, start_ms, end_ms },
    )
  })
}
