// Random steps through a series, each with what the model says comes of it.
import random { Rng }
import ./model { Edit, Model, NewCaption, NewSpeaker, Refusal, SeenMark, Step }

pub const palette: List<Text> = ["white", "yellow", "cyan"]

// A step that's refused leaves `after` as `before`.
pub data Move { step: Step, refusal: Refusal?, before: Model, after: Model }

pub fn Move.hands_over_reveal(self) -> Bool {
  @step is :merge(from, into) and @before.hands_over_reveal(from, into)
}

pub fn Move.changes_a_look(self) -> Bool {
  earlier = Map.of(@before.captions(), ((_, caption)) => (caption.id, caption))
  @after.captions().any(((_, now)) => {
    earlier.get(now.id) is some(was) and (was.color != now.color or was.label != now.label)
  })
}

pub fn Move.changes_who_is_shown(self) -> Bool {
  earlier = Map.of(@before.captions(), ((_, caption)) => (caption.id, caption.shown_as))
  @after.captions().any(((_, now)) => earlier.get(now.id) is some(was) and was != now.shown_as)
}

// A walk has every kind of step but disguises and new palettes, which its theme may add.
pub type Theme = plain | disguises | disguises_and_palettes

// It begins with seven speakers and two episodes.
pub fn walk(seed: u64, theme: Theme) -> List<Move> {
  has_disguises = theme is not :plain
  var rng = random.new(seed), model = Model { palette }, moves = List<Move>()

  // In smaller scenes, there's more often a free color to move to when someone is unmasked.
  scenes = if has_disguises { 4 } else { 2 }
  for round in 0..48 {
    step: Step = if has_disguises and round < 3 {
      :add(any_mask(edit rng, round))
    } else if round < 7 {
      :add(NewSpeaker { ..any_speaker(edit rng, round), alias: "Voice {round}" })
    } else if round < 9 {
      :upload(round - 6, any_captions(edit rng, model, scenes), none)
    } else if theme is :disguises_and_palettes and rng.below(3) == 0 {
      :palette(any_palette(edit rng))
    } else if has_disguises and rng.below(2) == 0 {
      any_disguise_step(edit rng, model, round)
    } else {
      any_step(edit rng, model, round, scenes)
    }

    var refusal: Refusal? = none
    after = model.after(step) catch e {
      refusal = e
      copy model
    }

    moves.push(Move { step, refusal, before: model, after })
    model = after
  }

  moves
}

fn any_step(edit rng: Rng, model: Model, round: Int, scenes: Int) -> Step {
  id = any_id(edit rng, model)
  match rng.below(20) {
    0..=1 => :add(any_speaker(edit rng, round))
    2..=8 => :patch(id, any_edit(edit rng, round))
    9..=11 => :upload(
      1 + rng.below(3),
      any_captions(edit rng, model, scenes),
      any_revision(edit rng, model),
    )
    12 => :delete(1 + rng.below(3), any_revision(edit rng, model))
    13..=16 => :merge(id, any_id(edit rng, model))
    else => {
      var captions = model.rows.filter(row => row.caption.speaker == id).map(row => row.id)
      rng.shuffle(edit captions)
      captions.truncate(1 + rng.below(3))
      if captions.is_empty() or rng.below(8) == 0 {
        captions.push(1 + rng.below(model.next_caption))
      }

      :split(id, captions, any_speaker(edit rng, round))
    }
  }
}

// These mostly go to a disguise, a character or a speaker who could become a disguise.
fn any_disguise_step(edit rng: Rng, model: Model, round: Int) -> Step {
  (one, other) = (any_id(edit rng, model), any_id(edit rng, model))
  speakers = model.speakers.values()
  masks = speakers.filter(speaker => speaker.name is none and speaker.revealed_at is not none)
  mask = rng.choice(masks.map(speaker => speaker.id)) else one
  pairs = speakers.filter_map(speaker => (speaker.id, try speaker.disguise_of))
  (disguise, character) = rng.choice(pairs) else return :disguise(mask, other)
  match rng.below(16) {
    0 => :add(any_mask(edit rng, round))
    1..=3 => :disguise(mask, other)
    4 => :disguise(one, other)
    5..=6 => :patch(disguise, :revealed_at(any_mark(edit rng)))
    7 => :patch(disguise, :no_disguise)
    8 => :patch(disguise, any_edit(edit rng, round))
    9 => :patch(character, any_edit(edit rng, round))
    10 => :patch(disguise, :alias("Shadow of {model.speakers[character].name else "a voice"}"))
    11..=12 => :merge(character, other)
    13 => :merge(other, character)
    14 => :merge(mask, disguise)
    else => :merge(other, disguise)
  }
}

// It has from one to five colors, in any order.
fn any_palette(edit rng: Rng) -> List<Text> {
  var colors = palette + ["green", "red"]
  rng.shuffle(edit colors)
  colors.truncate(1 + rng.below(5))
  colors
}

// Half of these have a word of some speakers' names, so a merge can give them away.
fn any_mask(edit rng: Rng, round: Int) -> NewSpeaker {
  alias = if rng.below(2) == 0 { "Mask{round}" } else { "No-name mask{round}" }
  NewSpeaker { alias, revealed_at: any_mark(edit rng) }
}

fn any_mark(edit rng: Rng) -> SeenMark {
  SeenMark { episode: 1 + rng.below(3), at_ms: 1000 * rng.below(6) }
}

// Now and then it's a speaker who has been merged away, or never was.
fn any_id(edit rng: Rng, model: Model) -> Int {
  if rng.below(16) == 0 { return 1 + rng.below(model.next_speaker) }
  rng.choice(model.speakers.keys()) else 1
}

// It's missing, recent, or one that the series hasn't reached.
fn any_revision(edit rng: Rng, model: Model) -> Int? {
  if rng.below(3) == 0 { none } else { max(model.revision() + 1 - rng.below(8), 0) }
}

// Their times are out of order, and often tie with each other or with a reveal.
fn any_captions(edit rng: Rng, model: Model, scenes: Int) -> List<NewCaption> {
  ids = model.speakers.keys() + [any_id(edit rng, model)]
  List.filled_by(6 + rng.below(8), at => {
    (scene, start_ms) = (1 + rng.below(scenes), 1000 * rng.below(6))
    speaker = ids[rng.below(ids.size)]
    NewCaption { scene, start_ms, end_ms: start_ms + 900 + at, speaker, text: "Line {at}." }
  })
}

fn any_edit(edit rng: Rng, round: Int) -> Edit {
  NewSpeaker { alias, name, revealed_at } = any_speaker(edit rng, round)
  match rng.below(10) {
    0..=1 => :alias(alias)
    2..=3 => :name(name)
    4..=5 => :revealed_at(revealed_at)
    6 => :pinned_color(if rng.below(3) == 0 { "red" } else { none })
    else => :pinned_color(palette[rng.below(palette.size)])
  }
}

// These have words of each other, and the whole of each other, in different spellings.
const tricky: List<Text> = [
  "Ann", "Ann Lee", "ANN-LEE", "Dr. Lee", "Ann's mother", "Annie", "AnnLee", "Dr. L.E.E.",
]

fn any_speaker(edit rng: Rng, round: Int) -> NewSpeaker {
  alias = if rng.below(3) == 0 { tricky[rng.below(tricky.size)] } else { "Voice {round}" }
  name: Text? = match rng.below(6) {
    0..=1 => none
    2 => "Name {round}"  // This has a word of "Voice {round}".
    3 => tricky[rng.below(tricky.size)]
    else => "Name{round}"
  }

  mark = any_mark(edit rng)
  NewSpeaker { alias, name, revealed_at: if rng.below(2) == 0 { mark } else { none } }
}
