// Takes the server through random changes, and checks the rules after each. These tests only look
// at what the API shows, and use none of the server's own rules.
import json
import server/scenarios { Reply }
import /src/main { with_server }
import /src/model { Model, Refusal, SeenCaption, SeenMark, SeenSpeaker, Step }
import /src/walks { Move, Theme }
import ./api {
  add_series, admin, all_captions, as_listed, delete_copy, disguise_of, edit_speaker,
  expect_as_previewed, is_refused, is_stale, merge_of, palette_of, put_copy, revision_of,
  set_palette, speakers_in, try_proposal,
}

with main

// ## The rules

fn expect_told_apart(captions: [(Int, SeenCaption)], speakers: Map<Int, SeenSpeaker>, colors: Int) {
  for (episode, one) in captions {
    scene = captions.filter_map(((number, other)) => {
      if number == episode and other.scene == one.scene and other.shown_as != one.shown_as {
        other
      } else {
        none
      }
    })

    for other in scene {
      expect one.color != other.color or (one.label is not none and one.label != other.label)
    }

    if one.label is none { continue }

    // Whoever has a label and no pin meets every color somewhere.
    theirs = captions
      .filter(((_, caption)) => caption.shown_as == one.shown_as)
      .map(((number, caption)) => (number, caption.scene))
    near = captions.filter(
      ((number, other)) => other.shown_as != one.shown_as and theirs.has((number, other.scene))
    )
    expect speakers[one.shown_as].pinned_color is not none
      or Set.of(near.map(((_, other)) => other.color)).size == colors
  }
}

fn labels_before(captions: [(Int, SeenCaption)], mark: SeenMark) -> List<(Int, Text)> {
  captions
    .filter(((episode, caption)) => (episode, caption.start_ms) < (mark.episode, mark.at_ms))
    .filter_map(((_, caption)) => (caption.shown_as, try caption.label))
}

// Checks what one step did to the speakers that there were before it, and to what viewers see.
fn expect_rules_hold(series: Str, move: Move, before: [SeenSpeaker]) {
  (captions, speakers) =
    (all_captions(series), Map.of(speakers_in(series), speaker => (speaker.id, speaker)))
  palette = as_listed(series).palette
  expect_told_apart(captions, speakers, palette.size)
  expect speakers.all((_, speaker) => palette.has(speaker.color))
  expect captions.all(((_, caption)) => palette.has(caption.color))

  untouched = before.filter(was => not (move.step is :patch(id, _) and id == was.id))
  for hidden in untouched + speakers.values() {
    for (_, label) in labels_before(captions, hidden.revealed_at else continue) {
      expect not model.has_whole_name(label, hidden.name else continue)
    }
  }

  for was in untouched.filter(was => was.disguise_of is not none) {
    expect speakers[was.id].disguise_of is not none
    expect speakers[was.id].revealed_at == was.revealed_at
  }

  for (episode, caption) in captions {
    disguise = speakers[caption.speaker]
    character = speakers[disguise.disguise_of else continue]
    mark = disguise.revealed_at else panic("a disguise has no reveal")
    if (episode, caption.start_ms) >= (mark.episode, mark.at_ms) { continue }
    expect caption.shown_as == disguise.id and caption.color == disguise.color
    expect not model.share_a_word(caption.label else continue, character.name else character.alias)
  }

  for was in untouched {
    is_merged = move.step is :merge(from, _) and from == was.id and move.refusal is none
    now = speakers[if is_merged and move.step is :merge(_, into) { into } else { was.id }]
    if was.pinned_color is some(pin) { expect now.color == pin and now.pinned_color == some(pin) }

    mark = was.revealed_at else continue
    expect now.revealed_at is some(kept)
      and (kept.episode, kept.at_ms) >= (mark.episode, mark.at_ms)
    expect was.name is none or now.name == was.name
    if is_merged and move.hands_over_reveal() {
      name = now.name else panic("a reveal was handed to a speaker with no name")
      for (speaker, label) in labels_before(captions, mark) {
        expect speaker != now.id or not model.share_a_word(label, name)
      }
    }
  }
}

// ## The model

// Sends a step, and returns the reply. A merge, a split or a disguise is only proposed.
fn send(series: Str, step: Step) -> Reply {
  match step {
    :add(new) => admin().post("{series}/speakers", json.encode(new))
    :patch(id, change) => edit_speaker(series, id, match change {
      :alias(alias) => field("alias", some(alias))
      :name(name) => field("name", name)
      :revealed_at(mark) => field("revealed_at", mark)
      :pinned_color(color) => field("pinned_color", color)
      :no_disguise => `{"disguise_of":null}`
    })
    :upload(episode, captions, revision) => {
      var body = json.object().put("captions", captions)
      if revision is some(copied) { body = body.int("revision", copied) }
      admin().put("{series}/episodes/{episode}", body.finish())
    }
    :palette(colors) => set_palette(series, json.encode(colors))
    :delete(episode, none) => admin().delete("{series}/episodes/{episode}")
    :delete(episode, some(copied)) => delete_copy(series, episode, copied)
    :merge(from, into) => try_proposal(series, merge_of(from, into))
    :disguise(from, into) => try_proposal(series, disguise_of(from, into))
    :split(from, captions, new) => try_proposal(
      series,
      json.object()
        .text("type", "split")
        .int("from", from)
        .put("captions", captions)
        .put("new_speaker", new)
        .finish(),
    )
  }
}

fn field<T: json.Json>(name: Str, value: T?) -> Text {
  "\{\"{name}\":{if value is some(sent) { json.encode(sent) } else { "null" }}}"
}

data SeenRecolor is json.Json { speaker: Int, from: Text, to: Text }

fn expect_as_modeled(series: Str, move: Move) {
  speakers = speakers_in(series)
  reply = send(series, move.step)
  match move.refusal {
    some(:not_found) => expect reply.status() == 404
    some(:unsafe_alias) => expect is_refused(reply, "spoiler") and reply.contains("Give speaker")
    some(refusal) => expect is_refused(reply, refusal.name) and not reply.contains("Give speaker")
    none => match move.step {
      :add(_) => expect reply.int_at("id") == move.before.next_speaker
      :merge(_, _) | :disguise(_, _) | :split(_, _, _) =>
        expect_as_previewed(series, "{series}/proposals/{reply.int_at("id")}")
      :patch(_, _) | :upload(_, _, _) | :delete(_, _) => expect reply.status() == 200
      :palette(colors) => {
        expect palette_of(series) == json.encode(colors)
        expect json.decode<List<SeenRecolor>>(reply.json_at("recolored"))
          == speakers.filter_map(was => {
            to = move.after.speakers[was.id].color
            if to == was.color {
              none
            } else {
              SeenRecolor { speaker: was.id, from: was.color, to }
            }
          })
      }
    }
  }

  expect_rules_hold(series, move, speakers)
  expect speakers_in(series) == move.after.speakers.values()
  expect all_captions(series) == move.after.captions()
}

// Tries the oldest good copy of each episode, and the one before it. Nobody is speaker 0, so even
// the good upload changes nothing.
fn expect_copies_as_modeled(series: Str, now: Model) {
  for episode in 1..=3 {
    var oldest = 0
    while now.is_stale(episode, oldest) { oldest += 1 }
    expect is_refused(put_copy(series, episode, oldest, scene: "0"), "no_speaker")
    expect oldest == 0 or is_stale(put_copy(series, episode, oldest - 1, scene: "0"))
    if now.rows.any(row => row.episode == episode) {
      expect is_stale(delete_copy(series, episode, oldest - 1))
    }
  }
}

const walk_count = 16

test "the rules hold through random changes, and the server agrees with a plain model" {
  set_time_limit(5m)
  moves = walks.walk(u64(each(0..walk_count)), each(Theme.all))
  with_server(() => {
    series = add_series(json.encode(walks.palette))
    var revision = 0
    for move in moves {
      expect_as_modeled(series, move)
      if move.refusal is none {
        revision += 1
        expect_copies_as_modeled(series, move.after)
      }

      expect revision_of(series) == revision
      if move.after.rows.first() is some(row) {
        expect admin().get("{series}/episodes/{row.episode}").int_at("revision") == revision
      }
    }
  })
}

// ## What the walks include

fn all_moves(theme: Theme) -> List<Move> {
  List.filled_by(walk_count, seed => walks.walk(u64(seed), theme)).flat_map(walk => walk)
}

// The test above holds the server to each move of these walks, so it meets all of this too.
test "the random changes include each kind that matters" {
  moves = all_moves(:plain)
  for refusal in Refusal.all {
    expect moves.any(move => move.refusal == refusal) == (refusal != :bad_disguise)
  }

  done = moves.filter(move => move.refusal is none)
  merges = done.filter(move => move.step is :merge(_, _))
  handovers = merges.filter(move => move.hands_over_reveal())
  expect handovers.size >= 5 and merges.size - handovers.size >= 5
  expect handovers.any(move => {
    move.step is :merge(_, into)
      and move.after.speakers[into].revealed_at is some(mark)
      and labels_before(move.after.captions(), mark).any(((speaker, _)) => speaker == into)
  })

  expect merges.any(move => {
    move.step is :merge(from, into)
      and move.before.speakers[from].pinned_color is not none
      and move.before.speakers[into].pinned_color is none
  })

  // A merge changes some episodes and not others, and an old copy is still good.
  expect merges.any(move => {
    changed =
      Set.of(move.after.rows.map(row => move.after.is_stale(row.episode, move.before.revision())))
    changed.size == 2
  })

  expect done.any(
    move => move.step is :upload(_, _, some(copied)) and copied < move.before.revision()
  )

  expect done.any(move => move.step is :delete(_, some(copied)) and copied < move.before.revision())
  expect moves.any(move => move.step is :delete(_, _) and move.refusal == :stale_episode)

  // Each of these changes what viewers see of a caption that was already there.
  visible = done.filter(move => move.changes_a_look())
  expect visible.any(move => move.step is :patch(_, :alias(_)))
  expect visible.any(move => move.step is :patch(_, :name(_)))
  expect visible.any(move => move.step is :patch(_, :revealed_at(_)))
  expect visible.any(move => move.step is :patch(_, :pinned_color(_)))
  expect visible.any(move => move.step is :upload(_, _, _))
  expect visible.any(move => move.step is :delete(_, _))
  expect visible.any(move => move.step is :merge(_, _))
  expect visible.any(move => move.step is :split(_, _, _))
}

test "the random changes include each kind that matters to a disguise" {
  moves = all_moves(:disguises)
  for refusal in [Refusal.bad_disguise, Refusal.spoiler] {
    refused = moves.filter(move => move.refusal == refusal)
    expect refused.any(move => move.step is :disguise(_, _))
    expect refused.any(move => move.step is :merge(_, _))
    expect refused.any(
      move => move.step is :patch(id, _) and move.before.speakers[id].disguise_of is not none
    )
  }

  done = moves.filter(move => move.refusal is none)
  expect done.count(
    move => move.step is :merge(from, _)
      and move.before.speakers.any((_, speaker) => speaker.disguise_of == from)
  ) >= 5
  expect done.count(
    move => move.step is :merge(_, into) and move.before.speakers[into].disguise_of is not none
  ) >= 5
  expect done.any(
    move => move.step is :split(from, _, _) and move.before.speakers[from].disguise_of is not none
  )

  // Each of these changes whom a caption is shown as, and then someone's color.
  repaired = done.filter(move => {
    move.changes_who_is_shown()
      and move.after.speakers.any((id, now) => move.before.speakers.get(id)?.color != now.color)
  })

  expect repaired.any(move => move.step is :disguise(_, _))
  expect repaired.any(move => move.step is :patch(_, :revealed_at(_)))
  expect repaired.any(move => move.step is :patch(_, :no_disguise))
}

test "the random changes include each kind that matters to a palette" {
  moves = all_moves(:disguises_and_palettes).filter(move => move.step is :palette(_))
  expect moves.count(move => move.refusal == :not_in_palette) >= 5

  // Each of these changes what viewers see.
  visible = moves.filter(move => move.changes_a_look())
  expect visible.any(move => move.before.palette.all(color => move.after.palette.has(color)))
  expect visible.any(move => move.before.palette.all(color => not move.after.palette.has(color)))
  expect visible.any(move => move.after.speakers.any((_, now) => now.pinned_color is not none))
  expect visible.any(
    move => move.after.captions().any(((_, caption)) => caption.shown_as != caption.speaker)
  )

  // A color is dropped, and the repair then moves someone whose color wasn't.
  expect visible.any(move => {
    kept = move.before.speakers.values().filter(was => move.after.palette.has(was.color))
    kept.size < move.before.speakers.size
      and kept.any(was => move.after.speakers[was.id].color != was.color)
  })
}
