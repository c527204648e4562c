// The routes that add, list and edit a series' speakers.
import error
import json { Json }
import server/db { Tx }
import server/http { Created, SignedIn }
import server/verbs { Verbs }
import /src/access { Editor }
import /src/core/palette { Color }
import /src/core/script { Position, SpeakerId }
import /src/core/series { Identity }
import /src/core/speakers { Speaker }
import /src/core/spelling { Label }
import /src/store { Saved }
import ./refusals

pub fn add_routes(edit router: http.Router<Text>) {
  router.with(http.Options { cpu: store.series_cpu }, group => {
    group.change("POST /series/:series_id/speakers", add_speaker)
    group.query("GET /series/:series_id/speakers", list_speakers)
    group.change("PATCH /series/:series_id/speakers/:id", edit_speaker)
  })
}

data Added is Json { id: SpeakerId }

fn add_speaker(
  caller: SignedIn<Text>,
  edit tx: Tx,
  series_id: Int,
  new: Identity,
) -> Created<Added> {
  locked = store.lock(edit tx, caller, series_id)
  _ = store.save(edit tx, caller, locked, refusals.explained(() => locked.series.with_speaker(new)))
  Created(Added { id: locked.series.next_speaker })
}

pub data SpeakerView {
  id: SpeakerId,
  alias: Text,
  name: Text?,
  revealed_at: Position?,
  color: Color,
  pinned_color: Color?,
  disguise_of: SpeakerId?,
}

pub SpeakerView is Json { writes_null = true }

pub fn SpeakerView.of(id: SpeakerId, speaker: Speaker) -> SpeakerView {
  Speaker { alias, name, revealed_at, color, disguise_of, .. } = speaker
  pinned_color = speaker.pinned_color()
  SpeakerView { id, alias, name, revealed_at, color, pinned_color, disguise_of }
}

data SpeakerList is Json { items: List<SpeakerView> }

fn list_speakers(caller: SignedIn<Text>, edit tx: Tx, series_id: Int) -> SpeakerList {
  head = store.find(edit tx, caller, series_id)
  SpeakerList { items: store.load_cast(edit tx, head).map(SpeakerView.of) }
}

data Editable is Json {
  alias: Label,
  name: Label?,
  revealed_at: Position?,
  pinned_color: Color?,
  // A patch finds this left out, and not the speaker's own, so whatever is here was sent.
  disguise_of: SpeakerId?? = none,
}

fn edit_speaker(
  editor: Editor,
  edit tx: Tx,
  series_id: Int,
  id: SpeakerId,
  patch: http.Patch<Editable>,
) -> Saved {
  locked = store.lock(edit tx, editor.caller, series_id)
  current = error.found(locked.series.cast.get(id))
  Editable { alias, name, revealed_at, pinned_color, disguise_of } = patch.applied_to(Editable {
    alias: current.alias,
    name: current.name,
    revealed_at: current.revealed_at,
    pinned_color: current.pinned_color(),
  })

  ends_disguise = match disguise_of {
    none => false
    some(none) => true
    some(some(_)) =>
      fail error.bad_request("`disguise_of` can only be null. To make a disguise, propose one.")
  }

  identity = Identity { alias, name, revealed_at }
  after = refusals.explained(
    () => locked.series.with_edited_speaker(id, identity, pinned_color, ends_disguise)
  )
  store.save_edit(edit tx, editor, locked, after, edited: id)
}
