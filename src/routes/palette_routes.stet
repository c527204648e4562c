// The route that changes a series' palette.
import json { Json }
import server/db { Tx }
import server/http
import server/verbs { Verbs }
import /src/access { Editor }
import /src/core/palette { Palette }
import /src/store { Saved }
import ./refusals

pub fn add_routes(edit router: http.Router<Text>) {
  router.change("PATCH /series/:series_id", change_palette)
}

data NewPalette is Json { palette: Palette }

fn change_palette(editor: Editor, edit tx: Tx, series_id: Int, new: NewPalette) -> Saved {
  locked = store.lock(edit tx, editor.caller, series_id)
  after = refusals.explained(() => locked.series.with_palette(new.palette))
  store.save_palette(edit tx, editor, locked, after)
}
