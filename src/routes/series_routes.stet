// The routes that create and list series, and change a series' palette.
import json { Json }
import sql { Row }
import server/db { Page, Tx }
import server/http { Created, SignedIn }
import server/owned
import server/row
import server/verbs { Verbs }
import /src/access { Editor }
import /src/core/palette { Palette, usual_palette }
import /src/store { Saved }
import ./refusals

pub fn add_routes(edit router: http.Router<Text>) {
  router.change("POST /series", add_series)
  router.read("GET /series", list_series)
  router.with(http.Options { cpu: store.series_cpu }, group => {
    group.change("PATCH /series/:series_id", change_palette)
  })
}

type Title = Text where 1 <= it.char_count() <= 200

data NewSeries is Json { title: Title, palette: Palette = usual_palette }
data Added is Json, Row { id: Int }

fn add_series(caller: SignedIn<Text>, edit tx: Tx, new: NewSeries) -> Created<Added> {
  Created(row.required(tx.execute_one<Added>("""
    insert into {access.all_series(caller)} (title, palette)
    values ({new.title}, {new.palette}::text[]) returning id
    """)))
}

data SeriesView is Json, Row { id: Int, title: Text, palette: Palette, revision: Int }

fn list_series(caller: SignedIn<Text>, paging: owned.Wanted<100>) -> Page<SeriesView> {
  db.page<SeriesView>(access.all_series(caller), "id", paging.page())
}

data NewPalette is Json { palette: Palette }

fn change_palette(editor: Editor, edit tx: Tx, series_id: Int, new: NewPalette) -> Saved {
  locked = store.lock(edit tx, editor.caller, series_id)
  after = refusals.explained(() => locked.series.with_palette(new.palette))
  store.save_palette(edit tx, editor, locked, after)
}
