// The routes that create and list series.
import json { Json }
import sql { Row }
import server/db { Tx }
import server/http { Created, SignedIn }
import server/row
import server/verbs { Verbs }
import /src/access
import /src/core/palette { Palette, usual_palette }

pub fn add_routes(edit router: http.Router<Text>) { router.change("POST /series", add_series) }

type Title = Text where 1 <= it.char_count() <= 200

data NewSeries is Json { title: Title, palette: Palette = usual_palette }
data Added is Json, Row { id: Int }

fn add_series(caller: SignedIn<Text>, edit tx: Tx, new: NewSeries) -> Created<Added> {
  Created(row.required(tx.execute_one<Added>("""
    insert into {access.all_series(caller)} (title, palette)
    values ({new.title}, {new.palette}::text[]) returning id
    """)))
}
