// The routes that create and list series.
import json { Json }
import sql { Row }
import server/db { Page, Tx }
import server/http { Created, SignedIn }
import server/owned
import server/row
import server/verbs { Verbs }
import /src/access
import /src/core/palette { Palette, usual_palette }
import /src/store { EpisodeSize }

pub fn add_routes(edit router: http.Router<Text>) {
  router.change("POST /series", add_series)
  router.read("GET /series", list_series)
  router.query("GET /series/:series_id/episodes", list_episodes)
}

type Title = Text where 1 <= it.char_count() <= 200

data NewSeries is Json { title: Title, palette: Palette = usual_palette }
data Added is Json, Row { id: Int }

fn add_series(caller: SignedIn<Text>, edit tx: Tx, new: NewSeries) -> Created<Added> {
  Created(row.required(tx.execute_one<Added>("""
    insert into {access.all_series(caller)} (title, palette)
    values ({new.title}, {new.palette}::text[]) returning id
    """)))
}

data SeriesView is Json, Row { id: Int, title: Text, palette: Palette, revision: Int }

fn list_series(caller: SignedIn<Text>, paging: owned.Wanted<100>) -> Page<SeriesView> {
  db.page<SeriesView>(access.all_series(caller), "id", paging.page())
}

data EpisodeList is Json { items: List<EpisodeSize> }

fn list_episodes(caller: SignedIn<Text>, edit tx: Tx, series_id: Int) -> EpisodeList {
  head = store.find(edit tx, caller, series_id)
  EpisodeList { items: store.episode_sizes(edit tx, head) }
}
