// The routes for tiles.
import error
import format { Flat }
import json { Json }
import settings
import tasks
import server/http { Anyone, Request, Response }
import server/verbs { Verbs }
import ./allowance { Allowance }
import ./cover_replies { CoverOptions, Paging, TileCount, TilePage, count_of, page_of_region }
import ./grid { Tile, Zoom }
import ./pictures { Image }
import ./regions
import ./upstream { TileCache }

pub fn add_routes(edit router: http.Router<()>) {
  // The costliest shapes take longer than a request is usually allowed.
  router.with(http.Options { cpu: 2s }, group => {
    group.read("GET /regions/:id/cover/:zoom", list_cover)
    group.read("GET /regions/:id/count/:zoom", count_cover)
  })

  // These wait for the upstream, and a page of the largest tiles is 45 MB of JSON.
  router.with(http.Options { time_limit: 30s, cpu: 1s }, group => {
    group.read("GET /regions/:id/tiles/:zoom", fetch_cover)
    group.read("GET /tiles/:z/:x/:y", show_tile)
  })
}

// Tells a viewer who's refused tiles when the upstream can next be called. The header is set here,
// since `error.with_retry_after` says a day at most.
pub fn errors(request: Request, failure: error.Error) -> Response {
  response = http.coded_errors(request, failure)
  if failure.status != 503 or not request.route().contains("/tiles/") { return response }

  wait = Allowance.time_until_room()
  if wait == 0s { return response }
  response.header("retry-after", "{wait.round_up(1s).seconds()}")
}

fn show_tile(_: Anyone, z: Int, x: Int, y: Int) -> Response {
  image = error.found(image_of(error.found(Tile.at(z, x, y))))
  http.bytes(200, image.content_type, image.data)
}

fn image_of(tile: Tile) -> Image? { settings.Given<TileCache>.get().image(tile) }

// These are read as one record, so that all of their fields are checked together and in this order.
data PageQuery<P> { options: Flat<CoverOptions>, paging: Flat<P> }
PageQuery<P: http.Query> is http.Query

type ListSize = Int where 1 <= it <= 1000
data ListPaging is http.Query { from: Text? = none, limit: ListSize = 1000 }

fn list_cover(
  _: Anyone,
  request: Request,
  id: Str,
  zoom: Zoom,
  query: PageQuery<ListPaging>,
) -> TilePage<Tile> {
  ListPaging { from, limit } = query.paging.value
  page_of_region(request, id, zoom, query.options.value, Paging { from, limit })
}

fn count_cover(
  _: Anyone,
  request: Request,
  id: Str,
  zoom: Zoom,
  options: CoverOptions,
) -> TileCount {
  polygon = regions.find(request, id).polygon
  request.compute(() => count_of(polygon, zoom, options))
}

type BatchSize = Int where 1 <= it <= 32
data BatchPaging is http.Query { from: Text? = none, limit: BatchSize = 16 }

// `image` is null if the upstream has no such tile.
data FetchedTile { z: Int, x: Int, y: Int, image: Image? }
FetchedTile is Json { writes_null = true }

// If one tile can't be fetched, the whole page fails. Those that did arrive are in the cache, so
// asking again gets further.
fn fetch_cover(
  _: Anyone,
  request: Request,
  id: Str,
  zoom: Zoom,
  query: PageQuery<BatchPaging>,
) -> TilePage<FetchedTile> {
  BatchPaging { from, limit } = query.paging.value
  page = page_of_region(request, id, zoom, query.options.value, Paging { from, limit })

  // A page takes only a few places in the line for the upstream, so other viewers get their turns.
  tiles = tasks.map(page.tiles, max_tasks: 4, tile => {
    FetchedTile { z: tile.z, x: tile.x, y: tile.y, image: image_of(tile) }
  })

  TilePage { columns: page.columns, tiles, next: page.next }
}
