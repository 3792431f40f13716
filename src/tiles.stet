// The routes for tiles.
import error
import json { Json }
import settings
import tasks
import server/http { Anyone, Request, Response }
import server/verbs { Verbs }
import ./allowance { Allowance }
import ./covers { Cover, Fit }
import ./cursors { cursor_of, read_cursor }
import ./grid { Margin, Tile, Zoom }
import ./pictures { Image }
import ./polygons { Polygon }
import ./regions
import ./shapes
import ./upstream { TileCache }

pub fn add_routes(edit router: http.Router<()>) {
  // The costliest shapes take longer than a request is usually allowed.
  router.with(http.Options { cpu: 2s }, group => {
    group.read("GET /regions/:id/cover/:zoom", list_cover)
    group.read("GET /regions/:id/count/:zoom", count_cover)
  })

  // These wait for the upstream, and a page of the largest tiles is 45 MB of JSON.
  router.with(http.Options { time_limit: 30s, cpu: 1s }, group => {
    group.read("GET /regions/:id/tiles/:zoom", fetch_cover)
    group.read("GET /tiles/:z/:x/:y", show_tile)
  })
}

// Tells a viewer who's refused tiles when the upstream can next be called. The header is set here,
// since `error.with_retry_after` says a day at most.
pub fn errors(request: Request, failure: error.Error) -> Response {
  response = http.coded_errors(request, failure)
  if failure.status != 503 or not request.route().contains("/tiles/") { return response }

  wait = Allowance.time_until_room()
  if wait == 0s { return response }
  response.header("retry-after", "{wait.round_up(1s).seconds()}")
}

fn show_tile(_: Anyone, z: Int, x: Int, y: Int) -> Response {
  image = error.found(image_of(error.found(Tile.at(z, x, y))))
  http.bytes(200, image.content_type, image.data)
}

fn image_of(tile: Tile) -> Image? { settings.Given<TileCache>.get().image(tile) }

type ListSize = Int where 1 <= it <= 1000

data WantedList is http.Query {
  fit: Fit = :box,
  margin: Margin = 0,
  from: Text? = none,
  limit: ListSize = 1000,
}

// `columns` counts those of the whole cover, and `next` is the `from` of the following page.
data TilePage<T> { columns: Int, tiles: List<T>, next: Text? }
TilePage<T: Json> is Json { writes_null = true }

fn list_cover(
  _: Anyone,
  request: Request,
  id: Str,
  zoom: Zoom,
  wanted: WantedList,
) -> TilePage<Tile> {
  page_of_cover(request, id, zoom, wanted.fit, wanted.margin, wanted.from, wanted.limit)
}

data WantedCount is http.Query { fit: Fit = :box, margin: Margin = 0 }
data TileCount is Json { columns: Int, tiles: Int }

fn count_cover(_: Anyone, request: Request, id: Str, zoom: Zoom, wanted: WantedCount) -> TileCount {
  polygon = regions.find(request, id).polygon
  request.compute(() => count_of(polygon, zoom, wanted.fit, wanted.margin))
}

fn count_of(polygon: Polygon, zoom: Zoom, fit: Fit, margin: Margin) -> TileCount {
  claim if succeeds {
    result.tiles == Cover.of(polygon, zoom, fit).with_margin(margin).size()
      and result.columns == Cover.of(polygon, zoom, fit).with_margin(margin).columns.count
  }

  claim if fit is :box { succeeds }

  fitted = Cover.of(polygon, zoom, fit)
  if fit is :shape and shapes.is_too_much_to_count(polygon.outline().travel(), fitted.columns) {
    fail error.new(
      422,
      "this shape is too much work to count, so try a lower zoom",
      code: "too_much_to_count",
    )
  }

  cover = fitted.with_margin(margin)
  TileCount { columns: cover.columns.count, tiles: cover.count() }
}

type BatchSize = Int where 1 <= it <= 32

data WantedBatch is http.Query {
  fit: Fit = :box,
  margin: Margin = 0,
  from: Text? = none,
  limit: BatchSize = 16,
}

// `image` is null if the upstream has no such tile.
data FetchedTile { z: Int, x: Int, y: Int, image: Image? }
FetchedTile is Json { writes_null = true }

// If one tile can't be fetched, the whole page fails. Those that did arrive are in the cache, so
// asking again gets further.
fn fetch_cover(
  _: Anyone,
  request: Request,
  id: Str,
  zoom: Zoom,
  wanted: WantedBatch,
) -> TilePage<FetchedTile> {
  page = page_of_cover(request, id, zoom, wanted.fit, wanted.margin, wanted.from, wanted.limit)

  // A page takes only a few places in the line for the upstream, so other viewers get their turns.
  tiles = tasks.map(page.tiles, max_tasks: 4, tile => {
    FetchedTile { z: tile.z, x: tile.x, y: tile.y, image: image_of(tile) }
  })

  TilePage { columns: page.columns, tiles, next: page.next }
}

fn page_of_cover(
  request: Request,
  id: Str,
  zoom: Zoom,
  fit: Fit,
  margin: Margin,
  from: Text?,
  limit: Size,
) -> TilePage<Tile> {
  claim if succeeds and fit is :box {
    any regions.find(_, asked) returned region {
      asked == id
        and is_page_of(result, Cover.of(region.polygon, zoom, fit).with_margin(margin), from, limit)
    }
  }

  // A proof can't follow a result back out of `compute`, so for a shape it ends at what's listed.
  claim before page_of(cover, start, size) {
    any regions.find(_, asked) returned region {
      asked == id
        and identical(cover, Cover.of(region.polygon, zoom, fit).with_margin(margin))
        and start == from
        and size == limit
    }
  }

  polygon = regions.find(request, id).polygon
  match fit {
    :box => page_of(Cover.of(polygon, zoom, fit).with_margin(margin), from, limit)

    // This can take long enough to hold up other viewers.
    :shape =>
      request.compute(() => page_of(Cover.of(polygon, zoom, fit).with_margin(margin), from, limit))
  }
}

fn page_of(cover: Cover, from: Text?, limit: Size) -> TilePage<Tile> {
  claim succeeds == (from is not some(cursor) or read_cursor(cover, cursor) is not none)
  claim if succeeds { is_page_of(result, cover, from, limit) }

  var start: Tile? = none
  if from is some(cursor) {
    start = read_cursor(cover, cursor)
      else fail error.bad_request("`from` isn't one of these tiles", code: "bad_cursor")
  }

  page = cover.page(start, limit)
  TilePage { columns: cover.columns.count, tiles: page.tiles, next: page.next.map(cursor_of) }
}

spec fn is_page_of(reply: TilePage<Tile>, cover: Cover, from: Text?, limit: Size) -> Bool {
  start = if from is some(cursor) { read_cursor(cover, cursor) } else { none }
  page = cover.page(start, limit)
  reply.tiles == page.tiles
    and reply.next == page.next.map(cursor_of)
    and reply.columns == cover.columns.count
}
