// The page or the count that a viewer gets for a region's cover.
import error
import json { Json }
import server/http { Request }
import ./covers { Cover, Fit }
import ./cursors { cursor_of, read_cursor }
import ./grid { Margin, Tile, Zoom }
import ./polygons { Polygon }
import ./regions
import ./shapes

// Which of a region's covers a viewer wants.
pub data CoverOptions { fit: Fit = :box, margin: Margin = 0 }
pub CoverOptions is http.Query

fn cover_for(polygon: Polygon, zoom: Zoom, options: CoverOptions) -> Cover {
  claim identical(result, Cover.of(polygon, zoom, options.fit).with_margin(options.margin))

  Cover.of(polygon, zoom, options.fit).with_margin(options.margin)
}

pub data Paging { from: Text?, limit: Size }

// `columns` counts those of the whole cover, and `next` is the `from` of the following page.
pub data TilePage<T> { columns: Int, tiles: List<T>, next: Text? }
pub TilePage<T: Json> is Json { writes_null = true }

pub fn page_of_region(
  request: Request,
  id: Str,
  zoom: Zoom,
  options: CoverOptions,
  paging: Paging,
) -> TilePage<Tile> {
  claim if succeeds and options.fit is :box {
    any regions.find(_, asked) returned region {
      asked == id and is_page_of(result, cover_for(region.polygon, zoom, options), paging)
    }
  }

  // A proof can't follow a result back out of `compute`, so for a shape it ends at what's listed.
  claim before page_of(cover, paged) {
    any regions.find(_, asked) returned region {
      asked == id and identical(cover, cover_for(region.polygon, zoom, options)) and paged == paging
    }
  }

  polygon = regions.find(request, id).polygon
  match options.fit {
    :box => page_of(cover_for(polygon, zoom, options), paging)

    // This can take long enough to hold up other viewers.
    :shape => request.compute(() => page_of(cover_for(polygon, zoom, options), paging))
  }
}

fn page_of(cover: Cover, paging: Paging) -> TilePage<Tile> {
  claim succeeds == (paging.from is not some(cursor) or read_cursor(cover, cursor) is not none)
  claim if succeeds { is_page_of(result, cover, paging) }

  var start: Tile? = none
  if paging.from is some(cursor) {
    start = read_cursor(cover, cursor)
      else fail error.bad_request("`from` isn't one of these tiles", code: "bad_cursor")
  }

  page = cover.page(start, paging.limit)
  TilePage { columns: cover.columns.count, tiles: page.tiles, next: page.next.map(cursor_of) }
}

spec fn is_page_of(reply: TilePage<Tile>, cover: Cover, paging: Paging) -> Bool {
  start = if paging.from is some(cursor) { read_cursor(cover, cursor) } else { none }
  page = cover.page(start, paging.limit)
  reply.tiles == page.tiles
    and reply.next == page.next.map(cursor_of)
    and reply.columns == cover.columns.count
}

pub data TileCount { columns: Int, tiles: Int }
pub TileCount is Json

pub fn count_of(polygon: Polygon, zoom: Zoom, options: CoverOptions) -> TileCount {
  claim if succeeds {
    result.tiles == cover_for(polygon, zoom, options).size()
      and result.columns == cover_for(polygon, zoom, options).columns.count
  }

  claim if options.fit is :box { succeeds }

  // The margin is added afterward, since it has no say in which counts are refused.
  fitted = Cover.of(polygon, zoom, options.fit)
  if options.fit is :shape
      and shapes.is_too_much_to_count(polygon.outline().travel(), fitted.columns) {
    fail error.new(
      422,
      "this shape is too much work to count, so try a lower zoom",
      code: "too_much_to_count",
    )
  }

  cover = fitted.with_margin(options.margin)
  TileCount { columns: cover.columns.count, tiles: cover.count() }
}
