// Makes covers for tests, and reads their pages.
import random
import ./covers { Cover, Fit }
import ./grid { Margin, Zoom }
import ./model { ring }
import ./polygons { Polygon }

// A tile's column and row.
pub type Place = (Int, Int)

pub fn cover_of(positions: [(F64, F64)], zoom: Zoom, fit: Fit = :box, margin: Margin = 0) -> Cover {
  Cover.of(Polygon.of(ring(positions)), zoom, fit).with_margin(margin)
}

pub fn places_of(cover: Cover) -> List<Place> {
  cover.page(none, 1 << 20).tiles.map(tile => (tile.x, tile.y))
}

// Follows `next` from a first page of one tile, with a random limit for each of the others.
pub fn places_by_pages(cover: Cover, edit rng: random.Rng, largest_page: Int) -> List<Place> {
  var page = cover.page(none, 1), tiles = copy page.tiles
  while page.next is some(from) {
    expect cover.has(from)
    page = cover.page(from, 1 + rng.below(largest_page))
    tiles.extend(page.tiles)
  }

  expect tiles.all(tile => tile.z == cover.columns.zoom)
  tiles.map(tile => (tile.x, tile.y))
}
