import random
import ./exact { Arc }
import ./globe { Point }
import ./model {
  column_at, edges_of, random_point, random_ring, random_scale, random_small_ring, row_at,
}
import ./sample_covers { cover_of, places_by_pages, places_of }
import ./touching { Ground }

test "a lane across the seam is covered at both ends of the map, and not between" {
  lane = [(140.0, 10.0), (-140.0, 10.0), (-140.0, 11.0), (140.0, 11.0)]
  expect places_of(cover_of(lane, 3)) == [(7, 3), (0, 3)]
}

test "a bulge takes tiles in a row that no corner is in" {
  // Row 3 ends at 40.98 degrees north.
  expect places_of(cover_of([(1.0, 40.0), (44.0, 40.0), (20.0, 30.0)], 3)) == [(4, 2), (4, 3)]
}

test "a lane that goes more than once round the world has each tile once" {
  spiral = [(0.0, 1.0), (150.0, 2.0), (-60.0, 3.0), (90.0, 4.0), (-60.0, 4.0), (150.0, 3.0)]
  expect places_of(cover_of(spiral, 2)) == [(2, 1), (3, 1), (0, 1), (1, 1)]
}

test "the rows between two pieces in one column are left out" {
  fork = [(170.0, 1.0), (-179.0, 1.0), (175.0, 30.0), (-179.0, 60.0), (170.0, 60.0)]
  expect places_of(cover_of(fork, 3)) == [(7, 2), (7, 3), (0, 2), (0, 3)]
  expect places_of(cover_of(fork, 4)).filter(tile => tile.0 == 0) == [(0, 4), (0, 7)]
}

test "a tile that only the last millimetres before the seam are on is in the cover" {
  // The first edge meets the seam 3.4 ticks from the equator, and a row ends at 3.35.
  side = each(1.0, -1.0)
  sliver = [(179.9999998, 0.0), (-179.9999992, side * 0.0000017), (-179.9999992, 0.0)]
  rows = if side > 0.0 { [(1 << 29) - 2, (1 << 29) - 1] } else { [1 << 29, (1 << 29) + 1] }
  last_column = (1 << 30) - 1
  expect places_of(cover_of(sliver, 30, each(Fit.all))).filter(tile => tile.0 == last_column)
    == rows.map(row => (last_column, row))
}

test "an edge that meets the seam on the equator doesn't take the row beyond it" {
  lat = each(0.0000001, 5.0, 37.0)
  bow_tie = [(170.0, lat), (-170.0, -lat), (-170.0, 0.0), (170.0, 0.0)]
  expect places_of(cover_of(bow_tie, 1)) == [(1, 0), (0, 1)]
}

test "a spike along a cut is in the cover, even at the region's eastern end" {
  mast = [(175.0, 1.0), (-175.0, 1.0), (180.0, 4.0), (180.0, 50.0), (180.0, 4.0)]
  expect places_of(cover_of(mast, 3, each(Fit.all))) == [(7, 3), (0, 2), (0, 3)]

  at_the_end = [(170.0, 1.0), (-90.0, 2.0), (0.0, 1.0), (0.0, -9.0), (0.0, 1.0), (-90.0, 1.0)]
  expect places_of(cover_of(at_the_end, 2, each(Fit.all)))
    == [(3, 1), (0, 1), (1, 1), (2, 1), (2, 2)]
}

test "a corner on a pole is covered between its edges' meridians, whatever its own longitude" {
  expect places_of(cover_of([(-50.0, 89.9), (20.0, 90.0), (-40.0, 89.8)], 3)) == [(2, 0), (3, 0)]
}

test "a shape follows an edge's bulge" {
  band = [(-60.0, 60.0), (60.0, 60.0), (60.0, 61.0), (-60.0, 61.0)]
  expect places_of(cover_of(band, 4)).size == 18
  expect places_of(cover_of(band, 4, :shape))
    == [(5, 3), (5, 4), (6, 3), (7, 2), (7, 3), (8, 2), (8, 3), (9, 3), (10, 3), (10, 4)]
}

test "a shape round a pole holds that pole" {
  cap = [(10.0, 65.0), (130.0, 65.0), (-110.0, 65.0)]
  box = places_of(cover_of(cap, 3))
  shape = places_of(cover_of(cap, 3, :shape))
  expect box.size == 24 and shape.size == 19
  expect shape == box.filter(((x, y)) => y <= 1 or (y == 2 and x is 1 | 4 | 6))
}

test "what's beyond the map's top is on its top row, at the longitudes where it lies" {
  arm = [(10.0, 70.0), (20.0, 70.0), (20.0, 87.0), (100.0, 87.0), (100.0, 88.0), (10.0, 88.0)]
  expect places_of(cover_of(arm, 3)).size == 6
  expect places_of(cover_of(arm, 3, :shape)) == [(4, 0), (4, 1), (5, 0), (6, 0)]
}

test "ground that's wound round twice is inside, but once each way cancels" {
  var loops: List<(F64, F64)> = [
    (-50.0, -50.0),
    (50.0, -50.0),
    (50.0, 50.0),
    (-50.0, 50.0),
    (-50.0, -50.0),
  ]
  loops.extend([(-30.0, -30.0), (30.0, -30.0), (30.0, 30.0), (-30.0, 30.0), (-30.0, -30.0)])
  box = places_of(cover_of(loops, 4))
  expect box.size == 48 and box.all(((x, y)) => 5 <= x <= 10 and 4 <= y <= 11)

  twice = places_of(cover_of(loops, 4, :shape))
  expect twice.size == 44 and twice == box.filter(((x, y)) => not (x is 5 | 10 and y is 4 | 11))

  loops.swap(6, 8)
  canceled = places_of(cover_of(loops, 4, :shape))
  expect canceled.size == 40
    and canceled == twice.filter(((x, y)) => not (x is 7 | 8 and y is 7 | 8))
}

test "a shape whose edges are on tiles' borders takes no tile that its box doesn't" {
  octant = [(0.0, 0.0), (90.0, 0.0), (0.0, 90.0)]
  expect places_of(cover_of(octant, 2, :shape)) == [(2, 0), (2, 1)]
}

test "a page of the deepest zoom costs no more than its own tiles" {
  cover = cover_of([(0.0, 10.0), (120.0, 10.0), (-120.0, 10.0)], 30, each(Fit.all))
  expect cover.columns.count == 1 << 30
  expect cover.page(none, 2).next == Tile { z: 30, x: 0, y: 2 }
}

test "pages of any size hold each tile of the cover once" (seed: u64) {
  var rng = random.new(seed)
  zoom = rng.below(5)
  polygon = Polygon.of(random_ring(edit rng)) catch _ { return }
  fit = each(Fit.all)
  (cover, ground) = (Cover.of(polygon, zoom, fit), Ground(polygon))
  listed = places_by_pages(cover, edit rng, largest_page: 9)

  for x in 0..1 << zoom {
    for y in 0..1 << zoom {
      tile = Tile { z: zoom, x, y }
      is_listed = match fit {
        :box => cover.is_under_box(x, y)
        :shape => ground.touches(tile) else (cover.is_under_box(x, y) and cover.has(tile))
      }

      expect listed.count(place => place == (x, y)) == Int(is_listed)
        and cover.has(tile) == is_listed
    }
  }

  expect Set.of(listed.map(place => place.0)).size == cover.columns.count
  expect cover.count() == listed.size
}

test "a count is as many as are listed, when a cover has hundreds of columns" (seed: u64) {
  var rng = random.new(seed)
  polygon = Polygon.of(random_ring(edit rng)) catch _ { return }
  cover = Cover.of(polygon, rng.between(6, 8), each(Fit.all))
  expect cover.count() == cover.page(none, 1 << 16).tiles.size
}

// A place on a border may be on the tile at either side.
fn Cover.shows(self, place: model.Vector) -> Bool {
  across = 1 << @columns.zoom

  // A pole has no longitude of its own, so any tile in the row at that edge shows it.
  if place.x.hypot(place.y) < 1e-14 {
    y = if place.z > 0.0 { 0 } else { across - 1 }
    return @blocks.any(block => {
      [block.columns.first, block.columns.last].any(x => @has(Tile { z: @columns.zoom, x, y }))
    })
  }

  x = column_at(place.lon(), @columns.zoom)
  y = row_at(place.lat(), @columns.zoom)
  [(-1e-4, -1e-4), (-1e-4, 1e-4), (1e-4, -1e-4), (1e-4, 1e-4)].any(((dx, dy)) => {
    column = (x + dx).floor().to_int() else panic("a number")
    row = (y + dy).floor().to_int_clamped(0, across - 1)
    @has(Tile { z: @columns.zoom, x: column.floor_mod(across), y: row })
  })
}

test "every point of a polygon's edges is on a tile of its cover" (seed: u64) {
  var rng = random.new(seed)
  corners = List.filled_by(3 + rng.below(5), _ => random_point(edit rng))
  cover = Cover.of(Polygon.of(corners), rng.below(13), each(Fit.all))
  for (from, to) in edges_of(corners) {
    expect Arc(from, to).walk(50).all(place => cover.shows(place))
  }
}

test "every point inside a piece is on a tile of the cover" (seed: u64) {
  var rng = random.new(seed)
  polygon = Polygon.of(random_ring(edit rng)) catch _ { return }
  cover = Cover.of(polygon, rng.below(13), :box)
  for piece in cutting.cut(polygon) {
    for _ in 0..40 {
      point = random_point(edit rng)
      if model.winding(piece.corners, point) != 0 { expect cover.shows(model.vector_of(point)) }
    }
  }
}

test "every point that the pieces wind round, all told, is on a tile of the shape cover" (
  seed: u64,
) {
  var rng = random.new(seed)
  polygon = Polygon.of(random_ring(edit rng)) catch _ { return }
  (cover, pieces) = (Cover.of(polygon, rng.below(31), :shape), cutting.cut(polygon))
  for _ in 0..40 {
    point = random_point(edit rng)
    if pieces.sum(piece => model.winding(piece.corners, point)) != 0 {
      expect cover.shows(model.vector_of(point))
    }
  }
}

test "every point of a small region's edges is on a tile of its cover, at a deep zoom" (seed: u64) {
  var rng = random.new(seed)
  corners = random_small_ring(edit rng, reach: random_scale(edit rng, 6))
  polygon = Polygon.of(corners) catch _ { return }
  places = edges_of(corners).flat_map(((from, to)) => Arc(from, to).walk(20))
  fit = each(Fit.all)
  for zoom in [13 + rng.below(17), 30] {
    cover = Cover.of(polygon, zoom, fit)
    expect places.all(place => cover.shows(place))
  }
}

// A run of empty columns could also keep a page busy for minutes.
test "a shape's boxes take none of its tiles away, and leave no column empty, at any zoom" (
  seed: u64,
) {
  var rng = random.new(seed)
  corners = if rng.chance(0.7) {
    random_ring(edit rng)
  } else {
    model.random_long_triangle(edit rng)
  }

  polygon = Polygon.of(corners) catch _ { return }
  zoom = [rng.below(30), 30][rng.below(2)]
  (cover, ground) = (Cover.of(polygon, zoom, :shape), Ground(polygon))
  for place in edges_of(polygon.corners).flat_map(((from, to)) => Arc(from, to).walk(3)) {
    x = column_at(place.lon(), zoom).to_int_clamped(0, (1 << zoom) - 1)
    tile = Tile { z: zoom, x, y: row_at(place.lat(), zoom).to_int_clamped(0, (1 << zoom) - 1) }
    if ground.touches(tile) == true { expect cover.has(tile) }
  }

  count = cover.columns.count
  for position in [0, count - 1] + List.filled_by(20, _ => Int(rng.below(count))) {
    expect cover.column_at(position).rows.count() > 0
  }
}

// Returns the columns from a small ring's western corner to its eastern one, one by one.
fn plain_columns(corners: [Point], zoom: Zoom) -> List<Int> {
  (half, full, across) = (i128(1_800_000_000), i128(3_600_000_000), i128(1 << zoom))
  lons = corners.filter(corner => not corner.is_pole()).map(corner => i128(corner.lon) + half)
  unwrapped = lons.map(lon => lons[0] + (lon - lons[0] + full + half) % full - half + full).sorted()

  var column = unwrapped[0] * across / full, columns: List<Int> = [Int(column % across)]
  while (column + 1) * full < unwrapped[unwrapped.size - 1] * across {
    column += 1
    columns.push_unique(Int(column % across))
  }

  columns
}

test "a small region's list has each column of its span, and no row that it doesn't reach" (
  seed: u64,
) {
  var rng = random.new(seed)
  zoom = rng.between(13, 30)
  corners = random_small_ring(edit rng, reach: rng.between(1, 12) << (30 - zoom))
  cover = Cover.of(Polygon.of(corners) catch _ { return }, zoom, each(Fit.all))
  page = cover.page(none, 100_000)
  expect page.next is none and cover.count() == page.tiles.size

  var columns = page.tiles.map(tile => tile.x)
  columns.dedup()
  expect columns == plain_columns(corners, zoom) and columns.size == cover.columns.count

  // A box is rounded outward, and a cut moves an edge by up to a tick before that.
  lats = edges_of(corners).flat_map(((from, to)) => Arc(from, to).walk(1)).map(place => place.lat())
  top = row_at((lats.max() else panic("it has edges")) + 2e-7, zoom)
  bottom = row_at((lats.min() else panic("it has edges")) - 2e-7, zoom)
  expect page.tiles.all(tile => top < F64(tile.y + 1) and F64(tile.y) < bottom)
}
