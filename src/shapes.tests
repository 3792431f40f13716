import random
import ./exact { Arc }
import ./globe { Point }
import ./grid { Tile }
import ./model { edges_of, random_ring, random_scale, random_small_ring, ring }
import ./polygons { Polygon }
import ./touching { Ground }

fn rows_of(positions: [(F64, F64)], zoom: Zoom, x: Int) -> List<(Int, Int)> {
  shape = Shape.of(Polygon.of(ring(positions)).outline(), zoom)
  shape.rows_in(x).spans.map(span => (span.first, span.last))
}

test "a column has a gap where it passes through a bay" {
  bay = [
    (-20.0, 60.0),
    (20.0, 60.0),
    (20.0, 57.0),
    (-10.0, 57.0),
    (-10.0, 3.0),
    (20.0, 3.0),
    (-20.0, 1.0),
  ]
  expect rows_of(bay, 4, 7) == [(4, 7)] and rows_of(bay, 4, 8) == [(4, 4), (7, 7)]
}

test "a spike with no width counts, and one on a border is in the columns at both sides" {
  mast = [(175.0, 1.0), (-175.0, 1.0), (180.0, 4.0), (180.0, 50.0), (180.0, 4.0)]
  expect rows_of(mast, 3, each(7, 0)) == [(2, 3)]
}

test "an edge that's a tick from a meridian is split between columns where it really crosses" {
  // This column's eastern border is 0.35 of the way from 3 ticks to 4. The edge's tangent goes
  // evenly from 0 to 1, so it's at 19.43 degrees there, and only a few microns away at 19.47.
  steep = [(0.0000003, 0.0), (0.0000004, 45.0), (1.0, 45.0)]
  [(top, _)] = rows_of(steep, 30, 1 << 29) else panic("it has one span")
  expect model.row_at(19.47, 30) < F64(top) < model.row_at(19.43, 30)
}

test "every tile of a small map agrees with the model" (seed: u64) {
  var rng = random.new(seed)
  polygon = Polygon.of(random_ring(edit rng)) catch _ { return }
  zoom = rng.below(5)
  (shape, ground) = (Shape.of(polygon.outline(), zoom), Ground(polygon))
  for x in 0..1 << zoom {
    rows = shape.rows_in(x)
    for y in 0..1 << zoom {
      if ground.touches(Tile { z: zoom, x, y }) is some(touches) { expect rows.has(y) == touches }
    }
  }
}

test "a crowded column has the rows that its passes would give one by one" (seed: u64) {
  var rng = random.new(seed)
  zoom = rng.below(9)
  passes = List.filled_by(100, _ => {
    lowest = (rng.float() * 7.0 - 3.5).sinh()
    Pass { lowest, highest: lowest + rng.float().powi(8), winding: rng.between(-1, 1) }
  })

  one_by_one = passes.flat_map(pass => strokes_of([pass], zoom))
  expect filled(strokes_of(passes, zoom)) == filled(one_by_one)
}

test "a scribble with crowded columns agrees with the model" (seed: u64) {
  var rng = random.new(seed)

  // Its edges stay in a few lanes, so that there are rows between them.
  corners = List.filled_by(90, at => {
    lane = (at / 30 - 1) * 400_000_000
    model.random_point_near(edit rng, (at % 2) * 600_000_000, lane, 30_000_000)
  })

  polygon = Polygon.of(corners)
  (shape, ground) = (Shape.of(polygon.outline(), 5), Ground(polygon))
  x = rng.between(15, 22)
  rows = shape.rows_in(x)
  for y in 9..23 {
    if ground.touches(Tile { z: 5, x, y }) is some(touches) { expect rows.has(y) == touches }
  }
}

// In the columns around some points of the edges, this checks the tiles beside those points, at the
// ends of each span of rows, and just beyond them.
fn check_along_edges(corners: [Point], zoom: Zoom) {
  polygon = Polygon.of(corners) catch _ { return }
  (shape, ground) = (Shape.of(polygon.outline(), zoom), Ground(polygon))
  for place in edges_of(polygon.corners).flat_map(((from, to)) => Arc(from, to).walk(2)) {
    column = model.column_at(place.lon(), zoom).to_int_clamped()
    row = model.row_at(place.lat(), zoom).to_int_clamped()
    for beside in column - 1..=column + 1 {
      x = beside.floor_mod(1 << zoom)
      rows = shape.rows_in(x)
      ends = rows.spans.flat_map(span => [span.first - 1, span.first, span.last, span.last + 1])
      for y in ends + [row - 1, row, row + 1] {
        tile = Tile.at(zoom, x, y) else continue
        if ground.touches(tile) is some(touches) { expect rows.has(y) == touches }
      }
    }
  }
}

test "a large region agrees with the model at any zoom" (seed: u64) {
  var rng = random.new(seed)
  check_along_edges(random_ring(edit rng), rng.between(5, 30))
}

test "a small region agrees with the model at a deep zoom" (seed: u64) {
  var rng = random.new(seed)
  corners = random_small_ring(edit rng, reach: random_scale(edit rng, 6))
  for zoom in [rng.between(13, 29), 30] { check_along_edges(corners, zoom) }
}

test "edges that are nearly half a circle, or nearly on a meridian, agree with the model" (
  seed: u64,
) {
  var rng = random.new(seed)
  lon = [0, 1_800_000_000, Int(model.random_point(edit rng).lon)][rng.below(3)]
  needle = List.filled_by(4, _ => {
    lat = [Int(model.random_point(edit rng).lat), 900_000_000, -900_000_000][rng.below(5) % 3]
    model.random_point_near(edit rng, lon, lat, random_scale(edit rng, 2))
  })

  for corners in [model.random_long_triangle(edit rng), needle] {
    for zoom in [rng.between(1, 29), 30] { check_along_edges(corners, zoom) }
  }
}

test "a count is refused when its columns and those that its edges cross are over 1,500,000" {
  // At this zoom, a turn is 1,024 columns.
  for (count, is_refused) in [(864, false), (865, true)] {
    columns = Columns.covering(10, Span { first: 1, last: count })
    expect is_too_much_to_count(1464 * full_turn, columns) == is_refused
  }
}
