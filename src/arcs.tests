import math { pi }
import random
import ./exact { Arc }
import ./model { at, random_point, random_point_near, random_scale, vector_of }

fn range_in_degrees(from: Point, to: Point) -> (F64, F64) {
  (south, north) = latitude_range(from, to)
  (to_degrees(south), to_degrees(north))
}

test "an arc bulges toward the nearer pole" {
  // The apex is at atan(sqrt(2)), which is 54.73561032 degrees.
  expect range_in_degrees(at(-45.0, 45.0), at(45.0, 45.0)) == (45.0, 54.7356104)
  expect range_in_degrees(at(135.0, -45.0), at(-135.0, -45.0)) == (-54.7356104, -45.0)
}

test "an arc that never turns back reaches only as far as its ends" {
  expect range_in_degrees(at(0.0, 10.0), at(10.0, 50.0)) == (10.0, 50.0)
  expect range_in_degrees(at(0.0, 0.0), at(170.0, 0.0)) == (0.0, 0.0)
  expect range_in_degrees(at(20.0, -90.0), at(20.0, 90.0)) == (-90.0, 90.0)
}

test "an arc between opposite meridians reaches the pole" {
  expect range_in_degrees(at(0.0, 10.0), at(180.0, 20.0)) == (10.0, 90.0)
}

test "the bulge is found when the ends are a tick from being opposite" {
  expect range_in_degrees(at(0.0, 0.0000001), at(179.9999999, 0.0)) == (0.0, 45.0000001)
}

// The range is the arc's own, rounded outward by a tick or so.
fn check_range(from: Point, to: Point) {
  if model.are_opposite(from, to) { return }  // A polygon with such an edge is refused.
  (south, north) = latitude_range(from, to)
  latitudes = Arc(from, to).walk(20).map(place => place.lat() * 1e7)
  expect latitudes.all(lat => F64(south) - 1e-5 <= lat <= F64(north) + 1e-5)
  expect latitudes.any(lat => lat < F64(south) + 1.02)
  expect latitudes.any(lat => lat > F64(north) - 1.02)
}

test "the range holds every point of the arc" (from: Point, to: Point, seed: u64) {
  check_range(from, to)

  var rng = random.new(seed)
  check_range(random_point(edit rng), random_point(edit rng))
}

test "the range holds where rounding is hardest" (seed: u64) {
  var rng = random.new(seed)
  anywhere = random_point(edit rng)
  for lat in [anywhere.lat, 0, quarter_turn, -quarter_turn] {
    from = random_point_near(edit rng, anywhere.lon, lat, random_scale(edit rng, 8))
    other_ends = [
      (from.lon, Int(from.lat)),                // close by
      (from.lon + half_turn, -from.lat),        // nearly opposite
      (from.lon + half_turn, Int(from.lat)),    // nearly over a pole
      (from.lon + quarter_turn, 0),             // where `from` is nearly the turning point
      (random_point(edit rng).lon, -from.lat),  // nearly opposite too, if `from` is by a pole
    ]

    for (lon, end_lat) in other_ends {
      check_range(from, random_point_near(edit rng, lon, end_lat, random_scale(edit rng, 8)))
    }
  }
}

test "a part of an arc has its bulge only if it reaches the turning point" {
  side = each(1, -1)
  (from, to) = (at(-45.0, F64(side) * 45.0), at(45.0, F64(side) * 45.0))

  // 30 degrees from the apex, the arc is at atan(sqrt(1.5)), which is 50.76847952 degrees.
  for (lon, furthest) in [(-30, 507_684_796), (30, 547_356_104)] {
    expected = if side > 0 { (450_000_000, furthest) } else { (-furthest, -450_000_000) }
    for (south, north) in [
      crossing(from, to, lon * ticks_per_degree).range,
      crossing(to, from, -lon * ticks_per_degree).range,
    ] {
      expect (Int(south), Int(north)) == expected
    }
  }
}

test "a crossing is on the arc, whichever way it runs" (seed: u64) {
  var rng = random.new(seed)
  from = at(90.1 + rng.float() * 89.8, rng.float() * 178.0 - 89.0)
  to = at(-90.1 - rng.float() * 89.8, rng.float() * 178.0 - 89.0)
  on_seam = Point { lon: half_turn, lat: crossing(from, to, half_turn).lat }

  expect vector_of(from).cross(vector_of(to)).dot(vector_of(on_seam)).abs() < 1e-9
  expect crossing(to, from, -half_turn).lat == on_seam.lat
}

test "the area from the equator has a sign" {
  // This arc, the equator and a meridian make a triangle with angles of 45, 90 and 90 degrees.
  expect area_from_equator(at(0.0, 0.0), at(90.0, 45.0)).size.is_near(pi / 4.0, 1e-12)
  expect area_from_equator(at(90.0, 45.0), at(0.0, 0.0)).size.is_near(-pi / 4.0, 1e-12)
  expect area_from_equator(at(135.0, 0.0), at(-135.0, -45.0)).size.is_near(-pi / 4.0, 1e-12)
}

test "an arc's circle holds it, however close or nearly opposite its ends are" (seed: u64) {
  var rng = random.new(seed)
  small = model.random_small_ring(edit rng, reach: random_scale(edit rng, 6))
  for (from, to) in model.edges_of(small) + model.edges_of(model.random_long_triangle(edit rng)) {
    if (to.lon - from.lon) % half_turn == 0 or from.is_pole() or to.is_pole() { continue }
    circle = circle_through(from, to)
    axis = model.Vector { x: circle.cos_part, y: circle.sin_part, z: -1.0 }

    // That's a hundredth of the slack that a shape is given.
    expect Arc(from, to).walk(8).all(place => place.dot(axis).abs() < 1e-14 * axis.dot(axis).sqrt())
  }
}
