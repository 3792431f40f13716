import math { pi }
import random
import ./model { at, are_nearly_opposite, random_point, vector_of, walk }

fn range_in_degrees(from: Point, to: Point) -> (F64, F64) {
  (south, north) = latitude_range(from, to)
  (to_degrees(south), to_degrees(north))
}

test "an arc bulges toward the nearer pole" {
  // The apex is at atan(sqrt(2)), which is 54.73561032 degrees.
  expect range_in_degrees(at(-45.0, 45.0), at(45.0, 45.0)) == (45.0, 54.7356104)
  expect range_in_degrees(at(135.0, -45.0), at(-135.0, -45.0)) == (-54.7356104, -45.0)
}

test "an arc that never turns back reaches only as far as its ends" {
  expect range_in_degrees(at(0.0, 10.0), at(10.0, 50.0)) == (10.0, 50.0)
  expect range_in_degrees(at(0.0, 0.0), at(170.0, 0.0)) == (0.0, 0.0)
  expect range_in_degrees(at(20.0, -90.0), at(20.0, 90.0)) == (-90.0, 90.0)
}

test "an arc between opposite meridians reaches the pole" {
  expect range_in_degrees(at(0.0, 10.0), at(180.0, 20.0)) == (10.0, 90.0)
}

test "the bulge is found when the ends are a tick from being opposite" {
  expect range_in_degrees(at(0.0, 0.0000001), at(179.9999999, 0.0)) == (0.0, 45.0000001)
}

fn check_range(from: Point, to: Point) {
  if are_nearly_opposite(from, to) { return }
  (south, north) = range_in_degrees(from, to)
  latitudes = walk(from, to, 500).map(place => place.lat())
  expect latitudes.all(lat => south - 1e-10 <= lat <= north + 1e-10)

  // The range is tight too, since every point is within 0.18 degrees of a step.
  expect latitudes.any(lat => lat < south + 0.2) and latitudes.any(lat => lat > north - 0.2)
}

test "the range holds every point of the arc" (from: Point, to: Point, seed: u64) {
  check_range(from, to)

  var rng = random.new(seed)
  check_range(random_point(edit rng), random_point(edit rng))
}

test "a crossing is on the arc, whichever way it runs" (seed: u64) {
  var rng = random.new(seed)
  from = at(90.1 + rng.float() * 89.8, rng.float() * 178.0 - 89.0)
  to = at(-90.1 - rng.float() * 89.8, rng.float() * 178.0 - 89.0)
  crossing = Point { lon: half_turn, lat: latitude_at(from, to, half_turn) }

  expect vector_of(from).cross(vector_of(to)).dot(vector_of(crossing)).abs() < 1e-9
  expect latitude_at(to, from, -half_turn) == crossing.lat
}

test "the area from the equator has a sign" {
  // This arc, the equator and a meridian make a triangle with angles of 45, 90 and 90 degrees.
  expect area_from_equator(at(0.0, 0.0), at(90.0, 45.0)).is_near(pi / 4.0, 1e-12)
  expect area_from_equator(at(90.0, 45.0), at(0.0, 0.0)).is_near(-pi / 4.0, 1e-12)
  expect area_from_equator(at(135.0, 0.0), at(-135.0, -45.0)).is_near(-pi / 4.0, 1e-12)
}
