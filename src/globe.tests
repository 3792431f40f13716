test "a point is rounded to the nearest tick" {
  expect Point.from_degrees(-0.12345678, 51.5) == Point { lon: -1_234_568, lat: 515_000_000 }
}

test "a longitude past the seam wraps" {
  expect Point.from_degrees(each(190.0, -170.0, 550.0, -530.0), 0.0)?.lon == -1_700_000_000
  expect Point.from_degrees(each(180.0, -180.0, 179.99999999), 0.0)?.lon == -half_turn
}

test "a point has to be on the globe" {
  expect Point.from_degrees(0.0, each(90.000001, -91.0, F64.nan())) is none
  expect Point.from_degrees(each(F64.infinity(), F64.nan()), 0.0) is none
}

test "any finite longitude is accepted" (lon: F64) {
  expect (Point.from_degrees(lon, 0.0) is not none) == lon.is_finite()
}

test "a point that's sent back in degrees reads as the same point" (point: Point) {
  again = Point.from_degrees(to_degrees(point.lon), to_degrees(point.lat))
  expect again == Point { lon: wrapped(point.lon), lat: point.lat }
}
