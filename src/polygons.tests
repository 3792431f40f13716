import random
import ./globe { to_degrees }
import ./model { ring }

fn outline_of(positions: [(F64, F64)]) -> Outline { Polygon.of(ring(positions)).outline() }

fn extent_of(positions: [(F64, F64)]) -> (F64, F64) {
  extent = outline_of(positions).extent()
  (to_degrees(extent.west), to_degrees(extent.east))
}

test "repeated corners are dropped" {
  closed = ring([(180.0, 0.0), (-180.0, 0.0), (5.0, 90.0), (9.0, 90.0), (90.0, 0.0), (180.0, 0.0)])
  expect Polygon.of(closed).corners == ring([(-180.0, 0.0), (5.0, 90.0), (90.0, 0.0)])
}

test "a polygon needs three different corners" {
  expect Polygon.of([]) fails :too_few_corners
  expect outline_of([(0.0, 0.0), (1.0, 1.0), (0.0, 0.0), (1.0, 1.0)]) fails :too_few_corners

  // On a flat map this is the whole world, but on the globe it's one line.
  flat_world = [(-180.0, -85.0), (180.0, -85.0), (180.0, 85.0), (-180.0, 85.0)]
  expect outline_of(flat_world) fails :too_few_corners
}

test "an edge can't join opposite points" {
  expect outline_of([(10.0, 20.0), (50.0, 0.0), (-170.0, -20.0)]) fails :opposite_corners
  expect outline_of([(0.0, 90.0), (30.0, -90.0), (50.0, 0.0)]) fails :opposite_corners
}

test "an extent runs on past the seam, and past a whole turn" {
  expect extent_of([(-170.0, 0.0), (170.0, 0.0), (175.0, 5.0)]) == (170.0, 190.0)
  expect extent_of([
    (0.0, 0.0),
    (150.0, 1.0),
    (-60.0, 2.0),
    (90.0, 3.0),
    (-60.0, 3.0),
    (150.0, 2.0),
  ]) == (0.0, 450.0)
}

test "a ring round the globe encloses the nearer pole, whichever way it runs" {
  lat = each(-60.0, 0.0, 60.0)
  step = each(-120.0, 120.0)
  cap = outline_of([(0.0, lat), (step, lat), (-step, lat)]).cap else panic("it has a cap")
  expect cap.from.lat == if lat < 0.0 { -quarter_turn } else { quarter_turn }
  expect cap.sweep == if step > 0.0 { -full_turn } else { full_turn }
}

test "the enclosed side is chosen by area, and not by where most corners are" {
  positions = [(0.0, 5.0), (1.0, 6.0), (2.0, 5.0), (3.0, 6.0), (120.0, -9.0), (-120.0, -9.0)]
  expect outline_of(positions).cap?.from.lat == -quarter_turn
}

// Checks the pole that a ring encloses, from one of its corners and either way round.
fn expect_pole(lat: Int, corners: [Point], first: Size) {
  turned = corners[first..] + corners[..first]
  for way in [turned, turned.reversed()] { expect Polygon.of(way).outline().cap?.from.lat == lat }
}

test "any ring whose sides are equal encloses the north pole, and not if it's moved south" (
  seed: u64,
) {
  // Each corner is opposite another, so each side is the other's mirror image.
  var rng = random.new(seed)
  (pairs, west) = ([2, 3, 20, 5000][rng.below(4)], rng.below(full_turn))
  width = half_turn / pairs
  half = List.filled_by(pairs, at => Point {
    lon: wrapped(west + at * width + rng.below(width)),
    lat: rng.between(-800_000_000, 800_000_000),
  })

  corners = half + half.map(point => Point { lon: wrapped(point.lon + half_turn), lat: -point.lat })
  first = rng.below(corners.size)
  expect_pole(quarter_turn, corners, first)
  expect_pole(-quarter_turn, corners.map(point => Point { ..point, lat: point.lat - 100 }), first)
}

test "a great circle whose corners were rounded encloses the north pole" (seed: u64) {
  var rng = random.new(seed)
  (count, west, slope) = (rng.between(5, 99), rng.float() * 360.0, rng.float() * 5.0)
  corners = List.filled_by(count, at => {
    east = 360.0 * F64(at) / F64(count)
    Point.from_degrees(west + east, (slope * east.to_radians().sin()).atan().to_degrees())
      else panic("it's on the globe")
  })

  expect_pole(quarter_turn, corners, rng.below(count))
}

test "a great circle with an edge whose ends are nearly opposite encloses the north pole" {
  // It's tilted by 45 degrees, so it's as far from the equator as from where it crosses it.
  (gap, tilt) = (each(1, 2, 3, 4, 5, 10, 100, 1000), each(-1, 1))
  corners = [
    Point { lon: 0, lat: 0 },
    Point { lon: half_turn - gap, lat: tilt * gap },
    Point { lon: -quarter_turn, lat: -tilt * quarter_turn / 2 },
  ]

  expect_pole(quarter_turn, corners, each(0..3))
}

test "sides that differ by over 0.8 square kilometres aren't taken to be equal" {
  // Each corner that's a tick south of the equator makes that difference 0.00247 more.
  (moved, pole) = each((323, quarter_turn), (324, -quarter_turn), (360, -quarter_turn))
  corners = List.filled_by(360, at => Point {
    lon: at * full_turn / 360 - half_turn,
    lat: if at < moved { -1 } else { 0 },
  })

  expect_pole(pole, corners, 0)
}

test "the longitude of a corner on a pole doesn't matter" {
  expect extent_of([(10.0, 0.0), (40.0, 0.0), (each(-100.0, 20.0, 180.0), 90.0)]) == (10.0, 40.0)
}

test "a ring through a pole can span more than half a turn" {
  expect extent_of([(-150.0, 60.0), (0.0, 60.0), (150.0, 60.0), (0.0, 90.0)]) == (-150.0, 150.0)
}

test "an edge over a pole leaves the region on the side of the other corners" {
  expect extent_of([(0.0, 80.0), (180.0, 80.0), (90.0, 60.0)]) == (0.0, 180.0)
  expect extent_of([(0.0, 80.0), (180.0, 80.0), (-90.0, 60.0)]) == (-180.0, 0.0)
}

test "an outline's travel is east and west together, but not through a pole" {
  expect outline_of([(170.0, 0.0), (-170.0, 0.0), (175.0, 5.0)]).travel() == 400_000_000
  expect outline_of([(10.0, 0.0), (40.0, 0.0), (-100.0, 90.0)]).travel() == 300_000_000
  expect outline_of([(0.0, 80.0), (180.0, 80.0), (90.0, 60.0)]).travel() == half_turn
}
