import ./globe { to_degrees }
import ./model { ring }

fn outline_of(positions: [(F64, F64)]) -> Outline { Polygon.of(ring(positions)).outline() }

fn extent_of(positions: [(F64, F64)]) -> (F64, F64) {
  extent = outline_of(positions).extent()
  (to_degrees(extent.west), to_degrees(extent.east))
}

test "repeated corners are dropped" {
  closed = ring([(180.0, 0.0), (-180.0, 0.0), (5.0, 90.0), (9.0, 90.0), (90.0, 0.0), (180.0, 0.0)])
  expect Polygon.of(closed).corners == ring([(-180.0, 0.0), (5.0, 90.0), (90.0, 0.0)])
}

test "a polygon needs three different corners" {
  expect Polygon.of([]) fails :too_few_corners
  expect outline_of([(0.0, 0.0), (1.0, 1.0), (0.0, 0.0), (1.0, 1.0)]) fails :too_few_corners

  // On a flat map this is the whole world, but on the globe it's one line.
  flat_world = [(-180.0, -85.0), (180.0, -85.0), (180.0, 85.0), (-180.0, 85.0)]
  expect outline_of(flat_world) fails :too_few_corners
}

test "an edge can't join opposite points" {
  expect outline_of([(10.0, 20.0), (50.0, 0.0), (-170.0, -20.0)]) fails :opposite_corners
  expect outline_of([(0.0, 90.0), (30.0, -90.0), (50.0, 0.0)]) fails :opposite_corners
}

test "an extent runs on past the seam, and past a whole turn" {
  expect extent_of([(-170.0, 0.0), (170.0, 0.0), (175.0, 5.0)]) == (170.0, 190.0)
  expect extent_of([
    (0.0, 0.0),
    (150.0, 1.0),
    (-60.0, 2.0),
    (90.0, 3.0),
    (-60.0, 3.0),
    (150.0, 2.0),
  ]) == (0.0, 450.0)
}

test "a ring round the globe encloses the nearer pole, whichever way it runs" {
  lat = each(-60.0, 0.0, 60.0)
  step = each(-120.0, 120.0)
  cap = outline_of([(0.0, lat), (step, lat), (-step, lat)]).cap else panic("it has a cap")
  expect cap.from.lat == if lat < 0.0 { -quarter_turn } else { quarter_turn }
  expect cap.sweep == if step > 0.0 { -full_turn } else { full_turn }
}

test "the enclosed side is chosen by area, and not by where most corners are" {
  positions = [(0.0, 5.0), (1.0, 6.0), (2.0, 5.0), (3.0, 6.0), (120.0, -9.0), (-120.0, -9.0)]
  expect outline_of(positions).cap?.from.lat == -quarter_turn
}

test "the longitude of a corner on a pole doesn't matter" {
  expect extent_of([(10.0, 0.0), (40.0, 0.0), (each(-100.0, 20.0, 180.0), 90.0)]) == (10.0, 40.0)
}

test "a ring through a pole can span more than half a turn" {
  expect extent_of([(-150.0, 60.0), (0.0, 60.0), (150.0, 60.0), (0.0, 90.0)]) == (-150.0, 150.0)
}

test "an edge over a pole leaves the region on the side of the other corners" {
  expect extent_of([(0.0, 80.0), (180.0, 80.0), (90.0, 60.0)]) == (0.0, 180.0)
  expect extent_of([(0.0, 80.0), (180.0, 80.0), (-90.0, 60.0)]) == (-180.0, 0.0)
}

test "an outline's travel is east and west together, but not through a pole" {
  expect outline_of([(170.0, 0.0), (-170.0, 0.0), (175.0, 5.0)]).travel() == 400_000_000
  expect outline_of([(10.0, 0.0), (40.0, 0.0), (-100.0, 90.0)]).travel() == 300_000_000
  expect outline_of([(0.0, 80.0), (180.0, 80.0), (90.0, 60.0)]).travel() == half_turn
}
