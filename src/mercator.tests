import random
import ./model { at }

test "known places project to their published coordinates" {
  expect project(at(0.0, 0.0)) == (0.0, 0.0)

  (x, y) = project(at(-180.0, 45.0))
  expect x.is_near(-20_037_508.3428, 1e-4) and y.is_near(5_621_521.4862, 1e-4)
}

test "the map ends short of the poles" {
  expect height(at(0.0, 85.0511287).lat) < 1.0
  expect height(at(0.0, each(85.0511288, 90.0)).lat) == 1.0
  expect height(at(0.0, each(-85.0511288, -90.0)).lat) == -1.0
}

// This is why a box's corners project to a box around the projected piece.
test "further north is never lower on the map" (a: Latitude, b: Latitude) {
  expect height(min(a, b)) <= height(max(a, b))
  expect depth(min(a, b)) >= depth(max(a, b))
}

// Rounding could only get the order wrong between neighbours.
test "a tick further north is higher on the map, until the map ends" (seed: u64) {
  var rng = random.new(seed)
  lat = rng.between(-850_511_288, 850_511_287)
  expect depth(lat) > depth(lat + 1)
}

test "a depth runs from the map's top edge to its bottom" {
  expect [90.0, 0.0, -90.0].map(lat => Int(depth(at(0.0, lat).lat)))
    == [0, map_depth / 2, map_depth]
}
