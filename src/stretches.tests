import random
import ./model { random_ring, ring }
import ./polygons { Polygon }

fn stretches_of(positions: [(F64, F64)]) -> List<Stretch> {
  of(Polygon.of(ring(positions)).outline())
}

fn End.degrees(self) -> F64 { F64(@lon) / F64(half_world) * 180.0 }

// Each as "west east winding", to a tenth of a degree.
fn described(stretches: [Stretch]) -> List<Text> {
  stretches.map(stretch => {
    "{stretch.west.degrees().round_to(1)} {stretch.east.degrees().round_to(1)} {stretch.winding}"
  })
}

test "a column's borders are exact at the deepest zoom" {
  expect [0, 1 << 29, 1 << 30].map(x => border_lon(30, x)) == [-half_world, 0, half_world]
}

test "an edge is split where it turns back from a pole" {
  lat = each(45.0, -45.0)
  expect described(stretches_of([(10.0, lat), (50.0, lat), (50.0, 0.0)]))
    == ["10 30 1", "30 50 1", "50 50 0", "10 50 -1"]
}

test "an edge that meets the seam is at both sides of the map" {
  expect described(stretches_of([(170.0, 0.0), (-170.0, 20.0), (180.0, 30.0)]))
    == ["-190 -170 1", "170 190 1", "-180 -170 -1", "180 190 -1", "-190 -180 -1", "170 180 -1"]
}

test "passes along a pole are added up" {
  petals = [(0.0, 80.0), (40.0, 80.0), (0.0, 90.0), (10.0, 70.0), (20.0, 70.0), (0.0, 90.0)]
  expect described(stretches_of(petals).filter(stretch => stretch.lowest > 1e9))
    == ["0 10 -1", "10 20 -2", "20 40 -1"]
}

test "the outline crosses each meridian as often going east as going west" (seed: u64) {
  var rng = random.new(seed)
  stretches = of((Polygon.of(random_ring(edit rng)) catch _ { return }).outline())
  for x in 0..64 {
    (west, east) = (western_border(6, x), western_border(6, x + 1))
    expect stretches.sum(stretch => stretch.pass_between(west, east)?.winding else 0) == 0
  }
}
