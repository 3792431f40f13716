import random
import ./exact { Arc }
import ./globe { to_degrees }
import ./model { at, crossings, edges_of, random_point, random_ring, ring, winding }
import ./pieces { Bounds }

fn pieces_of(positions: [(F64, F64)]) -> List<Piece> { cut(Polygon.of(ring(positions))) }

// Each box as "west south east north", to a tenth of a degree.
fn boxes_of(positions: [(F64, F64)]) -> List<Text> {
  pieces_of(positions)
    .map(piece => {
      box = piece.bounds
      [box.west, box.south, box.east, box.north]
        .map(side => "{to_degrees(side).round_to(1)}")
        .join(" ")
    })
    .sorted()
}

test "a polygon that doesn't cross the seam is left whole, even if it touches it" {
  for positions in [
    [(-5.0, 50.0), (5.0, 50.0), (0.0, 55.0)],
    [(170.0, 0.0), (180.0, 0.0), (180.0, 10.0)],
    [(-170.0, 0.0), (-180.0, 10.0), (-180.0, 0.0)],
    [(-90.0, 0.0), (0.0, -10.0), (90.0, 5.0), (0.0, 10.0)],
  ] {
    expect pieces_of(positions).map(piece => copy piece.corners) == [ring(positions)]
  }
}

test "a polygon is cut where its great circles cross the seam" {
  pieces = pieces_of([(135.0, 0.0), (-135.0, 0.0), (-135.0, 45.0), (135.0, 45.0)])
  expect pieces.map(piece => copy piece.corners) == [
    ring([(-180.0, 0.0), (-135.0, 0.0), (-135.0, 45.0), (-180.0, 54.7356103)]),
    ring([(180.0, 54.7356103), (135.0, 45.0), (135.0, 0.0), (180.0, 0.0)]),
  ]
}

test "each prong that crosses the seam is a piece of its own" {
  var fork: List<(F64, F64)> = [
    (170.0, 0.0),
    (-175.0, 0.0),
    (-175.0, 1.0),
    (175.0, 1.0),
    (175.0, 4.0),
    (-178.0, 4.0),
    (-178.0, 5.0),
    (170.0, 5.0),
  ]

  if each(false, true) { fork.reverse() }
  expect boxes_of(fork) == ["-180 0 -175 1", "-180 4 -178 5", "170 0 180 5"]
}

test "a notch that reaches the seam splits its side in two" {
  notched = [(175.0, 0.0), (-175.0, 0.0), (-175.0, 4.0), (175.0, 4.0), (180.0, 2.0)]
  expect boxes_of(notched) == ["-180 0 -175 4", "175 0 180 2", "175 2 180 4"]
}

test "an edge along the seam belongs only to the piece beside it" {
  step = [(175.0, 0.0), (-175.0, 0.0), (-175.0, 4.0), (180.0, 4.0), (180.0, 1.0), (175.0, 1.0)]
  expect boxes_of(step) == ["-180 0 -175 4", "175 0 180 1"]
}

test "a spike along a cut is a piece of its own" {
  mast = [(175.0, 0.0), (-175.0, 0.0), (180.0, 4.0), (180.0, 6.0), (180.0, 9.0), (180.0, 4.0)]
  expect boxes_of(mast) == ["-180 0 -175 4", "-180 4 -180 9", "175 0 180 4"]

  keel = [(-100.0, 0.0), (0.0, -10.0), (0.0, -30.0), (0.0, -10.0), (100.0, 0.0), (10.0, 0.0)]
  expect boxes_of(keel) == ["-100 -10.2 0 0", "0 -10.2 100 0", "0 -30 0 -10"]
}

test "a polygon that's over half a turn wide is cut at the prime meridian too" {
  wide = [(-100.0, 0.0), (0.0, -10.0), (100.0, 0.0), (10.0, 0.0)]
  expect boxes_of(wide) == ["-100 -10.2 0 0", "0 -10.2 100 0"]
}

test "the pieces of a ring round a pole reach that pole" {
  step = each(120.0, -120.0)
  expect boxes_of([(0.0, 70.0), (step, 70.0), (-step, 70.0)]) == ["-180 70 0 90", "0 70 180 90"]
  expect boxes_of([(0.0, -70.0), (step, -70.0), (-step, -70.0)])
    == ["-180 -90 0 -70", "0 -90 180 -70"]
}

test "Antarctica may be drawn as on a flat map, with corners on the pole" {
  coast = [
    (-180.0, -70.0),
    (-60.0, -70.0),
    (60.0, -70.0),
    (180.0, -70.0),
    (180.0, -90.0),
    (-180.0, -90.0),
  ]
  expect boxes_of(coast) == ["-180 -90 0 -70", "0 -90 180 -70"]
}

test "a time zone from pole to pole is cut along the seam" {
  zone = [(0.0, 90.0), (172.5, 0.0), (0.0, -90.0), (-172.5, 0.0)]
  expect boxes_of(zone) == ["-180 -90 -172.5 90", "172.5 -90 180 90"]
}

test "the pieces hold the same points as the polygon" (seed: u64) {
  var rng = random.new(seed)
  corners = random_ring(edit rng)
  pieces = cut(Polygon.of(corners) catch _ { return })
  start = random_point(edit rng)
  for _ in 0..40 {
    end = random_point(edit rng)
    expect depth(pieces, end) - depth(pieces, start) == crossings(corners, start, end)
  }

  // That leaves only which side is the inside. Unless the ring visits both poles, one is outside.
  if corners.count(corner => corner.is_pole()) == 0
      and edges_of(corners).all(((a, b)) => (a.lon - b.lon).abs() != half_turn) {
    expect [89.9999999, -89.9999999].any(lat => depth(pieces, at(1.0, lat)) == 0)
  }
}

fn depth(pieces: [Piece], point: Point) -> Int {
  pieces.sum(piece => winding(piece.corners, point))
}

test "a box holds every point of its piece's edges, and of its inside" (seed: u64) {
  var rng = random.new(seed)
  for piece in cut(Polygon.of(random_ring(edit rng)) catch _ { return }) {
    box = piece.bounds
    for (from, to) in edges_of(piece.corners) {
      for place in Arc(from, to).walk(30) {
        expect to_degrees(box.south) - 1e-9 <= place.lat() <= to_degrees(box.north) + 1e-9
      }
    }

    for _ in 0..40 {
      point = random_point(edit rng)
      if winding(piece.corners, point) == 0 { continue }
      expect box.west <= point.lon <= box.east and box.south <= point.lat <= box.north
    }
  }
}

fn arcs_of(edges: [(Point, Point)]) -> List<Arc> { edges.map(((from, to)) => Arc(from, to)) }

// Whether every point of these arcs is within two ticks of one of the others.
fn stay_beside(these: [Arc], others: [Arc]) -> Bool {
  these.all(arc => arc.walk(8).all(place => others.any(other => other.distance_to(place) <= 2.0)))
}

// The pieces' edges are the polygon's own, and those that close them along a cut.
fn check_edges(corners: [Point]) {
  pieces = cut(Polygon.of(corners) catch _ { return })
  piece_edges = pieces.flat_map(piece => edges_of(piece.corners))
  off_the_cuts = piece_edges.filter(((from, to)) => {
    not ((from.lon == to.lon and from.lon % half_turn == 0) or (from.is_pole() and to.is_pole()))
  })

  polygon_arcs = arcs_of(edges_of(corners))
  expect stay_beside(polygon_arcs, arcs_of(piece_edges))
  expect stay_beside(arcs_of(off_the_cuts), polygon_arcs)
}

// The box is widened for what rounding a cut's corner loses, so this takes the polygon's own edges.
test "every point of the polygon's edges is in a piece's box" (seed: u64) {
  var rng = random.new(seed)
  small = model.random_small_ring(edit rng, reach: model.random_scale(edit rng, 6))
  for corners in [random_ring(edit rng), small, model.random_long_triangle(edit rng)] {
    pieces = cut(Polygon.of(corners) catch _ { continue })
    for arc in arcs_of(edges_of(corners)) {
      expect arc.walk(8).all(place => pieces.any(piece => is_in_box(place, piece.bounds)))
    }
  }
}

// This allows the model a ten-thousandth of a tick on the ground, which is more longitude by a
// pole.
fn is_in_box(place: model.Vector, box: Bounds) -> Bool {
  slack = 1e-11 / max(place.x.hypot(place.y), 1e-20)
  to_degrees(box.south) - 1e-11 <= place.lat() <= to_degrees(box.north) + 1e-11
    and [-360.0, 0.0, 360.0].any(turn => {
      to_degrees(box.west) - slack <= place.lon() + turn <= to_degrees(box.east) + slack
    })
}

test "cutting moves no edge by more than two ticks" (seed: u64) {
  var rng = random.new(seed)
  check_edges(random_ring(edit rng))
  check_edges(model.random_small_ring(edit rng, reach: model.random_scale(edit rng, 6)))
  check_edges(model.random_long_triangle(edit rng))
}

test "an edge that's cut nearly opposite its other end keeps its course" {
  // Rounding the cut's corner would move one's middle by 7 degrees, and the other's by 10 ticks.
  check_edges(ring([(0.0000003, 0.0), (-179.9999999, 0.0000001), (-170.0, -40.0)]))
  check_edges(ring([(1.0, 10.0), (-179.5, -9.8), (-170.0, -40.0)]))
}

test "any corners at all are either refused or cut into pieces" (corners: List<Point>) {
  expect not cut(Polygon.of(corners) catch _ { return }).is_empty()
}
