// A ring of corners on the globe, and its outline on a flat map of longitude and latitude.
import server/store
import ./arcs
import ./globe { Longitude, Point, full_turn, half_turn, is_same_meridian, quarter_turn, wrapped }

// Each corner is joined to the next by a great-circle arc, and the last to the first.
pub type Polygon { pub readonly corners: List<Point> }
pub Polygon is store.Row

pub type Flaw =
  | too_few_corners
  | opposite_corners  // Any great circle through one would reach the other.

// Repeated corners are dropped, so the ring may end with its first corner again, or not.
pub fn Polygon.of(points: [Point]) -> Polygon fails Flaw {
  var corners = points.map(point => Point { ..point, lon: wrapped(point.lon) })
  corners.dedup_by(place_of)
  if Set.of(corners.map(place_of)).size < 3 { fail Flaw.too_few_corners }
  if place_of(corners[0]) == place_of(corners[corners.size - 1]) { _ = corners.pop() }
  if sides(corners).any(((from, to)) => are_opposite(from, to)) { fail Flaw.opposite_corners }
  Polygon { corners }
}

// A pole is one place, whatever longitude it's given.
fn place_of(point: Point) -> (Int, Int) {
  (if point.is_pole() { 0 } else { point.lon }, point.lat)
}

fn are_opposite(a: Point, b: Point) -> Bool {
  a.lat == -b.lat and (a.is_pole() or (a.lon - b.lon).abs() == half_turn)
}

// Returns each corner of a ring with the one that follows it.
pub fn sides(ring: [Point]) -> List<(Point, Point)> {
  List.filled_by(ring.size, at => (ring[at], ring[(at + 1) % ring.size]))
}

// `sweep` is how far east the edge goes, and is negative if it goes west. That's under half a turn,
// except along a pole, which the map draws as a line.
pub type Edge { pub readonly from: Point, pub readonly to: Point, pub readonly sweep: Int }
  claim is_same_meridian(@from.lon + @sweep, @to.lon)

pub fn Edge.is_along_pole(self) -> Bool { @from.is_pole() and @to.is_pole() }

// If the edges go round the globe, `cap` goes back round it along the pole that they enclose.
pub type Outline { pub readonly edges: List<Edge>, pub readonly cap: Edge? }
  claim is_chain(@edges)

spec fn is_chain(edges: [Edge]) -> Bool {
  every at in 1..edges.size { edges[at - 1].to == edges[at].from }
}

pub fn Polygon.outline(self) -> Outline {
  var edges = sides(split_at_poles(@corners))
    .map(((from, to)) => { Edge { from, to, sweep: wrapped(to.lon - from.lon) } })

  net_sweep = edges.sum(edge => edge.sweep)
  proof chain_sweeps_to_its_end(edges)
  if net_sweep == 0 { return Outline { edges, cap: none } }

  // A ring that passes through a pole can go either way along it, and so never has to go round.
  turning = edges.find_max_by(edge => (edge.is_along_pole(), edge.sweep * net_sweep.sign()))
  if turning is some(at) and edges[at].is_along_pole() {
    edges[at].sweep -= net_sweep
    return Outline { edges, cap: none }
  }

  is_north = encloses_north_pole(edges, net_sweep)
  pole = Point { lon: -half_turn, lat: if is_north { quarter_turn } else { -quarter_turn } }
  Outline { edges, cap: Edge { from: pole, to: pole, sweep: -net_sweep } }
}

// Sides whose areas differ by no more than this are equal. It's 0.8 square kilometres, on a globe
// of radius 1, which allows for the rounding of a great circle's corners.
const least_difference = 0.8 / (6371.0 * 6371.0)

// A ring that goes round the globe encloses its smaller side, or the northern if they're equal.
fn encloses_north_pole(edges: [Edge], net_sweep: Int) -> Bool {
  // What lies between the equator and the ring is taken from one side, and added to the other.
  areas = edges.map(edge => arcs.area_from_equator(edge.from, edge.to))
  northness = areas.map(area => area.size).sum() * F64(net_sweep.sign())
  northness + areas.map(area => area.error).sum() >= -least_difference / 2.0
}

proof fn chain_sweeps_to_its_end(edges: [Edge]) {
  require is_chain(edges)
  claim if edges.size > 0 {
    is_same_meridian(
      edges[0].from.lon + edges.sum(edge => edge.sweep),
      edges[edges.size - 1].to.lon,
    )
  }

  if edges.size > 1 { chain_sweeps_to_its_end(edges[..edges.size - 1]) }
}

// Replaces each visit to a pole with two points on it, on the meridians by which the ring arrives
// and leaves. An arc between opposite meridians visits the nearer pole.
fn split_at_poles(corners: [Point]) -> List<Point> {
  var path = List<Point>()
  for (from, to) in sides(corners) {
    path.push(if from.is_pole() { Point { lon: to.lon, lat: from.lat } } else { from })
    if to.is_pole() {
      path.push(Point { lon: from.lon, lat: to.lat })
    } else if not from.is_pole() and (to.lon - from.lon).abs() == half_turn {
      lat = if from.lat + to.lat > 0 { quarter_turn } else { -quarter_turn }
      path.extend([Point { lon: from.lon, lat }, Point { lon: to.lon, lat }])
    }
  }

  path
}

// Returns how far the edges go east and west in all. Passing through a pole counts for nothing.
pub fn Outline.travel(self) -> Int {
  @edges.sum(edge => if edge.is_along_pole() { 0 } else { edge.sweep.abs() })
}

// Longitudes that don't wrap. `east` is past 180 degrees if the polygon crosses the seam, and more
// than a turn from `west` if it winds further than once round the world.
pub data Extent { west: Int, east: Int } where -half_turn <= west < half_turn and west <= east

// Returns the meridian's first longitude from the extent's western end on.
pub fn Extent.unwrapped(self, lon: Longitude) -> Int { @west + (lon - @west).floor_mod(full_turn) }

pub fn Outline.extent(self) -> Extent {
  claim every edge in @edges { result.unwrapped(edge.from.lon) <= result.east }

  if @cap is not none { return Extent { west: -half_turn, east: half_turn } }

  var lon: Int = @edges[0].from.lon
  var west = lon, east = lon
  for at, edge in @edges {
    invariant west <= lon <= east
    invariant if at < @edges.size { is_same_meridian(lon, @edges[at].from.lon) }

    lon += edge.sweep
    west = min(west, lon)
    east = max(east, lon)
  }

  Extent { west: wrapped(west), east: wrapped(west) + (east - west) }
}
