// Cuts a polygon into pieces that don't cross the seam, and are at most half a turn wide.
//
// A polygon that needs cutting is clipped to each hemisphere in turn. The parts of its outline
// that lie inside are called runs, and they're joined into rings along the hemisphere's borders.
import ./arcs
import ./globe { Latitude, Longitude, Point, full_turn, half_turn, is_same_meridian, wrapped }
import ./pieces { Piece }
import ./polygons { Edge, Extent, Outline, Polygon }

pub fn cut(polygon: Polygon) -> List<Piece> {
  outline = polygon.outline()
  extent = outline.extent()
  if extent.east > half_turn or extent.east - extent.west > half_turn {
    pieces = clip(outline, west: -half_turn) + clip(outline, west: 0)
    return pieces + spikes(outline, pieces, -half_turn) + spikes(outline, pieces, 0)
  }

  [uncut(outline, extent)]
}

// Nothing here tests the piece's width. That it's at most half a turn follows from the extent.
fn uncut(outline: Outline, extent: Extent) -> Piece {
  proved require extent.east <= half_turn and extent.east - extent.west <= half_turn
  proved require every edge in outline.edges { extent.unwrapped(edge.from.lon) <= extent.east }
  claim result.corners.size == outline.edges.size
  claim every at, edge in outline.edges {
    is_same_meridian(result.corners[at].lon, edge.from.lon)
      and result.corners[at].lat == edge.from.lat
  }

  Piece(outline.edges.map(edge => Point { ..edge.from, lon: extent.unwrapped(edge.from.lon) }))
}

// A point in a strip of the map that's half a turn wide. `offset` is from its western border.
data Spot { offset: Offset, lat: Latitude }
type Offset = Int where 0 <= it <= half_turn

// The western border of a hemisphere.
type Border = Int where it == -half_turn or it == 0

fn Spot.nearest(offset: Int, lat: Latitude) -> Spot {
  Spot { offset: offset.clamp(0, half_turn), lat }
}

fn Spot.is_on_border(self) -> Bool { @offset == 0 or @offset == half_turn }

// Part of an edge, a run or a ring.
//
// The spot where an edge is cut is rounded to a tick, which moves that edge a little. `latitudes`
// has how far south and north it really goes, so that the box loses none of the polygon.
data Trail { spots: List<Spot>, latitudes: List<Latitude> = [] }

fn Trail.start(self) -> Spot { @spots[0] }

fn Trail.end(self) -> Spot { @spots[@spots.size - 1] }

fn Trail.extend(edit self, next: Trail) {
  @spots.extend(next.spots)
  @latitudes.extend(next.latitudes)
}

fn piece_of(ring: Trail, west: Border) -> Piece {
  Piece(ring.spots.map(spot => Point { lon: west + spot.offset, lat: spot.lat }), ring.latitudes)
}

// Returns the pieces in the hemisphere whose western border is `west`.
fn clip(outline: Outline, west: Border) -> List<Piece> {
  var runs = runs_of(outline.edges, west)
  if outline.cap is some(cap) { runs.append(runs_of([cap], west)) }
  rings_of(runs).map(ring => piece_of(ring, west))
}

// A run starts and ends on a border, and touches none in between. The edges make a closed loop,
// which is never wholly inside one hemisphere.
fn runs_of(edges: [Edge], west: Border) -> List<Trail> {
  segments = edges.flat_map(edge => segments_of(edge, west))
  first = segments.find_where(segment => segment.start().is_on_border()) else return []

  var runs = List<Trail>()
  for step in 0..segments.size {
    segment = segments[(first + step) % segments.size]
    if segment.start().is_on_border() {
      runs.push(segment)
    } else {
      runs[runs.size - 1].extend(segment)
    }
  }

  runs
}

// Returns the parts of an edge that are in the hemisphere, in order.
fn segments_of(edge: Edge, west: Border) -> List<Trail> {
  start = (edge.from.lon - west).floor_mod(full_turn)
  end = start + edge.sweep

  // The hemisphere comes round once in each turn, and an edge along a pole can make many turns.
  var segments = List<Trail>()
  for turn in min(start, end).floor_div(full_turn)..=max(start, end).floor_div(full_turn) {
    shift = turn * full_turn
    if segment_of(edge, start - shift, end - shift, west) is some(segment) {
      segments.push(segment)
    }
  }

  if edge.sweep < 0 { segments.reverse() }
  segments
}

// `start` and `end` are how far the edge's ends are east of the hemisphere's western border. An
// edge along a border has no segment, since `rings_of` puts it back on the region's side.
fn segment_of(edge: Edge, start: Int, end: Int, west: Border) -> Trail? {
  from = Spot.nearest(start, edge.from.lat)
  to = Spot.nearest(end, edge.to.lat)
  if from.offset == to.offset and from.is_on_border() { return none }
  if edge.is_along_pole() or (from.offset == start and to.offset == end) {
    return Trail { spots: [from, to] }
  }

  // Any other edge sweeps under half a turn, so only one of its ends is outside.
  if from.offset == start {
    return trail_to_border(edge.from, edge.to, from, to.offset, west)
  }

  var backward = trail_to_border(edge.to, edge.from, to, from.offset, west)
  backward.spots.reverse()
  backward
}

// Follows an edge from its end that's inside the hemisphere, at `start`, until it meets the border.
fn trail_to_border(
  inside: Point,
  outside: Point,
  start: Spot,
  border: Offset,
  west: Border,
) -> Trail {
  crossing = arcs.crossing(inside, outside, west + border)
  var spots: List<Spot> = [start]

  // Rounding the crossing would swing so long an edge far off course, so it's pinned on the way.
  if arcs.is_nearly_half_a_circle(inside, Point { lon: west + border, lat: crossing.lat }) {
    (sweep, lat) = arcs.quarter_circle_along(inside, outside)
    spots.push(Spot.nearest(start.offset + sweep, lat))
  }

  spots.push(Spot { offset: border, lat: crossing.lat })
  Trail { spots, latitudes: [crossing.range.0, crossing.range.1] }
}

// Going north along a border, the outline leaves and enters by turns, and the region lies between
// each pair. So the run that's nth to end there leads on to the one that's nth to start.
fn rings_of(runs: [Trail]) -> List<Trail> {
  by_end = in_border_order(runs.map(run => run.end()))
  by_start = in_border_order(runs.map(run => run.start()))
  var following = List.filled(runs.size, 0)
  for rank, at in by_end { following[at] = by_start[rank] }

  var rings = List<Trail>(), is_joined = List.filled(runs.size, false)
  for first in 0..runs.size {
    if is_joined[first] { continue }

    var ring = Trail { spots: [] }, at = first
    while not is_joined[at] {
      is_joined[at] = true
      ring.extend(runs[at])
      at = following[at]
    }

    ring.spots.dedup()
    if ring.start() == ring.end() { _ = ring.spots.pop() }
    rings.push(ring)
  }

  rings
}

// Returns the spots' indexes, from south to north along the western border and then the eastern.
fn in_border_order(spots: [Spot]) -> List<Int> {
  List.filled_by(spots.size, at => Int(at)).sorted_by(at => (spots[at].offset, spots[at].lat))
}

// A spike with no width that lies along a cut is in neither hemisphere, so it's a piece of its own.
fn spikes(outline: Outline, pieces: [Piece], lon: Longitude) -> List<Piece> {
  kept = ranges_along(lon, pieces.flat_map(piece => polygons.sides(piece.corners)))
  ranges_along(lon, outline.edges.map(edge => (edge.from, edge.to)))
    .filter(((south, north)) => not kept.any(other => other.0 <= south and north <= other.1))
    .map(((south, north)) => Piece([Point { lon, lat: south }, Point { lon, lat: north }]))
}

// Returns the ranges of latitude in which these edges run along a meridian, joining any that meet.
fn ranges_along(lon: Longitude, edges: [(Point, Point)]) -> List<(Latitude, Latitude)> {
  var ranges = List<(Latitude, Latitude)>()
  for (from, to) in edges {
    if from.lat != to.lat and wrapped(from.lon) == lon and wrapped(to.lon) == lon {
      ranges.push((min(from.lat, to.lat), max(from.lat, to.lat)))
    }
  }

  var joined = List<(Latitude, Latitude)>()
  for (south, north) in ranges.sorted() {
    if edit joined.last() is some(last) and south <= last.1 {
      last.1 = max(last.1, north)
    } else {
      joined.push((south, north))
    }
  }

  joined
}
