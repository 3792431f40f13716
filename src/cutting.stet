// Cuts a polygon into pieces that don't cross the seam, and are at most half a turn wide.
//
// A polygon that needs cutting is clipped to each hemisphere in turn. The stretches of its outline
// that lie inside are called runs, and they're joined into rings along the hemisphere's borders.
import ./arcs
import ./globe { Latitude, Point, full_turn, half_turn }
import ./pieces { Piece }
import ./polygons { Edge, Outline, Polygon }

pub fn cut(polygon: Polygon) -> List<Piece> {
  outline = polygon.outline()
  extent = outline.extent()
  if extent.east > half_turn or extent.east - extent.west > half_turn {
    return clip(outline, west: -half_turn) + clip(outline, west: 0)
  }

  ring = outline.edges.map(edge => {
    Spot { offset: (edge.from.lon - extent.west).floor_mod(full_turn), lat: edge.from.lat }
  })

  [piece_of(ring, extent.west)]
}

// A point in a strip of the map that's half a turn wide. `offset` is from its western border.
data Spot { offset: Offset, lat: Latitude }
type Offset = Int where 0 <= it <= half_turn

fn Spot.is_on_border(self) -> Bool { @offset == 0 or @offset == half_turn }

fn piece_of(ring: [Spot], west: Int) -> Piece {
  Piece(ring.map(spot => Point { lon: west + spot.offset, lat: spot.lat }))
}

// Returns the pieces in the hemisphere whose western border is `west`.
fn clip(outline: Outline, west: Int) -> List<Piece> {
  var runs = runs_of(outline.edges, west)
  if outline.cap is some(cap) { runs.append(runs_of([cap], west)) }
  rings_of(runs).map(ring => piece_of(ring, west))
}

// It starts and ends on a border, and touches none in between.
type Run = List<Spot>

// The edges make a closed loop, which is never wholly inside one hemisphere.
fn runs_of(edges: [Edge], west: Int) -> List<Run> {
  segments = edges.flat_map(edge => segments_of(edge, west))
  first = segments.find_where(((from, _)) => from.is_on_border()) else return []

  var runs = List<Run>()
  for step in 0..segments.size {
    (from, to) = segments[(first + step) % segments.size]
    if from.is_on_border() { runs.push([from]) }
    runs[runs.size - 1].push(to)
  }

  runs
}

// Returns the parts of an edge that are in the hemisphere, in order. An edge along a border has
// none, since `rings_of` puts it back on whichever side the region is.
fn segments_of(edge: Edge, west: Int) -> List<(Spot, Spot)> {
  start = (edge.from.lon - west).floor_mod(full_turn)
  end = start + edge.sweep

  // The hemisphere comes round once in each turn, and an edge along a pole can make many turns.
  var segments = List<(Spot, Spot)>()
  for turn in min(start, end).floor_div(full_turn)..=max(start, end).floor_div(full_turn) {
    from = clamp_to_hemisphere(edge, start - turn * full_turn, edge.from.lat, west)
    to = clamp_to_hemisphere(edge, end - turn * full_turn, edge.to.lat, west)
    if from.offset != to.offset or not from.is_on_border() { segments.push((from, to)) }
  }

  if edge.sweep < 0 { segments.reverse() }
  segments
}

// Moves one end of an edge along its great circle to the nearer border, unless it's already inside.
fn clamp_to_hemisphere(edge: Edge, offset: Int, lat: Latitude, west: Int) -> Spot {
  inside = offset.clamp(0, half_turn)
  if inside == offset or edge.sweep == 0 or edge.is_along_pole() {
    return Spot { offset: inside, lat }
  }

  Spot { offset: inside, lat: arcs.latitude_at(edge.from, edge.to, west + inside) }
}

// Going north along a border, the outline leaves and enters by turns, and the region lies between
// each pair. So the run that's nth to end there leads on to the one that's nth to start.
fn rings_of(runs: [Run]) -> List<List<Spot>> {
  by_end = in_border_order(runs.map(run => run[run.size - 1]))
  by_start = in_border_order(runs.map(run => run[0]))
  var following = List.filled(runs.size, 0)
  for rank, at in by_end { following[at] = by_start[rank] }

  var rings = List<List<Spot>>(), is_joined = List.filled(runs.size, false)
  for first in 0..runs.size {
    if is_joined[first] { continue }

    var ring = List<Spot>(), at = first
    while not is_joined[at] {
      is_joined[at] = true
      ring.extend(runs[at])
      at = following[at]
    }

    ring.dedup()
    if ring[0] == ring[ring.size - 1] { _ = ring.pop() }
    rings.push(ring)
  }

  rings
}

// Returns the spots' indexes, from south to north along the western border and then the eastern.
fn in_border_order(spots: [Spot]) -> List<Int> {
  List.filled_by(spots.size, at => Int(at)).sorted_by(at => (spots[at].offset, spots[at].lat))
}
