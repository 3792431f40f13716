// A part of a polygon that can be drawn on a flat map, and the box around it.
import ./arcs
import ./globe { Latitude, Longitude, Point, half_turn }

// A box never crosses the seam.
pub data Bounds { west: Longitude, south: Latitude, east: Longitude, north: Latitude }
  where west <= east and south <= north

// Its edges are great-circle arcs, like the polygon's.
pub type Piece { pub readonly corners: List<Point>, pub readonly bounds: Bounds }
  claim @bounds.east - @bounds.west <= half_turn
  claim every corner in @corners { @bounds.holds(corner) }
  claim every at in 0..@corners.size { @bounds.holds_bulge(@corners, at) }

// The box also reaches each of `latitudes`.
pub fn Piece.new(take corners: List<Point>, latitudes: [Latitude] = []) -> Piece {
  require not corners.is_empty()
  proved require every a in corners {
    every b in corners { a.lon - b.lon <= half_turn }
  }

  claim result.corners == corners
  claim every lat in latitudes { result.bounds.south <= lat <= result.bounds.north }

  var bounds = bounds_of(corners)
  for lat in latitudes {
    bounds = Bounds { ..bounds, south: min(bounds.south, lat), north: max(bounds.north, lat) }
  }

  Piece { corners, bounds }
}

fn bounds_of(corners: [Point]) -> Bounds {
  require not corners.is_empty()
  claim every corner in corners { result.holds(corner) }
  claim every at in 0..corners.size { result.holds_bulge(corners, at) }
  claim corners.any(corner => corner.lon == result.west)
  claim corners.any(corner => corner.lon == result.east)

  first = corners[0]
  var bounds = Bounds { west: first.lon, south: first.lat, east: first.lon, north: first.lat }
  for at, corner in corners {
    (south, north) = arcs.latitude_range(corner, corners[(at + 1) % corners.size])
    bounds = Bounds {
      west: min(bounds.west, corner.lon),
      south: min(bounds.south, south),
      east: max(bounds.east, corner.lon),
      north: max(bounds.north, north),
    }
  }

  bounds
}

spec fn Bounds.holds(self, point: Point) -> Bool {
  @west <= point.lon <= @east and @south <= point.lat <= @north
}

// Whether the box reaches as far south and north as the edge that leaves this corner.
spec fn Bounds.holds_bulge(self, corners: [Point], at: Int) -> Bool {
  if not 0 <= at < corners.size { return false }
  next = if at + 1 == corners.size { 0 } else { at + 1 }
  (south, north) = arcs.latitude_range(corners[at], corners[next])
  @south <= south and north <= @north
}
