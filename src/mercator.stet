// The Web Mercator projection (EPSG:3857), which is the one that map tiles use.
import math { pi }
import ./globe { Latitude, Point, half_turn, to_degrees }

// In metres, on the projection's sphere.
const half_equator = pi * 6_378_137.0

// Returns metres east and north of where the prime meridian meets the equator.
pub fn project(point: Point) -> (F64, F64) {
  (F64(point.lon) / F64(half_turn) * half_equator, height(point.lat) * half_equator)
}

// Returns -1 at the map's bottom edge and 1 at its top. The map ends at about 85.05 degrees, where
// it's square, and whatever is nearer a pole is drawn on that edge.
pub fn height(lat: Latitude) -> F64 {
  (to_degrees(lat).to_radians().sin().atanh() / pi).clamp(-1.0, 1.0)
}

// So many steps from the map's top to its bottom that `depth` rounds nothing.
pub const depth_bits = 54
pub const map_depth = 1 << depth_bits
pub type Depth = Int where 0 <= it <= map_depth

// Returns how far down the map a latitude is. It's a whole number, so finding its row is exact.
pub fn depth(lat: Latitude) -> Depth {
  ((1.0 - height(lat)) / 2.0 * F64(map_depth)).to_int(0, map_depth)
    else panic("a height is on the map")
}

// The same, for the latitude that has this tangent.
pub fn depth_at_tangent(tangent: F64) -> Depth {
  ((1.0 - tangent.asinh() / pi) / 2.0 * F64(map_depth)).to_int_clamped(0, map_depth)
}

// Returns the tangent of the latitude at a depth. The map's top and bottom reach the poles.
pub fn tangent_at_depth(down: Depth) -> F64 {
  if down == 0 { return F64.infinity() }
  if down == map_depth { return -F64.infinity() }
  ((1.0 - F64(down) / F64(map_depth) * 2.0) * pi).sinh()
}
