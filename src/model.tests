// A plain model of the globe for tests. It works on vectors in space, and calls none of the code
// that it checks.
import math { pi }
import random
import ./globe { Point }

pub data Vector { x: F64, y: F64, z: F64 }

pub fn at(lon: F64, lat: F64) -> Point {
  Point {
    lon: (lon * 1e7).round().to_int() else panic("a number"),
    lat: (lat * 1e7).round().to_int() else panic("a number"),
  }
}

pub fn vector_of(point: Point) -> Vector {
  lon = (F64(point.lon) / 1e7).to_radians()
  lat = (F64(point.lat) / 1e7).to_radians()
  Vector { x: lat.cos() * lon.cos(), y: lat.cos() * lon.sin(), z: lat.sin() }
}

pub fn Vector.lon(self) -> F64 { @y.atan2(@x).to_degrees() }

pub fn Vector.lat(self) -> F64 { @z.atan2(@x.hypot(@y)).to_degrees() }

pub fn Vector.dot(self, other: Vector) -> F64 { @x * other.x + @y * other.y + @z * other.z }

pub fn Vector.cross(self, other: Vector) -> Vector {
  Vector {
    x: @y * other.z - @z * other.y,
    y: @z * other.x - @x * other.z,
    z: @x * other.y - @y * other.x,
  }
}

// These are the usual formulas for a tile, before they're rounded down.
pub fn column_at(lon: F64, zoom: Int) -> F64 { (lon + 180.0) / 360.0 * F64(1 << zoom) }

pub fn row_at(lat: F64, zoom: Int) -> F64 {
  angle = lat.clamp(-85.05112877, 85.05112877).to_radians()
  (1.0 - (angle.tan() + 1.0 / angle.cos()).ln() / pi) / 2.0 * F64(1 << zoom)
}

pub fn ring(positions: [(F64, F64)]) -> List<Point> { positions.map(((lon, lat)) => at(lon, lat)) }

pub fn random_point(edit rng: random.Rng) -> Point {
  at(rng.float() * 360.0 - 180.0, rng.float() * 180.0 - 90.0)
}

// Returns a distance in ticks from 1 up to 10^digits, with every order of magnitude as likely.
pub fn random_scale(edit rng: random.Rng, digits: Int) -> Int { 10.pow(rng.between(0, digits)) }

// Returns a point whose longitude and latitude are each within `reach` ticks of these.
pub fn random_point_near(edit rng: random.Rng, lon: Int, lat: Int, reach: Int) -> Point {
  Point {
    lon: (lon + rng.between(-reach, reach) + 1_800_000_000).floor_mod(3_600_000_000)
      - 1_800_000_000,
    lat: (lat + rng.between(-reach, reach)).clamp(-900_000_000, 900_000_000),
  }
}

pub fn are_opposite(a: Point, b: Point) -> Bool {
  a.lat == -b.lat and (a.lat.abs() == 900_000_000 or (a.lon - b.lon).abs() == 1_800_000_000)
}

// A ring that may cross itself and wind round the globe. Half of them have their corners on a
// coarse grid, so that they meet the seam, the prime meridian, the poles and each other exactly.
pub fn random_ring(edit rng: random.Rng) -> List<Point> {
  is_on_grid = rng.below(2) == 0
  west = rng.below(12) * 30 - 180
  width = 30 * (1 + rng.below(12))
  List.filled_by(3 + rng.below(8), _ => {
    (lon, lat) = if is_on_grid {
      (F64(west + 30 * rng.below(width / 30 + 1)), F64(rng.below(13) * 15 - 90))
    } else {
      (F64(west) + rng.float() * F64(width), rng.float() * 180.0 - 90.0)
    }

    at(if lon > 180.0 { lon - 360.0 } else { lon }, lat)
  })
}

// A ring that lies within `reach` ticks of a point on the seam, on the prime meridian or anywhere.
// Some are on the equator, and some at the map's top or bottom edge.
pub fn random_small_ring(edit rng: random.Rng, reach: Int) -> List<Point> {
  anywhere = random_point(edit rng)
  lon = [1_800_000_000, 1_800_000_000, 0, Int(anywhere.lon)][rng.below(4)]
  lat = [Int(anywhere.lat), Int(anywhere.lat), 0, 850_511_288, -850_511_288][rng.below(5)]
  List.filled_by(3 + rng.below(4), _ => random_point_near(edit rng, lon, lat, reach))
}

// A triangle whose first edge has nearly opposite ends. They're mostly beside the two cuts, or else
// beside the poles.
pub fn random_long_triangle(edit rng: random.Rng) -> List<Point> {
  anywhere = random_point(edit rng)
  lon = [0, 1_800_000_000, Int(anywhere.lon)][rng.below(3)]
  lat = [Int(anywhere.lat), 0, 900_000_000, -900_000_000][rng.below(4)]
  from = random_point_near(edit rng, lon, lat, random_scale(edit rng, 9))
  far_lon = if rng.below(4) == 0 { random_point(edit rng).lon } else { from.lon + 1_800_000_000 }
  to = random_point_near(edit rng, far_lon, -from.lat, random_scale(edit rng, 9))
  [from, to, random_point(edit rng)]
}

pub fn edges_of(corners: [Point]) -> List<(Point, Point)> {
  List.filled_by(corners.size, i => (corners[i], corners[(i + 1) % corners.size]))
}

// Counts the times that a ring runs anticlockwise round a point, on a flat map that the ring
// doesn't leave. That's its edges that pass north of the point going west, less those going east.
pub fn winding(corners: [Point], point: Point) -> Int {
  edges_of(corners).sum(((from, to)) => {
    if (from.lon <= point.lon) == (to.lon <= point.lon) { return 0 }
    (west, east) = if from.lon < to.lon { (from, to) } else { (to, from) }
    is_north = if from.lat == to.lat and from.lat.abs() == 900_000_000 {
      from.lat > 0
    } else {
      vector_of(west).cross(vector_of(east)).dot(vector_of(point)) < 0.0
    }

    if not is_north { 0 } else if from.lon > to.lon { 1 } else { -1 }
  })
}

// Counts the ring's edges that a walk between two points crosses from their right to their left,
// less those that it crosses the other way. This knows nothing of meridians.
pub fn crossings(corners: [Point], start: Point, end: Point) -> Int {
  (p, q) = (vector_of(start), vector_of(end))
  edges_of(corners).sum(((from, to)) => {
    (a, b) = (vector_of(from), vector_of(to))
    turns = [a.cross(b).dot(q), -a.cross(b).dot(p), p.cross(q).dot(a), -p.cross(q).dot(b)]
    if turns.all(turn => turn > 0.0) { 1 } else if turns.all(turn => turn < 0.0) { -1 } else { 0 }
  })
}
