// A plain model of the globe for tests. It works on vectors in space, and calls none of the code
// that it checks.
import ./globe { Point }

pub data Vector { x: F64, y: F64, z: F64 }

pub fn at(lon: F64, lat: F64) -> Point {
  Point {
    lon: (lon * 1e7).round().to_int() else panic("a number"),
    lat: (lat * 1e7).round().to_int() else panic("a number"),
  }
}

pub fn vector_of(point: Point) -> Vector {
  lon = (F64(point.lon) / 1e7).to_radians()
  lat = (F64(point.lat) / 1e7).to_radians()
  Vector { x: lat.cos() * lon.cos(), y: lat.cos() * lon.sin(), z: lat.sin() }
}

pub fn Vector.lon(self) -> F64 { @y.atan2(@x).to_degrees() }

pub fn Vector.lat(self) -> F64 { @z.atan2(@x.hypot(@y)).to_degrees() }

pub fn Vector.dot(self, other: Vector) -> F64 { @x * other.x + @y * other.y + @z * other.z }

pub fn Vector.cross(self, other: Vector) -> Vector {
  Vector {
    x: @y * other.z - @z * other.y,
    y: @z * other.x - @x * other.z,
    z: @x * other.y - @y * other.x,
  }
}

// Rounding spoils this model for an arc whose ends are within a degree or so of being opposite.
pub fn are_nearly_opposite(from: Point, to: Point) -> Bool {
  vector_of(from).dot(vector_of(to)) < -0.9999
}

// Returns evenly spaced points on the great circle, from one end to the other.
pub fn walk(from: Point, to: Point, steps: Int) -> List<Vector> {
  (a, b) = (vector_of(from), vector_of(to))
  normal = a.cross(b)
  length = normal.dot(normal).sqrt().atan2(a.dot(b))
  if length == 0.0 { return [a] }

  List.filled_by(steps + 1, step => {
    along = length * F64(step) / F64(steps)
    (u, v) = ((length - along).sin() / length.sin(), along.sin() / length.sin())
    Vector { x: u * a.x + v * b.x, y: u * a.y + v * b.y, z: u * a.z + v * b.z }
  })
}

pub fn ring(positions: [(F64, F64)]) -> List<Point> { positions.map(((lon, lat)) => at(lon, lat)) }
