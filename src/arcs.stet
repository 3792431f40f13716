// Great-circle arcs. An arc runs the short way round between two points.
import ./globe { Latitude, Longitude, Point, half_turn, quarter_turn, ticks_per_degree, to_degrees }

// Returns the southernmost and northernmost latitudes on the arc, rounded outward.
pub fn latitude_range(from: Point, to: Point) -> (Latitude, Latitude) {
  claim result.0 <= min(from.lat, to.lat) and max(from.lat, to.lat) <= result.1

  south = min(from.lat, to.lat)
  north = max(from.lat, to.lat)

  // An arc along a meridian has no bulge, and every arc that ends at a pole is along one.
  if from.lon == to.lon or from.is_pole() or to.is_pole() { return (south, north) }
  with_bulge(from, to, (south, north), northward(from, to), northward(to, from))
}

// `lat` is rounded to the nearest tick. `range` is like `latitude_range`, but only for the part
// that leads up to the crossing.
pub data Crossing { lat: Latitude, range: (Latitude, Latitude) }

// Follows the arc to a meridian that lies between its ends.
pub fn crossing(from: Point, to: Point, lon: Int) -> Crossing {
  // Always starting from the same end gives the same rounding in both directions.
  (start, end, direction) = if from.lon < to.lon { (from, to, 1.0) } else { (to, from, -1.0) }
  (x, y, z) = normal(start, end)
  (cos_offset, sin_offset) = (cos(lon - start.lon), sin(lon - start.lon))
  rise = -(x * cos_offset + y * sin_offset)
  ticks = ticks_of((rise * z.sign()).atan2(z.abs()))

  // A crossing that's on a whole tick, as on the equator, mustn't be rounded out to the next one.
  float_error = 1e-6
  south = min(from.lat, latitude_of((ticks + float_error).floor()))
  north = max(from.lat, latitude_of((ticks - float_error).ceil()))

  returning = direction * (y * cos_offset - x * sin_offset)
  Crossing {
    lat: latitude_of(ticks.round()),
    range: with_bulge(from, to, (south, north), northward(from, to), returning),
  }
}

// Widens the range of a part of the arc, given how far it heads north from each of its ends. It
// turns back only if it heads toward the same pole from both.
fn with_bulge(
  from: Point,
  to: Point,
  range: (Latitude, Latitude),
  leaving: F64,
  returning: F64,
) -> (Latitude, Latitude) {
  (south, north) = range
  if leaving > 0.0 and returning > 0.0 { return (south, max(north, apex(from, to))) }
  if leaving < 0.0 and returning < 0.0 { return (min(south, -apex(from, to)), north) }
  range
}

// A great circle that misses the poles. At any longitude, the tangent of its latitude is
// `cos_part` times the longitude's cosine, plus `sin_part` times its sine.
pub data Circle { cos_part: F64, sin_part: F64 }

pub const equator = Circle { cos_part: 0.0, sin_part: 0.0 }

// The arc mustn't run along a meridian.
pub fn circle_through(from: Point, to: Point) -> Circle {
  (x, y, z) = normal(from, to)
  Circle {
    cos_part: (y * sin(from.lon) - x * cos(from.lon)) / z,
    sin_part: -(x * sin(from.lon) + y * cos(from.lon)) / z,
  }
}

// Whether the ends are over 150 degrees apart. Moving one of them then moves the middle of the arc
// by twice as much or more, with no limit as they near 180.
pub fn is_nearly_half_a_circle(from: Point, to: Point) -> Bool {
  limit = 150 * ticks_per_degree

  // An arc is no longer than the way along a meridian and then a parallel.
  if (to.lat - from.lat).abs() + globe.wrapped(to.lon - from.lon).abs() <= limit { return false }
  sin(from.lat) * sin(to.lat) + cos(from.lat) * cos(to.lat) * cos(to.lon - from.lon) < cos(limit)
}

// Returns how far east the arc has gone after a quarter of a circle, and its latitude there.
pub fn quarter_circle_along(from: Point, to: Point) -> (Longitude, Latitude) {
  // That point's direction from the globe's centre is the arc's heading as it leaves `from`.
  north = northward(from, to)
  (x, y, z) = (-north * sin(from.lat), cos(to.lat) * sin(to.lon - from.lon), north * cos(from.lat))
  sweep = ticks_of(y.atan2(x)).round().to_int(-half_turn, half_turn)
    else panic("an angle from a meridian is a longitude")

  (sweep, latitude_of(ticks_of(z.atan2(x.hypot(y))).round()))
}

// It's on a globe of radius 1. `error` is the most that `size` may be out by, which only matters if
// the arc's ends are nearly opposite.
pub data Area { size: F64, error: F64 }

// Returns the area between the arc and the equator. It's positive for an arc that runs east in the
// northern hemisphere, or west in the southern one.
pub fn area_from_equator(from: Point, to: Point) -> Area {
  half_sweep = radians_of(globe.wrapped(to.lon - from.lon)) / 2.0
  rise = half_sweep.sin() * (radians_of(from.lat + to.lat) / 2.0).sin()
  run = half_sweep.cos() * (radians_of(from.lat - to.lat) / 2.0).cos()
  run_error = 5e-16  // from rounding the angles of its two cosines
  Area {
    size: 2.0 * rise.atan2(run),
    error: 2.0 * run_error * rise.abs() / rise.hypot(run).powi(2),
  }
}

// Returns the highest latitude on the arc's whole great circle, rounded up.
fn apex(from: Point, to: Point) -> Latitude {
  float_error = 0.01  // in ticks, and thousands of times what the formula can lose
  (x, y, z) = normal(from, to)
  ticks = (ticks_of(x.hypot(y).atan2(z.abs())) + float_error).ceil()
  latitude_of(min(ticks, F64(quarter_turn)))
}

// Returns a vector at right angles to the arc's plane, with the globe turned so that `from` is at
// longitude 0. Its z axis points at the north pole.
fn normal(from: Point, to: Point) -> (F64, F64, F64) {
  across = cos(to.lat) * sin(to.lon - from.lon)
  (-sin(from.lat) * across, -northward(from, to), cos(from.lat) * across)
}

// Returns the northward part of the arc's heading as it leaves `from`, times the sine of its
// length.
//
// That's cos a sin b - sin a cos b cos sweep, for latitudes a and b. But those terms cancel if the
// ends are close or nearly opposite, so each of those cases has a form that keeps its digits.
fn northward(from: Point, to: Point) -> F64 {
  sweep = globe.wrapped(to.lon - from.lon).abs()
  scale = 2.0 * sin(from.lat) * cos(to.lat)
  if sweep <= quarter_turn {
    sin(to.lat - from.lat) + scale * half_sine_squared(sweep)
  } else {
    sin(to.lat + from.lat) - scale * half_sine_squared(half_turn - sweep)
  }
}

fn half_sine_squared(ticks: Int) -> F64 { (radians_of(ticks) / 2.0).sin().powi(2) }

// The angle is folded into a quarter turn while it's still exact, so that a result near 0 keeps
// its digits.
fn sin(ticks: Int) -> F64 {
  angle = globe.wrapped(ticks)
  radians_of(angle.sign() * min(angle.abs(), half_turn - angle.abs())).sin()
}

fn cos(ticks: Int) -> F64 { sin(quarter_turn - ticks) }

fn radians_of(ticks: Int) -> F64 { to_degrees(ticks).to_radians() }

fn ticks_of(radians: F64) -> F64 { radians.to_degrees() * F64(ticks_per_degree) }

fn latitude_of(ticks: F64) -> Latitude {
  ticks.to_int(-quarter_turn, quarter_turn) else panic("an angle from the equator is a latitude")
}
