// Great-circle arcs for tests, good to a millionth of a tick however close or nearly opposite their
// ends are. Like the model, this calls none of the code that it checks.
//
// Floats can't find the plane through two such points, so that's done with 160-bit fractions.
import big { Integer }
import math { pi }
import ./globe { Point }
import ./model { Vector, vector_of }

const fraction_bits = 160
const pi_in_hex = "3243f6a8885a308d313198a2e03707344a4093822"

// It leaves `start` toward `heading`. `length` is in radians.
pub type Arc { start: Vector, heading: Vector, length: F64 }

// Two opposite points have no arc, except that a piece's edge from pole to pole has a meridian.
pub fn Arc.new(from: Point, to: Point) -> Arc {
  start = vector_of(from)
  if from.lat == -to.lat and from.lat.abs() == 900_000_000 {
    return Arc { ..Arc(from, Point { lon: from.lon, lat: 0 }), length: pi }
  }

  normal = exact_cross(from, to)
  sine = normal.dot(normal).sqrt()
  cosine = start.dot(vector_of(to))
  if sine < 1e-30 {
    if cosine < 0.0 { panic("the ends are opposite") }
    return Arc { start, heading: start, length: 0.0 }
  }

  axis = Vector { x: normal.x / sine, y: normal.y / sine, z: normal.z / sine }
  Arc { start, heading: axis.cross(start), length: sine.atan2(cosine) }
}

fn Arc.at(self, angle: F64) -> Vector {
  (u, v) = (angle.cos(), angle.sin())
  Vector {
    x: u * @start.x + v * @heading.x,
    y: u * @start.y + v * @heading.y,
    z: u * @start.z + v * @heading.z,
  }
}

// Returns evenly spaced points from one end to the other, and then those that a box is likeliest to
// miss: where the arc turns back from a pole, and just either side of where it may be cut.
pub fn Arc.walk(self, steps: Int) -> List<Vector> {
  highest = @heading.z.atan2(@start.z)
  cut = (-@start.y).atan2(@heading.y).floor_mod(pi)
  hair = 2e-11  // about a hundredth of a tick
  special = [highest, highest + pi, cut - hair, cut + hair].filter(angle => 0.0 < angle < @length)
  angles = List.filled_by(steps + 1, step => @length * F64(step) / F64(steps)) + special
  angles.map(angle => @at(angle))
}

pub fn Arc.is_on_left(self, place: Vector) -> Bool { @start.cross(@heading).dot(place) > 0.0 }

// Returns the ends of the arc's parts that are in the hemispheres around all of these directions,
// or within `slack` of them. No part turns back from a pole.
pub fn Arc.parts_facing(self, directions: [Vector], slack: F64) -> List<(Vector, Vector)> {
  highest = @heading.z.atan2(@start.z)
  var breaks: List<F64> = [highest, highest + pi]
  for direction in directions {
    (u, v) = (@start.dot(direction), @heading.dot(direction))
    (nearest, reach) = (v.atan2(u), (-slack / u.hypot(v)).acos())
    breaks.extend([nearest - reach, nearest + reach])
  }

  within = breaks.map(angle => angle.floor_mod(2.0 * pi)).filter(angle => angle < @length)
  angles = (within + [0.0, @length]).sorted_by(angle => angle)
  List
    .filled_by(angles.size - 1, at => (angles[at], angles[at + 1]))
    .filter(((a, b)) => directions.all(direction => @at((a + b) / 2.0).dot(direction) >= -slack))
    .map(((a, b)) => (@at(a), @at(b)))
}

// Returns how far a place is from the nearest point of the arc, in ticks.
pub fn Arc.distance_to(self, place: Vector) -> F64 {
  abreast = place.dot(@heading).atan2(place.dot(@start)).floor_mod(2.0 * pi)
  chords = [0.0, min(abreast, @length)].map(angle => {
    near = @at(angle)
    (near.x - place.x).hypot(near.y - place.y).hypot(near.z - place.z)
  })

  min(chords[0], chords[1]).to_degrees() * 1e7
}

fn exact_cross(from: Point, to: Point) -> Vector {
  (a, b) = (exact_vector_of(from), exact_vector_of(to))
  Vector {
    x: to_float(times(a.1, b.2).sub(times(a.2, b.1))),
    y: to_float(times(a.2, b.0).sub(times(a.0, b.2))),
    z: to_float(times(a.0, b.1).sub(times(a.1, b.0))),
  }
}

fn exact_vector_of(point: Point) -> (Integer, Integer, Integer) {
  (cos_lon, sin_lon) = cos_and_sin(point.lon)
  (cos_lat, sin_lat) = cos_and_sin(point.lat)
  (times(cos_lat, cos_lon), times(cos_lat, sin_lon), sin_lat)
}

// Sums their Taylor series, whose terms take turns.
fn cos_and_sin(ticks: Int) -> (Integer, Integer) {
  half_turn = Integer.parse_radix(pi_in_hex, 16, pi_in_hex.size) else panic("a number")
  angle = divided(half_turn.mul_int(ticks), 1_800_000_000)

  var sums = [Integer.from_int(0), Integer.from_int(0)], term = one(), power = 0
  while not term.is_zero() {
    sums[power % 2] = sums[power % 2].add(if power % 4 < 2 { copy term } else { term.neg() })
    power += 1
    term = divided(times(term, angle), power)
  }

  (sums[0], sums[1])
}

fn one() -> Integer { Integer.from_int(1).shl(fraction_bits) }

fn times(a: Integer, b: Integer) -> Integer { a.mul(b).shr(fraction_bits) }

fn divided(a: Integer, by: Int) -> Integer {
  a.div_rem_truncated(Integer.from_int(by))?.quotient else panic("the divisor isn't 0")
}

fn to_float(a: Integer) -> F64 { a.divide_to_float(one()) else panic("it's small") }

test "the series are good to far more places than a float has" {
  (_, half) = cos_and_sin(300_000_000)
  expect to_float(half.mul_int(2).sub(one())).abs() < 1e-45

  (minus_one, zero) = cos_and_sin(each(1_800_000_000, -1_800_000_000))
  expect to_float(minus_one.add(one())).abs() < 1e-45 and to_float(zero).abs() < 1e-45
}
