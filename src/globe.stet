// Places on the globe. Angles are whole numbers of ticks, so that wrapping a longitude, comparing
// it with a meridian and finding its tile column are all exact.

// A tick is about a centimetre on the ground.
pub const ticks_per_degree = 10_000_000
pub const quarter_turn = 90 * ticks_per_degree
pub const half_turn = 180 * ticks_per_degree
pub const full_turn = 360 * ticks_per_degree

pub type Longitude = Int where -half_turn <= it <= half_turn
pub type Latitude = Int where -quarter_turn <= it <= quarter_turn

pub data Point { lon: Longitude, lat: Latitude }

// Returns the nearest point, or none if the latitude is past a pole or either number isn't finite.
// A viewer that has panned past the seam sends longitudes such as 190, so those wrap.
pub fn Point.from_degrees(lon: F64, lat: F64) -> Point? {
  if not (lon.is_finite() and lat.abs() <= 90.0) { return none }
  Point { lon: wrapped(to_ticks(lon.floor_mod(360.0))), lat: to_ticks(lat) }
}

pub fn Point.is_pole(self) -> Bool { @lat.abs() == quarter_turn }

// Returns the same meridian, from -180 degrees up to but not including 180.
pub fn wrapped(lon: Int) -> Longitude {
  claim result < half_turn and (lon - result).floor_mod(full_turn) == 0

  eastward = lon.floor_mod(full_turn)
  if eastward < half_turn { eastward } else { eastward - full_turn }
}

pub spec fn is_same_meridian(a: Int, b: Int) -> Bool { (a - b).floor_mod(full_turn) == 0 }

pub fn to_degrees(ticks: Int) -> F64 { F64(ticks) / F64(ticks_per_degree) }

fn to_ticks(degrees: F64) -> Int {
  (degrees * F64(ticks_per_degree)).round().to_int() else panic("an angle is at most a turn")
}
