// A polygon's outline, in stretches that don't cross the seam or turn back from a pole. The part of
// one that's in a column of tiles then reaches just from where it enters to where it leaves.
//
// Latitudes are kept as their tangents, since a great circle's are cheap to find.
import math { pi }
import ./arcs { Circle }
import ./globe { Latitude, half_turn, full_turn, quarter_turn, to_degrees, wrapped }
import ./grid { Zoom }
import ./polygons { Edge, Outline }

// Here longitudes are counted in steps, which are so short that every column's border is on one.
const steps_per_tick = 1 << 20
const half_world = half_turn * steps_per_tick

// Every stretch is taken to be this much wider on each side, so that rounding loses no tile. It's
// in radians, and is six microns on the ground, which is hundreds of times what the formulas can
// lose.
const float_error = 1e-12

// `lon` is in steps.
pub data Meridian { lon: Int, cos: F64, sin: F64 }

fn Meridian.at(lon: Int) -> Meridian {
  angle = F64(lon) / F64(half_world) * pi
  Meridian { lon, cos: angle.cos(), sin: angle.sin() }
}

pub fn western_border(zoom: Zoom, x: Int) -> Meridian { Meridian.at(border_lon(zoom, x)) }

pub fn border_lon(zoom: Zoom, x: Int) -> Int { x * ((2 * half_world) >> zoom) - half_world }

// `lon` is in steps.
data End { lon: Int, tangent: F64 }

fn End.at(lon: Int, lat: Latitude) -> End {
  End { lon: lon * steps_per_tick, tangent: to_degrees(lat).to_radians().tan() }
}

pub type Stretch {
  west: End,
  east: End,
  winding: Int,  // how many times the outline runs east along it, less those that it runs west
  circle: Circle,
  circle_slack: F64,
  lowest: F64,
  highest: F64,
}

// One that runs along a meridian or a pole needs no circle, since its ends say where it is.
fn Stretch.new(west: End, east: End, winding: Int, circle: Circle = arcs.equator) -> Stretch {
  lowest = min(west.tangent, east.tangent)
  highest = max(west.tangent, east.tangent)
  Stretch {
    west,
    east,
    winding,
    circle,
    circle_slack: slack_at(circle.cos_part.hypot(circle.sin_part)),
    lowest: lowest - slack_at(lowest),
    highest: highest + slack_at(highest),
  }
}

// Returns how much a tangent has to change to move a circle that rises this high by `float_error`.
fn slack_at(tangent: F64) -> F64 { float_error * tangent.hypot(1.0) }

// Whether any point of it is between these longitudes, or on one of them.
pub fn Stretch.meets(self, west: Int, east: Int) -> Bool { @west.lon <= east and west <= @east.lon }

// The part of a stretch that's in one column, with its lowest and highest tangents. `winding` is
// the stretch's if it crosses the meridian that's just east of the column's western border.
pub data Pass { lowest: F64, highest: F64, winding: Int }

pub fn Stretch.pass_between(self, west: Meridian, east: Meridian) -> Pass? {
  if not @meets(west.lon, east.lon) { return none }
  entering = if west.lon <= @west.lon { @west.tangent } else { tangent_at(@circle, west) }
  leaving = if east.lon >= @east.lon { @east.tangent } else { tangent_at(@circle, east) }

  // On a steep circle the slack is a long way, and could run past the stretch's ends.
  Pass {
    lowest: (min(entering, leaving) - @circle_slack).clamp(@lowest, @highest),
    highest: (max(entering, leaving) + @circle_slack).clamp(@lowest, @highest),
    winding: if @west.lon <= west.lon < @east.lon { @winding } else { 0 },
  }
}

// Leaving out the stretches that miss some columns makes no difference to any of those columns.
pub proof fn others_make_no_pass(
  all: [Stretch],
  from: Int,
  to: Int,
  west: Meridian,
  east: Meridian,
) {
  require from <= west.lon and east.lon <= to
  claim identical(
    all
      .filter(stretch => stretch.meets(from, to))
      .filter_map(stretch => stretch.pass_between(west, east)),
    all.filter_map(stretch => stretch.pass_between(west, east)),
  )

  if all.size > 0 {
    others_make_no_pass(all[..all.size - 1], from, to, west, east)
  }
}

fn tangent_at(circle: Circle, meridian: Meridian) -> F64 {
  circle.cos_part * meridian.cos + circle.sin_part * meridian.sin
}

pub fn of(outline: Outline) -> List<Stretch> {
  var at_poles = outline.edges.filter(edge => edge.is_along_pole())
  if outline.cap is some(cap) { at_poles.push(cap) }

  outline.edges.filter(edge => not edge.is_along_pole()).flat_map(along_arc)
    + along_pole(at_poles, quarter_turn)
    + along_pole(at_poles, -quarter_turn)
}

fn western_lon(edge: Edge) -> Int { wrapped(edge.from.lon + min(edge.sweep, 0)) }

fn along_arc(edge: Edge) -> List<Stretch> {
  (west, east) = if edge.sweep < 0 { (edge.to, edge.from) } else { (edge.from, edge.to) }
  circle = if edge.sweep == 0 { arcs.equator } else { arcs.circle_through(west, east) }

  // An edge that meets the seam is at both sides of the map, and runs off each.
  var stretches = List<Stretch>()
  for shift in [-full_turn, 0, full_turn] {
    start = End.at(western_lon(edge) + shift, west.lat)
    end = End.at(western_lon(edge) + shift + edge.sweep.abs(), east.lat)
    if end.lon < -half_world or start.lon > half_world { continue }

    turn = turning_point_from(circle, start.lon)
    if start.lon < turn.lon < end.lon {
      stretches.push(Stretch(start, turn, edge.sweep.sign(), circle))
      stretches.push(Stretch(turn, end, edge.sweep.sign(), circle))
    } else {
      stretches.push(Stretch(start, end, edge.sweep.sign(), circle))
    }
  }

  stretches
}

// Returns the first place where a circle turns back from either pole, going east from `start`.
fn turning_point_from(circle: Circle, start: Int) -> End {
  northernmost = (circle.sin_part.atan2(circle.cos_part) / pi * F64(half_world)).to_int()
    else panic("an angle is at most half a turn")

  lon = start + (northernmost - start).floor_mod(half_world)
  End { lon, tangent: tangent_at(circle, Meridian.at(lon)) }
}

// A ring can run along a pole thousands of times. Those are added up here, so that they're no more
// work for each column than one is.
fn along_pole(edges: [Edge], lat: Latitude) -> List<Stretch> {
  // Going east from the seam, each is a longitude and a change in the passes and the winding there.
  var changes = List<(Int, Int, Int)>()
  for edge in edges {
    if edge.from.lat != lat { continue }
    (west, sign) = (western_lon(edge), edge.sweep.sign())
    east = west + edge.sweep.abs()
    laps = (east + half_turn) / full_turn
    changes.extend([(-half_turn, laps, laps * sign), (west, 1, sign), (wrapped(east), -1, -sign)])
  }

  changes.sort_by_int(change => change.0)
  var stretches = List<Stretch>(), passes = 0, winding = 0
  for at, (lon, more_passes, more_winding) in changes {
    passes += more_passes
    winding += more_winding
    next = if at + 1 < changes.size { changes[at + 1].0 } else { half_turn }
    if passes > 0 and lon < next {
      stretches.push(Stretch(End.at(lon, lat), End.at(next, lat), winding))
    }
  }

  stretches
}
