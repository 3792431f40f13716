// A plain model of which tiles a region touches. It looks at one tile at a time, with vectors. It
// starts from the outline, which says what's inside, and calls none of the code that finds tiles.
import math { pi }
import ./exact { Arc }
import ./grid { Tile }
import ./model { Vector }
import ./polygons { Edge, Polygon }

// In radians. The first is a millimetre on the ground, and the second is under a micron.
const clear_miss = 1.6e-10
const clear_hit = 1e-13

pub type Ground { edges: List<(Edge, Arc)> }

pub fn Ground.new(polygon: Polygon) -> Ground {
  outline = polygon.outline()
  var edges = copy outline.edges
  if outline.cap is some(cap) { edges.push(cap) }
  Ground { edges: edges.map(edge => (edge, Arc(edge.from, edge.to))) }
}

// Returns none if the region only comes very near the tile's border, so that either answer will do.
pub fn Ground.touches(self, tile: Tile) -> Bool? {
  if tile.z == 0 or @has_edge_on(tile, -clear_hit) { return true }
  if @has_edge_on(tile, clear_miss) { return none }

  // This is a little off the middle, which may be on a corner's meridian.
  @winding_at(lon_of(tile, 0.4321), lat_of(tile, 0.5)) != 0
}

// These are the usual formulas, in radians, for a place that's part of the way across a tile.
fn lon_of(tile: Tile, part: F64) -> F64 {
  ((F64(tile.x) + part) / F64(1 << tile.z) * 2.0 - 1.0) * pi
}

fn lat_of(tile: Tile, part: F64) -> F64 {
  ((1.0 - (F64(tile.y) + part) / F64(1 << tile.z) * 2.0) * pi).sinh().atan()
}

fn toward(lon: F64, lat: F64 = 0.0) -> Vector {
  Vector { x: lat.cos() * lon.cos(), y: lat.cos() * lon.sin(), z: lat.sin() }
}

// The tile is grown by `slack` on each side, and a top or bottom one goes on to the pole.
fn Ground.has_edge_on(self, tile: Tile, slack: F64) -> Bool {
  north = if tile.y == 0 { pi } else { lat_of(tile, 0.0) + slack }
  south = if tile.y + 1 == 1 << tile.z { -pi } else { lat_of(tile, 1.0) - slack }
  column = [lon_of(tile, 0.0) + pi / 2.0, lon_of(tile, 0.5), lon_of(tile, 1.0) - pi / 2.0].map(
    lon => toward(lon)
  )

  @edges.any(((_, arc)) => {
    arc.parts_facing(column, slack).any(((from, to)) => {
      min(from.lat(), to.lat()).to_radians() <= north
        and south <= max(from.lat(), to.lat()).to_radians()
    })
  })
}

// Counts the times that the outline passes north of a place going east, less those going west.
fn Ground.winding_at(self, lon: F64, lat: F64) -> Int {
  @edges.sum(((edge, arc)) => {
    laps = [edge.from.lon + edge.sweep, Int(edge.from.lon)].map(
      end => ((F64(end) / 1e7 - lon.to_degrees()) / 360.0).floor().to_int_clamped()
    )

    is_north = if edge.is_along_pole() {
      edge.from.lat > 0
    } else {
      arc.is_on_left(toward(lon, lat)) == (edge.sweep < 0)
    }

    if is_north { laps[0] - laps[1] } else { 0 }
  })
}
