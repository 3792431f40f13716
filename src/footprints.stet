// Which tiles a box takes, in terms of the tiles' borders, and which a margin takes. This is only
// for claims, and calls none of the code that finds columns and rows.
import ./globe { Longitude, full_turn, half_turn }
import ./grid { Tile, Zoom }
import ./mercator { Depth, depth, map_depth }
import ./pieces { Bounds }

pub spec fn takes(box: Bounds, tile: Tile) -> Bool {
  takes_column(box, tile.z, tile.x) and takes_row(box, tile.z, tile.y)
}

pub spec fn takes_column(box: Bounds, zoom: Zoom, x: Int) -> Bool {
  overlaps(zoom, x, box.west + half_turn, box.east + half_turn, full_turn)
}

pub spec fn takes_row(box: Bounds, zoom: Zoom, y: Int) -> Bool {
  overlaps(zoom, y, depth(box.north), depth(box.south), map_depth)
}

// Whether a column or a row holds `start`, or has some of the way from there to `end`, on a map
// that's `size` across.
spec fn overlaps(zoom: Zoom, index: Int, start: Int, end: Int, size: Int) -> Bool {
  (from, to) = (min(start, size - 1) * (1 << zoom), end * (1 << zoom))
  from < (index + 1) * size and (index * size <= from or index * size < to)
}

// Whether a viewer passes over `tile` by panning at most `margin` tiles each way from `start`.
pub spec fn is_in_reach(start: Tile, tile: Tile, margin: Int) -> Bool {
  tile.z == start.z
    and columns_apart(start.z, start.x, tile.x) <= margin
    and start.y - margin <= tile.y <= start.y + margin
}

// The shorter way may be across the seam.
pub spec fn columns_apart(zoom: Zoom, a: Int, b: Int) -> Int {
  min(max(a - b, b - a), (1 << zoom) - max(a - b, b - a))
}

// A tile shows what's on its borders too.
spec fn shows(tile: Tile, lon: Longitude, down: Depth) -> Bool {
  tile.x * full_turn <= (lon + half_turn) * (1 << tile.z) <= (tile.x + 1) * full_turn
    and tile.y * map_depth <= down * (1 << tile.z) <= (tile.y + 1) * map_depth
}

// Whatever is inside a box on the map, even between two ticks of latitude, is on a tile that it
// takes.
pub proof fn no_point_of_a_box_is_missed(box: Bounds, zoom: Zoom, lon: Longitude, down: Depth) {
  require box.west <= lon <= box.east and depth(box.north) <= down <= depth(box.south)
  claim any tile: Tile {
    tile.z == zoom and takes(box, tile) and shows(tile, lon, down)
  }

  x = tile_holding(zoom, min(box.west, half_turn - 1) + half_turn, lon + half_turn, full_turn)
  y = tile_holding(zoom, min(depth(box.north), map_depth - 1), down, map_depth)
  tile = Tile { z: zoom, x, y }
  prove takes(box, tile) and shows(tile, lon, down)
}

// Of the two tiles that a point on a border is on, this is the one that's nearer to `start`.
spec fn tile_holding(zoom: Zoom, start: Int, point: Int, size: Int) -> Int {
  if size <= 0 { return 0 }
  (point * (1 << zoom) - if start < point { 1 } else { 0 }).floor_div(size)
}
