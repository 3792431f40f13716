// A cursor is a page's `next` or `from`. It names the tile that a page starts at.
part lemmas/cursors

import ./covers { Cover }
import ./grid { Tile }

pub fn cursor_of(tile: Tile) -> Text { "{tile.z}-{tile.x}-{tile.y}" }

fn tile_named(cursor: Str) -> Tile? {
  [z, x, y] = cursor.split('-').list() else return none
  Tile.at(try z.to_int(), try x.to_int(), try y.to_int())
}

// Returns none unless the cursor names one of the cover's tiles.
pub fn read_cursor(cover: Cover, cursor: Str) -> Tile? {
  tile = try tile_named(cursor)
  if cover.has(tile) { tile } else { none }
}
