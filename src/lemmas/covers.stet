// Steps toward the proof that a cover's pages list as many tiles as it counts.
part of covers

spec fn joined(pages: [Page]) -> [Tile] {
  claim result.size == pages.sum(page => page.tiles.size)

  last = pages.last() else return []
  joined(pages[..pages.size - 1]) + last.tiles
}

proof fn joining_keeps_counts(pages: [Page], tile: Tile) {
  claim joined(pages).count_of(tile) == pages.sum(page => page.tiles.count_of(tile))

  if pages.size > 0 { joining_keeps_counts(pages[..pages.size - 1], tile) }
}

proof fn a_list_of_each_tile_has_its_size(cover: Cover, tiles: [Tile]) {
  require every tile: Tile { tiles.count_of(tile) == Int(cover.includes(tile)) }
  claim tiles.size == cover.size()

  columns_agree(cover, tiles, 1 << cover.columns.zoom)
}

proof fn columns_agree(cover: Cover, tiles: [Tile], to: Int) {
  require every tile: Tile { tiles.count_of(tile) == Int(cover.includes(tile)) }
  require every tile in tiles { tile.z == cover.columns.zoom }
  require 0 <= to <= 1 << cover.columns.zoom
  claim tiles.count(tile => tile.x < to) == cover.size_of_columns(0, to)

  if to > 0 {
    columns_agree(cover, tiles, to - 1)
    rows_agree(cover, tiles, to - 1, 1 << cover.columns.zoom)
  }
}

proof fn rows_agree(cover: Cover, tiles: [Tile], x: Int, to: Int) {
  require every tile: Tile { tiles.count_of(tile) == Int(cover.includes(tile)) }
  require every tile in tiles { tile.z == cover.columns.zoom }
  require 0 <= x < 1 << cover.columns.zoom and 0 <= to <= 1 << cover.columns.zoom
  claim tiles.count(tile => tile.x == x and tile.y < to)
    == range_list(0, to).count(y => cover.holds(x, y))

  if to > 0 {
    spec last = Tile { z: cover.columns.zoom, x, y: to - 1 }
    rows_agree(cover, tiles, x, to - 1)
    prove cover.includes(last) == cover.holds(x, to - 1)
    prove tiles.count(tile => tile.x == x and tile.y < to)
      == tiles.count(tile => tile.x == x and tile.y < to - 1) + tiles.count_of(last)
  }
}

proof fn a_band_has_the_same_rows_throughout(cover: Cover, band: Span, rows: Rows) {
  require cover.is_band(band, cover.margin) and (cover.is_box() or cover.margin == 0)
  require every y: Int { rows.has(y) == cover.in_reach_of_box(band.first, y) }

  claim rows.are_within(1 << cover.columns.zoom)
  claim every x in band.first..band.last + 1 {
    every y: Int {
      cover.holds(x, y) == (rows.has(y) and (cover.shape is not some(shape) or shape.touches(x, y)))
    }
  }

  a_box_holds_what_is_in_reach(cover)
  prove every x in band.first..band.last + 1 {
    every y: Int { cover.in_reach_of_box(x, y) == rows.has(y) }
  }
}

proof fn a_band_is_under_the_same_boxes(cover: Cover, band: Span) {
  require cover.is_band(band, 0)
  claim every x in band.first..band.last + 1 {
    every y: Int {
      cover.is_under_box(x, y) == cover.is_under_box(band.first, y)
    }
  }
}
