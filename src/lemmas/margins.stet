// Steps toward the proof that a margin has just the tiles that are in reach of the fit's.
part of covers

// Returns how far east `to` is by the shorter way, which is negative if that's west.
spec fn steps_east(zoom: Zoom, from: Int, to: Int) -> Int {
  across = 1 << zoom
  if 2 * (to - from) > across {
    to - from - across
  } else if 2 * (from - to) > across {
    to - from + across
  } else {
    to - from
  }
}

proof fn neighbours_give_the_margin(cover: Cover, x: Int, chosen: [Rows]) {
  spec zoom = cover.columns.zoom
  spec margin = cover.margin

  require 0 <= x < 1 << zoom
  require chosen.size == 2 * margin + 1 and cover.chose_from(x - margin, chosen)

  claim every rows in chosen { rows.are_within(1 << zoom) }
  claim every y in 0..1 << zoom {
    cover.chose_near(x, y, margin) == any rows in chosen { rows.has_near(y, margin) }
  }

  prove every column in 0..1 << zoom {
    if columns_apart(zoom, column, x) <= margin {
      0 <= margin + steps_east(zoom, x, column) < chosen.size and every y: Int {
        chosen[margin + steps_east(zoom, x, column)].has(y) == cover.chose(column, y)
      }
    }
  }
}

proof fn reach_is_nearness(cover: Cover, tile: Tile, margin: Margin) {
  spec zoom = cover.columns.zoom

  require cover.margin == 0

  claim (any start: Tile { cover.includes(start) and is_in_reach(start, tile, margin) })
    == (tile.z == zoom and cover.chose_near(tile.x, tile.y, margin))

  prove every x in 0..1 << zoom {
    every y in 0..1 << zoom { cover.includes(Tile { z: zoom, x, y }) == cover.chose(x, y) }
  }
}

proof fn nearness_stays_in_the_columns(cover: Cover, margin: Margin) {
  spec zoom = cover.columns.zoom
  spec wider = cover.columns.with_margin(margin)
  claim every column in 0..1 << zoom {
    every x in 0..1 << zoom {
      if cover.columns.position_of(column) is not none
          and columns_apart(zoom, column, x) <= margin {
        wider.position_of(x) is not none
      }
    }
  }

  claim every x in 0..1 << zoom {
    every y: Int {
      if cover.chose_near(x, y, margin) { wider.position_of(x) is not none }
    }
  }
}

// Whether these are the shape's rows from column `first` on, with those that are under no box taken
// out of the first `done` of them.
spec fn Cover.is_cut_to_boxes(self, shape: Shape, first: Int, chosen: [Rows], done: Int) -> Bool {
  every at, rows in chosen {
    every y: Int {
      rows.has(y) == (shape.touches(first + at, y) and (at >= done or @is_under_box(first + at, y)))
    }
  }
}

proof fn only_its_columns_count(cover: Cover) {
  spec across = 1 << cover.columns.zoom
  spec first = cover.columns.first
  spec end = first + cover.columns.count

  require cover.margin > 0

  claim cover.size()
    == if end <= across {
      cover.size_of_columns(first, end)
    } else {
      cover.size_of_columns(first, across) + cover.size_of_columns(0, end - across)
    }

  if end <= across {
    other_columns_are_empty(cover, 0, first)
    other_columns_are_empty(cover, end, across)
  } else {
    other_columns_are_empty(cover, end - across, first)
  }
}

proof fn other_columns_are_empty(cover: Cover, from: Int, to: Int) {
  require cover.margin > 0 and 0 <= from and to <= 1 << cover.columns.zoom
  require every x in from..to { cover.columns.position_of(x) is none }
  claim cover.size_of_columns(from, to) == 0
}

spec fn Block.is_near(self, zoom: Zoom, x: Int, y: Int, margin: Int) -> Bool {
  @rows.first - margin <= y <= @rows.last + margin and @is_near_column(zoom, x, margin)
}

proof fn near_a_block_is_near_a_tile(cover: Cover, margin: Margin) {
  spec zoom = cover.columns.zoom

  require cover.is_box()

  claim every x in 0..1 << zoom {
    every y in 0..1 << zoom {
      cover.chose_near(x, y, margin)
        == any block in cover.blocks { block.is_near(zoom, x, y, margin) }
    }
  }

  prove every block in cover.blocks {
    every x in 0..1 << zoom {
      block.is_near_column(zoom, x, margin)
        == any column in block.columns.first..block.columns.last + 1 {
          columns_apart(zoom, column, x) <= margin
        }
    }
  }

  prove every block in cover.blocks {
    every column in block.columns.first..block.columns.last + 1 {
      every y in block.rows.first - margin..block.rows.last + margin + 1 {
        any row in y - margin..y + margin + 1 { cover.chose(column, row) }
      }
    }
  } by {
    prove cover.chose(column, min(max(y, block.rows.first), block.rows.last))
  }
}

proof fn a_box_holds_what_is_in_reach(cover: Cover) {
  claim every x in 0..1 << cover.columns.zoom {
    every y: Int {
      if cover.is_box() { cover.holds(x, y) == cover.in_reach_of_box(x, y) }
    }
  }

  if cover.is_box() { near_a_block_is_near_a_tile(cover, cover.margin) }
}
