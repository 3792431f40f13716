// The tiles to spare round those that a fit chose.
part of covers

// Adds every tile that's at most `margin` columns and `margin` rows from one of the cover's own.
pub fn Cover.with_margin(take self, margin: Margin) -> Cover {
  require @shape is none

  if margin == 0 { return self }

  var blocks = @blocks.flat_map(block => block.with_margin(@columns.zoom, margin))
  blocks.sort_by_int(block => block.rows.first)
  Cover { columns: @columns.with_margin(margin), blocks }
}

// Returns two blocks if the margin crosses the seam.
fn Block.with_margin(self, zoom: Zoom, margin: Margin) -> List<Block> {
  rows = grid.rows_with_margin(zoom, @rows, margin)
  Columns.covering(zoom, @columns.grown(margin)).spans().map(columns => Block { columns, rows })
}
