// The tiles to spare round those that a fit chose.
part of covers

// Adds every tile that's at most `margin` columns and `margin` rows from one of the cover's own.
pub fn Cover.with_margin(take self, margin: Margin) -> Cover {
  require @margin == 0

  if margin == 0 { return self }
  columns = @columns.with_margin(margin)
  if @shape is not none { return Cover { ..self, columns, margin } }

  var blocks = @blocks.flat_map(block => block.with_margin(@columns.zoom, margin))
  blocks.sort_by_int(block => block.rows.first)
  Cover { columns, blocks }
}

// Returns two blocks if the margin crosses the seam.
fn Block.with_margin(self, zoom: Zoom, margin: Margin) -> List<Block> {
  rows = grid.rows_with_margin(zoom, @rows, margin)
  Columns.covering(zoom, @columns.grown(margin)).spans().map(columns => Block { columns, rows })
}

spec fn Cover.chose_near(self, x: Int, y: Int) -> Bool {
  0 <= y < 1 << @columns.zoom and any column in x - @margin..x + @margin + 1 {
    any row in y - @margin..y + @margin + 1 { @chose(column.floor_mod(1 << @columns.zoom), row) }
  }
}

// A page finds each column's neighbours afresh. That's at most twice the work of a page with no
// margin, since the margin also makes each column longer.
fn Cover.rows_with_margin_in(self, x: Int) -> Rows {
  across = grid.tiles_across(@columns.zoom)
  chosen =
    List.filled_by(2 * @margin + 1, at => @rows_chosen_in((x - @margin + at).floor_mod(across)))
  Rows.around(chosen, @columns.zoom, @margin)
}
