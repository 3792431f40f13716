// The tiles to spare round those that a fit chose.
part of covers

// Adds every tile that's at most `margin` columns and `margin` rows from one of the cover's own.
pub fn Cover.with_margin(take self, margin: Margin) -> Cover {
  require @margin == 0

  if margin == 0 { return self }
  columns = @columns.with_margin(margin)
  if @shape is not none { return Cover { ..self, columns, margin } }

  var blocks = @blocks.flat_map(block => block.with_margin(@columns.zoom, margin))
  blocks.sort_by_int(block => block.rows.first)
  Cover { columns, blocks }
}

// Returns two blocks if the margin crosses the seam.
fn Block.with_margin(self, zoom: Zoom, margin: Margin) -> List<Block> {
  rows = grid.rows_with_margin(zoom, @rows, margin)
  Columns.covering(zoom, @columns.grown(margin)).spans().map(columns => Block { columns, rows })
}

spec fn Cover.chose_near(self, x: Int, y: Int) -> Bool {
  0 <= y < 1 << @columns.zoom and any column in x - @margin..x + @margin + 1 {
    any row in y - @margin..y + @margin + 1 { @chose(column.floor_mod(1 << @columns.zoom), row) }
  }
}

// A page finds each column's neighbours afresh. That's at most twice the work of a page with no
// margin, since the margin also makes each column longer.
fn Cover.rows_with_margin_in(self, x: Int) -> Rows {
  across = grid.tiles_across(@columns.zoom)
  chosen =
    List.filled_by(2 * @margin + 1, at => @rows_chosen_in((x - @margin + at).floor_mod(across)))
  Rows.around(chosen, @columns.zoom, @margin)
}

// A count finds the rows of this many columns together, and so needs little memory.
const columns_at_once = 2048

fn Cover.count_with_margin(self, columns: Span) -> Int {
  decreases columns.last - columns.first

  if columns.size() > columns_at_once {
    middle = columns.first + columns.size() / 2
    return @count_with_margin(Span { first: columns.first, last: middle - 1 })
      + @count_with_margin(Span { first: middle, last: columns.last })
  }

  chosen = @rows_chosen_in_each(columns.grown(@margin))
  var total = 0
  for at in 0..columns.size() {
    total += Rows.around(chosen[at..at + 2 * @margin + 1], @columns.zoom, @margin).count()
  }

  total
}

// The columns may run past either side of the map.
fn Cover.rows_chosen_in_each(self, columns: Span) -> List<Rows> {
  across = grid.tiles_across(@columns.zoom)
  var chosen = List<Rows>()
  while chosen.size < columns.size() {
    first = (columns.first + chosen.size).floor_mod(across)
    size = min(columns.size() - chosen.size, across - first)
    chosen.append(@rows_chosen_on_map(Span { first, last: first + size - 1 }))
  }

  chosen
}

fn Cover.rows_chosen_on_map(self, columns: Span) -> List<Rows> {
  shape = @shape else panic("a box's margin is part of its blocks")
  var chosen = shape.rows_in_each(columns), x = columns.first
  while x <= columns.last {
    (band, under_boxes) = (@band_from(x), @rows_under_boxes(x))
    for at in x - columns.first..min(band.last, columns.last) - columns.first + 1 {
      chosen[at] = under_boxes.shared_with(chosen[at])
    }

    x = band.last + 1
  }

  chosen
}
