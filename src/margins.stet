// The tiles to spare round those that a fit chose.
part of covers

// Adds every tile that's at most `margin` columns and `margin` rows from one of the cover's own.
pub fn Cover.with_margin(take self, margin: Margin) -> Cover {
  proved require @margin == 0
  claim every tile: Tile {
    result.includes(tile)
      == any start: Tile { @includes(start) and is_in_reach(start, tile, margin) }
  }

  claim every a: Tile {
    every b: Tile {
      if @includes(a) and @includes(b) { result.is_before(a, b) == @is_before(a, b) }
    }
  }

  claim result.columns.count == min(@columns.count + 2 * margin, 1 << @columns.zoom)
  claim result.is_box() == @is_box()
  claim if margin == 0 { identical(result, self) }

  prove every tile: Tile {
    (any start: Tile { @includes(start) and is_in_reach(start, tile, margin) })
      == (tile.z == @columns.zoom and @chose_near(tile.x, tile.y, margin))
  } by {
    reach_is_nearness(self, tile, margin)
  }

  if margin == 0 { return self }
  proof nearness_stays_in_the_columns(self, margin)
  Cover { ..self, columns: @columns.with_margin(margin), margin }
}

spec fn Block.is_near_column(self, zoom: Zoom, x: Int, margin: Int) -> Bool {
  (first, last) = (@columns.first - margin, @columns.last + margin)
  first <= x <= last or first <= x - (1 << zoom) or x + (1 << zoom) <= last
}

spec fn Block.has_margin_within(self, columns: Columns, margin: Int) -> Bool {
  every x in 0..1 << columns.zoom {
    if @is_near_column(columns.zoom, x, margin) { columns.position_of(x) is not none }
  }
}

// Whether one of its columns is at most `margin` from this one, across the seam or not.
fn Block.reaches(self, zoom: Zoom, x: Int, margin: Margin) -> Bool {
  proved require @is_on_map(zoom) and 0 <= x < 1 << zoom
  claim result == @is_near_column(zoom, x, margin)

  (west, east, across) = (x - margin, x + margin, grid.tiles_across(zoom))
  if @columns.first <= east and west <= @columns.last { return true }

  // Most columns are far from the seam, and testing that first keeps a count quick.
  (east >= across and @columns.first <= east - across)
    or (west < 0 and west + across <= @columns.last)
}

spec fn Cover.in_reach_of_box(self, x: Int, y: Int) -> Bool {
  0 <= y < 1 << @columns.zoom
    and any block in @blocks { block.is_near(@columns.zoom, x, y, @margin) }
}

fn Cover.is_near_box(self, x: Int, y: Int) -> Bool {
  proved require 0 <= x < 1 << @columns.zoom and 0 <= y < 1 << @columns.zoom
  claim result == @in_reach_of_box(x, y)

  @blocks.any(
    block => block.reaches(@columns.zoom, x, @margin) and block.rows.grown(@margin).has(y)
  )
}

// A box's margin is a larger box, so this needn't look at the neighbouring columns.
fn Cover.rows_near_boxes(self, x: Int) -> Rows {
  proved require 0 <= x < 1 << @columns.zoom
  claim every y: Int { result.has(y) == @in_reach_of_box(x, y) }

  if @margin == 0 { return @rows_under_boxes(x) }
  var rows = Rows()
  for block in @blocks {
    if block.reaches(@columns.zoom, x, @margin) {
      rows.add(grid.rows_with_margin(@columns.zoom, block.rows, @margin))
    }
  }

  rows
}

spec fn Cover.chose_near(self, x: Int, y: Int, margin: Int) -> Bool {
  0 <= y < 1 << @columns.zoom and any column in 0..1 << @columns.zoom {
    columns_apart(@columns.zoom, column, x) <= margin
      and any row in y - margin..y + margin + 1 { @chose(column, row) }
  }
}

// Whether these are the rows that the fit chose in each column from `first` on, round the world.
spec fn Cover.chose_from(self, first: Int, chosen: [Rows]) -> Bool {
  every at, rows in chosen {
    every y: Int {
      rows.has(y) == @chose((first + at).floor_mod(1 << @columns.zoom), y)
    }
  }
}

// A page finds each column's neighbours afresh. That's only about twice the work of a page with no
// margin at worst, since the margin also makes each column longer.
fn Cover.rows_with_margin_in(self, x: Int) -> Rows {
  proved require 0 <= x < 1 << @columns.zoom
  claim every y: Int { result.has(y) == @chose_near(x, y, @margin) }

  across = grid.tiles_across(@columns.zoom)
  chosen =
    List.filled_by(2 * @margin + 1, at => @rows_chosen_in((x - @margin + at).floor_mod(across)))
  proof neighbours_give_the_margin(self, x, chosen)
  Rows.around(chosen, @columns.zoom, @margin)
}

// This visits every column, so a box cover, which can have a billion, is counted by bands instead.
fn Cover.count_with_margin(self) -> Int {
  proved require @margin > 0
  claim result == @size()

  proof only_its_columns_count(self)
  spans = @columns.spans()
  var total = 0
  for at, columns in spans {
    invariant total == spans[..at].sum(span => @size_of_columns(span.first, span.last + 1))

    total += @count_with_margin_in(columns)
  }

  total
}

// A count finds the rows of this many columns together, and so needs little memory.
const columns_at_once = 2048

fn Cover.count_with_margin_in(self, columns: Span) -> Int {
  proved require @margin > 0
  proved require every x in columns.first..columns.last + 1 { @columns.position_of(x) is not none }
  claim result == @size_of_columns(columns.first, columns.last + 1)
  decreases columns.last - columns.first

  if columns.halves_if_over(columns_at_once) is some((west, east)) {
    return @count_with_margin_in(west) + @count_with_margin_in(east)
  }

  chosen = @rows_chosen_in_each(columns.grown(@margin))
  var total = 0
  for at in 0..columns.size() {
    invariant total == @size_of_columns(columns.first, columns.first + at)

    neighbours = chosen[at..at + 2 * @margin + 1]
    proof neighbours_give_the_margin(self, columns.first + at, neighbours)
    rows = Rows.around(neighbours, @columns.zoom, @margin)
    proof count_same(
      range_list(0, 1 << @columns.zoom),
      y => rows.has(y),
      y => @holds(columns.first + at, y),
    )
    proof size_counts_each_row_once(rows, 1 << @columns.zoom)
    total += rows.count()
  }

  total
}

// The columns may run past either side of the map.
fn Cover.rows_chosen_in_each(self, columns: Span) -> List<Rows> {
  claim result.size == columns.last - columns.first + 1 and @chose_from(columns.first, result)

  across = grid.tiles_across(@columns.zoom)
  var chosen = List<Rows>()
  while chosen.size < columns.size() {
    invariant chosen.size <= columns.last - columns.first + 1 and @chose_from(columns.first, chosen)

    first = (columns.first + chosen.size).floor_mod(across)
    size = min(columns.size() - chosen.size, across - first)
    chosen.append(@rows_chosen_on_map(Span { first, last: first + size - 1 }))
  }

  chosen
}

fn Cover.rows_chosen_on_map(self, columns: Span) -> List<Rows> {
  proved require 0 <= columns.first and columns.last < 1 << @columns.zoom
  claim result.size == columns.last - columns.first + 1
  claim every at, rows in result {
    every y: Int { rows.has(y) == @chose(columns.first + at, y) }
  }

  shape =
    @shape else return List.filled_by(columns.size(), at => @rows_under_boxes(columns.first + at))

  var chosen = shape.rows_in_each(columns), x = columns.first
  while x <= columns.last {
    (band, under_boxes) = (@band_from(x, margin: 0), @rows_under_boxes(x))
    proof a_band_is_under_the_same_boxes(self, band)
    for at in x - columns.first..min(band.last, columns.last) - columns.first + 1 {
      invariant @is_cut_to_boxes(shape, columns.first, chosen, at)

      chosen[at] = under_boxes.shared_with(chosen[at])
    }

    x = band.last + 1
  }

  chosen
}
