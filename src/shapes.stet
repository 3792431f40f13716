// The tiles that a polygon touches, found a column at a time.
import ./globe { full_turn }
import ./grid { Columns, Span, Zoom }
import ./polygons { Outline }
import ./rows { Rows, size_counts_each_row_once }
import ./stretches { Pass, Stretch }

pub type Shape { pub readonly zoom: Zoom, stretches: List<Stretch> }

pub fn Shape.of(outline: Outline, zoom: Zoom) -> Shape {
  claim result.zoom == zoom

  Shape { zoom, stretches: stretches.of(outline) }
}

// Returns the rows of the column that the polygon touches, even if it's only on their borders.
pub fn Shape.rows_in(self, x: Int) -> Rows {
  claim every y: Int { result.has(y) == @touches(x, y) }

  rows_touched(@passes_in(x), @zoom)
}

// Whether `rows_in` finds this tile. That it finds the right ones is only tested.
pub spec fn Shape.touches(self, x: Int, y: Int) -> Bool {
  0 <= x < 1 << @zoom
    and rows_touched(@passes_in(x), @zoom) returns _
    and rows_touched(@passes_in(x), @zoom).has(y)
}

fn Shape.passes_in(self, x: Int) -> List<Pass> {
  require 0 <= x < 1 << @zoom

  west = stretches.western_border(@zoom, x)
  east = stretches.western_border(@zoom, x + 1)
  @stretches.filter_map(stretch => stretch.pass_between(west, east))
}

fn rows_touched(passes: [Pass], zoom: Zoom) -> Rows { filled(strokes_of(passes, zoom)) }

// The rows that one or more passes touch, and the sum of their windings.
data Stroke { rows: Span, winding: Int }

// A page is slowest when thousands of edges share a few rows in each of its columns. So in a
// crowded column a few strokes are remembered, and a pass that's within one is just added to it.
fn strokes_of(passes: [Pass], zoom: Zoom) -> List<Stroke> {
  room = if passes.size > 64 { 16 } else { 0 }
  var strokes = List<Stroke>(), remembered = List<(F64, F64)>()
  for pass in passes {
    if remembered.find_where(((low, high)) => low < pass.lowest and pass.highest < high)
        is some(at) {
      strokes[at].winding += pass.winding
      continue
    }

    rows = Span { first: grid.row_at(zoom, pass.highest), last: grid.row_at(zoom, pass.lowest) }
    strokes.push(Stroke { rows, winding: pass.winding })
    if remembered.size < room { remembered.push(grid.tangents_of(zoom, rows)) }
  }

  strokes
}

// No edge is on the rows between two strokes, so they're wholly inside or wholly outside. They're
// inside unless the windings of the strokes above them cancel.
fn filled(take strokes: List<Stroke>) -> Rows {
  strokes.sort_by_int(stroke => stroke.rows.first)

  var rows = Rows(), winding = 0, top = 0
  for stroke in strokes {
    if winding == 0 { top = stroke.rows.first }
    rows.add(Span { first: top, last: stroke.rows.last })
    winding += stroke.winding
  }

  rows
}

// Halving a span of columns saves looking through every stretch for each one. That stops paying
// once there are this few.
const few_columns = 32

// Returns how many tiles the polygon touches, of those in these columns and rows.
pub fn Shape.count_among(self, columns: Span, rows: Rows) -> Int {
  proved require 0 <= columns.first and columns.last < 1 << @zoom and rows.are_within(1 << @zoom)
  claim result == range_list(columns.first, columns.last + 1).sum(x => @touched_among(x, rows))
  decreases columns.last - columns.first

  near = @near(columns)
  prove every x in columns.first..columns.last + 1 {
    near.touched_among(x, rows) == @touched_among(x, rows)
  }

  if columns.halves_if_over(few_columns) is some((west, east)) {
    return near.count_among(west, rows) + near.count_among(east, rows)
  }

  var total = 0
  for x in columns.first..columns.last + 1 {
    invariant total == range_list(columns.first, x).sum(other => @touched_among(other, rows))

    touched = rows.shared_with(near.rows_in(x))
    proof count_same(
      range_list(0, 1 << @zoom),
      y => touched.has(y),
      y => rows.has(y) and near.touches(x, y),
    )
    proof size_counts_each_row_once(touched, 1 << @zoom)
    total += touched.count()
  }

  total
}

pub spec fn Shape.touched_among(self, x: Int, rows: Rows) -> Int {
  range_list(0, 1 << @zoom).count(y => rows.has(y) and @touches(x, y))
}

// Returns the rows that the polygon touches in each of these columns.
pub fn Shape.rows_in_each(self, columns: Span) -> List<Rows> {
  proved require 0 <= columns.first and columns.last < 1 << @zoom
  claim result.size == columns.last - columns.first + 1
  claim every at, rows in result {
    every y: Int { rows.has(y) == @touches(columns.first + at, y) }
  }

  decreases columns.last - columns.first

  near = @near(columns)
  if columns.halves_if_over(few_columns) is some((west, east)) {
    return near.rows_in_each(west) + near.rows_in_each(east)
  }

  List.filled_by(columns.size(), at => near.rows_in(columns.first + at))
}

// Returns a shape that has the same rows in these columns, and no stretch that misses them.
fn Shape.near(self, columns: Span) -> Shape {
  proved require 0 <= columns.first and columns.last < 1 << @zoom
  claim result.zoom == @zoom
  claim every x in columns.first..columns.last + 1 { identical(result.passes_in(x), @passes_in(x)) }

  west = stretches.border_lon(@zoom, columns.first)
  east = stretches.border_lon(@zoom, columns.last + 1)
  near = Shape { zoom: @zoom, stretches: @stretches.filter(stretch => stretch.meets(west, east)) }
  prove every x in columns.first..columns.last + 1 {
    identical(near.passes_in(x), @passes_in(x))
  } by {
    stretches.others_make_no_pass(
      @stretches,
      west,
      east,
      stretches.western_border(@zoom, x),
      stretches.western_border(@zoom, x + 1),
    )
  }

  near
}

const max_count_work = 1_500_000

// Counting visits each column, and each edge in each column that it crosses. `travel` is the
// outline's.
pub fn is_too_much_to_count(travel: Size, columns: Columns) -> Bool {
  claim result == (columns.count + travel * (1 << columns.zoom) / full_turn > 1_500_000)

  // An edge goes under half a turn, and a region has 10,000 at most.
  claim if columns.zoom <= 8 and travel <= 5000 * full_turn { not result }
  claim if columns.zoom <= 16 and travel <= 20 * full_turn { not result }

  crossed = travel.mul_div(grid.tiles_across(columns.zoom), full_turn, :floor)
    else panic("a tile is at least a tick across")

  columns.count + crossed > max_count_work
}
