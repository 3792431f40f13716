// The tiles that cover a polygon: those under its pieces' boxes, or just the ones of those that it
// touches, and any margin round them.
part margins, lemmas/covers, lemmas/margins

import ./cutting
import ./footprints { columns_apart, is_in_reach, takes, takes_column, takes_row }
import ./globe { half_turn }
import ./grid { Columns, Margin, Span, Tile, Zoom }
import ./pieces { Bounds, Piece }
import ./polygons { Polygon }
import ./rows { Rows, size_counts_each_row_once }
import ./shapes { Shape }

pub type Fit = box | shape

// Its tiles are in order by column from the west, and then by row from the north. There can be far
// too many to list, so each is found from the one before. `blocks` and `shape` say what the fit
// chose, and a box cover has no `shape`. With either fit, `margin` is added as tiles are asked for.
pub type Cover {
  pub readonly columns: Columns,
  blocks: List<Block>,
  shape: Shape? = none,
  margin: Margin = 0,
}
  claim every block in @blocks { block.is_within(@columns) }
  claim every block in @blocks { block.has_margin_within(@columns, @margin) }
  claim if @shape is some(shape) { shape.zoom == @columns.zoom }

// The tiles under one piece's box. Blocks can overlap, and are kept in order of their first rows.
data Block { columns: Span, rows: Span }

fn Block.under(box: Bounds, zoom: Zoom) -> Block {
  claim result.is_on_map(zoom)
  claim every x: Int { result.columns.has(x) == takes_column(box, zoom, x) }
  claim every y: Int { result.rows.has(y) == takes_row(box, zoom, y) }

  // A box that's wholly on the map's eastern edge is in the last column.
  Block {
    columns: grid.column_span(zoom, min(box.west, half_turn - 1), box.east),
    rows: grid.row_span(zoom, box.south, box.north),
  }
}

spec fn Block.is_on_map(self, zoom: Zoom) -> Bool {
  0 <= @columns.first and @columns.last < 1 << zoom and 0 <= @rows.first and @rows.last < 1 << zoom
}

spec fn Block.is_within(self, columns: Columns) -> Bool {
  @is_on_map(columns.zoom)
    and every x in @columns.first..=@columns.last { columns.position_of(x) is not none }
}

pub fn Cover.of(polygon: Polygon, zoom: Zoom, fit: Fit) -> Cover {
  claim result.is_box() == (fit is :box) and result.margin == 0
  claim every tile: Tile {
    result.includes(tile)
      == (tile.z == zoom
        and any piece in cutting.cut(polygon) { takes(piece.bounds, tile) }
        and (fit is :box or Shape.of(polygon.outline(), zoom).touches(tile.x, tile.y)))
  }

  outline = polygon.outline()
  boxes = Cover.under(cutting.cut(polygon), outline.extent().west, zoom)
  match fit {
    :box => boxes
    :shape => Cover { ..boxes, shape: Shape.of(outline, zoom) }
  }
}

// Its columns start at `west`.
fn Cover.under(pieces: [Piece], west: Int, zoom: Zoom) -> Cover {
  proved require -half_turn <= west < half_turn
  claim result.columns.zoom == zoom and result.shape is none and result.margin == 0
  claim every tile: Tile {
    result.includes(tile) == (tile.z == zoom and any piece in pieces { takes(piece.bounds, tile) })
  }

  var blocks = pieces.map(piece => Block.under(piece.bounds, zoom))
  blocks.sort_by_int(block => block.rows.first)
  first = grid.column_span(zoom, west, west).first
  Cover { columns: columns_reaching(blocks, first, zoom), blocks }
}

// Returns the columns from `first` eastward, as far as it takes to reach the end of every block.
fn columns_reaching(blocks: [Block], first: Int, zoom: Zoom) -> Columns {
  proved require 0 <= first < 1 << zoom and every block in blocks { block.is_on_map(zoom) }
  claim result.zoom == zoom and result.first == first
  claim every block in blocks { block.is_within(result) }

  var last = first
  for block in blocks {
    is_past_seam = block.columns.first < first
    last = max(last, block.columns.last + if is_past_seam { grid.tiles_across(zoom) } else { 0 })
  }

  Columns.covering(zoom, Span { first, last })
}

pub spec fn Cover.is_box(self) -> Bool { @shape is none }

pub fn Cover.has(self, tile: Tile) -> Bool {
  claim result == @includes(tile)

  proof a_box_holds_what_is_in_reach(self)
  tile.z == @columns.zoom
    and @columns.position_of(tile.x) is not none
    and if @shape is none { @is_near_box(tile.x, tile.y) } else { @rows_in(tile.x).has(tile.y) }
}

pub spec fn Cover.includes(self, tile: Tile) -> Bool {
  tile.z == @columns.zoom and @columns.position_of(tile.x) is not none and @holds(tile.x, tile.y)
}

spec fn Cover.holds(self, x: Int, y: Int) -> Bool {
  if @margin == 0 {
    @chose(x, y)
  } else {
    @columns.position_of(x) is not none and @chose_near(x, y, @margin)
  }
}

spec fn Cover.chose(self, x: Int, y: Int) -> Bool {
  @is_under_box(x, y) and (@shape is not some(shape) or shape.touches(x, y))
}

fn Cover.is_under_box(self, x: Int, y: Int) -> Bool {
  @blocks.any(block => block.columns.has(x) and block.rows.has(y))
}

fn Cover.rows_under_boxes(self, x: Int) -> Rows {
  claim every y: Int { result.has(y) == @is_under_box(x, y) }

  var rows = Rows()
  for block in @blocks {
    if block.columns.has(x) { rows.add(block.rows) }
  }

  rows
}

fn Cover.rows_chosen_in(self, x: Int) -> Rows {
  claim every y: Int { result.has(y) == @chose(x, y) }

  rows = @rows_under_boxes(x)
  if @shape is some(shape) { rows.shared_with(shape.rows_in(x)) } else { rows }
}

fn Cover.rows_in(self, x: Int) -> Rows {
  proved require @columns.position_of(x) is not none
  claim every y: Int { result.has(y) == @holds(x, y) }

  proof a_box_holds_what_is_in_reach(self)
  if @shape is none { return @rows_near_boxes(x) }
  if @margin == 0 { @rows_chosen_in(x) } else { @rows_with_margin_in(x) }
}

// `next` is where the following page starts.
pub data Page { tiles: List<Tile>, next: Tile? }

pub fn Cover.page(self, from: Tile?, limit: Size) -> Page {
  proved require if from is some(tile) { @includes(tile) }
  claim @is_page_from(from, result)
  claim every j in 0..result.tiles.size {
    every i in 0..j { @is_before(result.tiles[i], result.tiles[j]) }
  }

  claim result.tiles.size <= limit and (result.tiles.size == limit or result.next is none)

  var column = @column_at(if from is some(tile) { @position_of(tile) } else { 0 })
  var tiles = List<Tile>(), next = @first_from(edit column, from?.y else 0)
  while tiles.size < limit {
    invariant if next is some(tile) { tile.x == @columns.at(column.position) }
    invariant if next is some(tile) { @includes(tile) and not @is_passed(tile, from) }

    // The page so far has each tile from `from` up to `next` once.
    invariant every tile: Tile {
      tiles.count_of(tile) == if @is_between(tile, from, next) { 1 } else { 0 }
    }

    tile = next else break
    tiles.push(tile)
    next = @first_from(edit column, tile.y + 1)
  }

  Page { tiles, next }
}

// The page has each of the cover's tiles from `from` up to its `next` once, and nothing else.
pub spec fn Cover.is_page_from(self, from: Tile?, page: Page) -> Bool {
  (if page.next is some(next) { @includes(next) and not @is_passed(next, from) } else { true })
    and every tile: Tile {
      page.tiles.count_of(tile) == if @is_between(tile, from, page.next) { 1 } else { 0 }
    }
}

spec fn Cover.is_between(self, tile: Tile, from: Tile?, next: Tile?) -> Bool {
  @includes(tile) and not @is_passed(tile, from) and (next is none or @is_passed(tile, next))
}

spec fn Cover.is_passed(self, tile: Tile, cursor: Tile?) -> Bool {
  cursor is some(at) and @is_before(tile, at)
}

// The columns that are past the seam come last.
spec fn Cover.is_before(self, a: Tile, b: Tile) -> Bool {
  if a.x == b.x { return a.y < b.y }
  if (a.x < @columns.first) == (b.x < @columns.first) { a.x < b.x } else { b.x < a.x }
}

// A viewer who follows `next` from the first page on, with any limits, has had each tile before it
// once. So at the last page they've had the whole cover, and no tile twice.
pub proof fn pages_give_each_tile_once(cover: Cover, pages: [Page], tile: Tile) {
  require pages.size > 0 and cover.is_page_from(none, pages[0])
  require every at in 1..pages.size {
    pages[at - 1].next is not none and cover.is_page_from(pages[at - 1].next, pages[at])
  }

  claim pages.sum(page => page.tiles.count_of(tile))
    == if cover.is_between(tile, none, pages[pages.size - 1].next) { 1 } else { 0 }

  if pages.size > 1 {
    pages_give_each_tile_once(cover, pages[..pages.size - 1], tile)
  }
}

// And they've had just as many tiles as `count` says.
pub proof fn pages_list_as_many_as_are_counted(cover: Cover, pages: [Page]) {
  require pages.size > 0 and cover.is_page_from(none, pages[0])
  require every at in 1..pages.size {
    pages[at - 1].next is not none and cover.is_page_from(pages[at - 1].next, pages[at])
  }

  require pages[pages.size - 1].next is none
  claim pages.sum(page => page.tiles.size) == cover.size()

  prove every tile: Tile { joined(pages).count_of(tile) == Int(cover.includes(tile)) } by {
    pages_give_each_tile_once(cover, pages, tile)
    joining_keeps_counts(pages, tile)
  }

  a_list_of_each_tile_has_its_size(cover, joined(pages))
}

fn Cover.position_of(self, tile: Tile) -> Size {
  @columns.position_of(tile.x) else panic("a cover's tile is in one of its columns")
}

// The column that a page has reached. Finding its rows is costly, so that's done once.
data Column { position: Size, rows: Rows }

spec fn Cover.has_column(self, column: Column) -> Bool {
  column.position < @columns.count and every y: Int {
    column.rows.has(y) == @holds(@columns.at(column.position), y)
  }
}

fn Cover.column_at(self, position: Size) -> Column {
  claim result.position == position and @has_column(result)

  Column { position, rows: @rows_in(@columns.at(position)) }
}

// Returns the first tile from this row on, in this column or else a later one, and moves `column`
// there. A polygon is connected, so no column is empty, and this looks at no more than two.
fn Cover.first_from(self, edit column: Column, row: Int) -> Tile? {
  proved require @has_column(column)
  claim @has_column(column)
  claim if result is some(first) { first.x == @columns.at(column.position) }
  claim if result is some(first) {
    @includes(first) and @is_from(first, old column.position, row)
  }

  claim every tile: Tile {
    if @includes(tile) and @is_from(tile, old column.position, row) {
      result is some(first) and not @is_before(tile, first)
    }
  }

  var found = column.rows.first_from(row)
  while found is none and column.position + 1 < @columns.count {
    invariant @has_column(column) and column.position >= old column.position
    invariant found
      == column.rows.first_from(if column.position == old column.position { row } else { 0 })
    invariant every tile: Tile {
      if @includes(tile) and @is_from(tile, old column.position, row) {
        @is_from(tile, column.position, 0)
      }
    }

    column = @column_at(column.position + 1)
    found = column.rows.first_from(0)
  }

  Tile { z: @columns.zoom, x: @columns.at(column.position), y: try found }
}

spec fn Cover.is_from(self, tile: Tile, position: Int, row: Int) -> Bool {
  @columns.position_of(tile.x) is some(at) and (at > position or (at == position and tile.y >= row))
}

// Returns how many tiles the cover has. For a shape, ask `shapes.is_too_much_to_count` first.
pub fn Cover.count(self) -> Int {
  claim result == @size()

  if @shape is not none and @margin > 0 { return @count_with_margin() }

  var total = 0, x = 0
  while x < grid.tiles_across(@columns.zoom) {
    invariant 0 <= x <= 1 << @columns.zoom and total == @size_of_columns(0, x)

    band = @band_from(x, @margin)
    total += @count_in(band)
    x = band.last + 1
  }

  total
}

pub spec fn Cover.size(self) -> Int { @size_of_columns(0, 1 << @columns.zoom) }

spec fn Cover.size_of_columns(self, from: Int, to: Int) -> Int {
  range_list(from, to).sum(x => @size_of_column(x))
}

spec fn Cover.size_of_column(self, x: Int) -> Int {
  range_list(0, 1 << @columns.zoom).count(y => @holds(x, y))
}

spec fn Cover.is_band(self, band: Span, margin: Int) -> Bool {
  0 <= band.first and band.last < 1 << @columns.zoom and every block in @blocks {
    every x in band.first..band.last + 1 {
      block.is_near_column(@columns.zoom, x, margin)
        == block.is_near_column(@columns.zoom, band.first, margin)
    }
  }
}

fn Cover.count_in(self, band: Span) -> Int {
  proved require @is_band(band, @margin) and (@is_box() or @margin == 0)
  claim result == @size_of_columns(band.first, band.last + 1)

  rows = @rows_near_boxes(band.first)
  proof a_band_has_the_same_rows_throughout(self, band, rows)
  spec xs = range_list(band.first, band.last + 1)
  spec ys = range_list(0, 1 << @columns.zoom)

  if @shape is some(shape) and not rows.spans.is_empty() {
    prove every x in xs { @size_of_column(x) == shape.touched_among(x, rows) } by {
      count_same(ys, y => @holds(x, y), y => rows.has(y) and shape.touches(x, y))
    }

    return shape.count_among(band, rows)
  }

  each_column = rows.count()
  proof size_counts_each_row_once(rows, 1 << @columns.zoom)
  prove every x in xs { @size_of_column(x) == each_column } by {
    count_same(ys, y => @holds(x, y), y => rows.has(y))
  }

  proof sum_bounds(xs, x => @size_of_column(x), each_column, each_column)
  band.size() * each_column
}

// Returns the columns from this one on that are within `margin` of just the same boxes.
fn Cover.band_from(self, x: Int, margin: Margin) -> Span {
  proved require 0 <= x < 1 << @columns.zoom
  claim result.first == x and @is_band(result, margin)

  // The few columns whose margins cross the seam are each a band of their own.
  (west, east, last_column) = (x - margin, x + margin, grid.tiles_across(@columns.zoom) - 1)
  if west < 0 or east > last_column { return Span { first: x, last: x } }

  // A band ends when its margin's eastern side is about to meet a box, or its western to leave one.
  var last_east = last_column, last_west = last_column
  for block in @blocks {
    invariant east <= last_east <= last_column and west <= last_west

    if block.columns.first > east { last_east = min(last_east, block.columns.first - 1) }
    if block.columns.last >= west { last_west = min(last_west, block.columns.last) }
  }

  Span { first: x, last: min(last_east - margin, last_west + margin) }
}
