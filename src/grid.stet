// The grid of map tiles. Column 0 begins at the seam, and row 0 is the northernmost.
import json { Json }
import ./globe { Latitude, full_turn, half_turn }
import ./mercator { depth, map_depth }

// At zoom 30 a tile is about three ticks wide.
pub type Zoom = Int where 0 <= it <= 30

pub fn tiles_across(zoom: Zoom) -> Int { 1 << zoom }

pub data Tile { z: Zoom, x: Int, y: Int } where 0 <= x < 1 << z and 0 <= y < 1 << z
pub Tile is Json

// Returns none if the map has no such tile.
pub fn Tile.at(z: Int, x: Int, y: Int) -> Tile? {
  zoom = try Zoom.of(z)
  across = tiles_across(zoom)
  if 0 <= x < across and 0 <= y < across { Tile { z: zoom, x, y } } else { none }
}

// Columns or rows, including both ends. A span of columns may run past either side of the map.
pub data Span { first: Int, last: Int } where first <= last

pub fn Span.has(self, index: Int) -> Bool { @first <= index <= @last }

pub fn Span.meets(self, other: Span) -> Bool {
  @first - 1 <= other.last and other.first - 1 <= @last
}

pub fn Span.size(self) -> Int { @last - @first + 1 }

// Returns its two halves, or none if it has no more than `most` columns or rows.
pub fn Span.halves_if_over(self, most: Int) -> (Span, Span)? {
  require most >= 1

  if @size() <= most { return none }
  middle = @first + @size() / 2
  (Span { first: @first, last: middle - 1 }, Span { first: middle, last: @last })
}

// How many tiles to spare there are on every side.
pub type Margin = Int where 0 <= it <= 8

pub fn Span.grown(self, margin: Margin) -> Span {
  Span { first: @first - margin, last: @last + margin }
}

// A margin stops at the map's top and bottom.
pub fn rows_with_margin(zoom: Zoom, rows: Span, margin: Margin) -> Span {
  require 0 <= rows.first and rows.last < 1 << zoom

  Span { first: max(rows.first - margin, 0), last: min(rows.last + margin, tiles_across(zoom) - 1) }
}

// The columns that cover a span, from west to east. There can be a billion, so they aren't listed.
pub type Columns { pub readonly zoom: Zoom, pub readonly first: Int, pub readonly count: Int }
  claim 0 <= @first < 1 << @zoom and 1 <= @count <= 1 << @zoom

pub fn Columns.covering(zoom: Zoom, span: Span) -> Columns {
  across = tiles_across(zoom)
  count = min(i128(span.last) - i128(span.first) + 1, i128(across))
  Columns { zoom, first: span.first.floor_mod(across), count: Int(count) }
}

pub fn Columns.at(self, position: Int) -> Int {
  require 0 <= position < @count

  before_seam = tiles_across(@zoom) - @first
  if position < before_seam { @first + position } else { position - before_seam }
}

// Returns where a column comes in the list, or none if it isn't there.
pub fn Columns.position_of(self, column: Int) -> Int? {
  claim if result is some(position) { 0 <= position < @count and @at(position) == column }
  claim if result is none {
    every position in 0..@count { @at(position) != column }
  }

  across = tiles_across(@zoom)
  if not 0 <= column < across { return none }
  position = if column >= @first { column - @first } else { column - @first + across }
  if position < @count { position } else { none }
}

// Where the two sides' margins meet, the western one stops short of these columns' eastern end. So
// these keep their order.
pub fn Columns.with_margin(self, margin: Margin) -> Columns {
  west = min(margin, tiles_across(@zoom) - @count)
  Columns.covering(@zoom, Span { first: @first - west, last: @first + @count - 1 + margin })
}

// Returns them as spans that are on the map. There are two if they cross the seam.
pub fn Columns.spans(self) -> List<Span> {
  claim every span in result { 0 <= span.first and span.last < 1 << @zoom }
  claim every x: Int {
    result.any(span => span.has(x)) == (@position_of(x) is not none)
  }

  (last, across) = (@first + @count - 1, tiles_across(@zoom))
  if last < across { return [Span { first: @first, last }] }
  [Span { first: @first, last: across - 1 }, Span { first: 0, last: last - across }]
}

pub proof fn columns_are_on_the_map_and_distinct(columns: Columns) {
  claim every i in 0..columns.count { 0 <= columns.at(i) < 1 << columns.zoom }
  claim every i in 0..columns.count {
    every j in 0..i { columns.at(i) != columns.at(j) }
  }
}

pub proof fn columns_are_as_many_as_the_span(zoom: Zoom, span: Span) {
  claim Columns.covering(zoom, span).count == min(span.last - span.first + 1, 1 << zoom)
}

// A column of the span is never missed, however many worlds away it is.
pub proof fn columns_miss_nothing(zoom: Zoom, span: Span, column: Int) {
  require span.first <= column <= span.last
  claim Columns.covering(zoom, span).position_of(column.floor_mod(1 << zoom)) is not none
}

// A span that's narrower than the world crosses the seam if its last column wraps to before its
// first.
pub proof fn columns_across_the_seam_are_at_both_ends(zoom: Zoom, span: Span, column: Int) {
  spec across = 1 << zoom
  spec west = span.first.floor_mod(across)
  spec east = span.last.floor_mod(across)

  require span.last - span.first < across and east < west

  claim (Columns.covering(zoom, span).position_of(column) is not none)
    == (0 <= column <= east or west <= column < across)
}

// Whether these are the fewest tiles that reach from `start` to `end`, on a map that's `size`
// across. So a box that ends exactly on a tile's border doesn't take the tile beyond it.
pub spec fn Span.fits(self, zoom: Zoom, start: Int, end: Int, size: Int) -> Bool {
  across = 1 << zoom
  @first * size <= start * across < (@first + 1) * size
    and end * across <= (@last + 1) * size
    and (@last == @first or @last * size < end * across)
}

// Returns the columns between two longitudes, which needn't be wrapped.
pub fn column_span(zoom: Zoom, west: Int, east: Int) -> Span {
  require west <= east
  claim result.fits(zoom, west + half_turn, east + half_turn, full_turn)

  span_between(zoom, west + half_turn, east + half_turn, full_turn)
}

pub fn row_span(zoom: Zoom, south: Latitude, north: Latitude) -> Span {
  require south <= north
  claim 0 <= result.first and result.last < 1 << zoom
  claim result.fits(zoom, min(depth(north), map_depth - 1), depth(south), map_depth)

  // A box that's wholly past the map's bottom edge is drawn on that edge, in the last row.
  span_between(zoom, min(depth(north), map_depth - 1), depth(south), map_depth)
}

// Returns the row of the latitude that has this tangent.
pub fn row_at(zoom: Zoom, tangent: F64) -> Int {
  min(mercator.depth_at_tangent(tangent), map_depth - 1) >> (mercator.depth_bits - zoom)
}

// Returns the tangents of the latitudes at the bottom and the top of these rows.
pub fn tangents_of(zoom: Zoom, rows: Span) -> (F64, F64) {
  row_depth = map_depth >> zoom
  (
    mercator.tangent_at_depth((rows.last + 1) * row_depth),
    mercator.tangent_at_depth(rows.first * row_depth),
  )
}

fn span_between(zoom: Zoom, start: Int, end: Int, size: Int) -> Span {
  require size >= 1 << 30
  claim result.fits(zoom, start, end, size)

  across = tiles_across(zoom)
  first = start.mul_div(across, size, :floor) else panic("a tile is at least 1 across")
  after = end.mul_div(across, size, :ceiling) else panic("a tile is at least 1 across")
  Span { first, last: max(first, after - 1) }
}
