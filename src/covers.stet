// The tiles that cover a polygon, which are those under its pieces' boxes.
import ./cutting
import ./grid { Columns, Span, Tile, Zoom }
import ./pieces { Bounds }
import ./polygons { Polygon }

// Its tiles are in order by column from the west, and then by row from the north. There can be far
// too many to list, so each is found from the one before.
pub type Cover { pub readonly columns: Columns, blocks: List<Block> }

// The tiles under one piece's box. Blocks can overlap.
data Block { columns: Span, rows: Span }

fn Block.under(box: Bounds, zoom: Zoom) -> Block {
  Block {
    columns: grid.column_span(zoom, box.west, box.east),
    rows: grid.row_span(zoom, box.south, box.north),
  }
}

pub fn Cover.of(polygon: Polygon, zoom: Zoom) -> Cover {
  blocks = cutting.cut(polygon).map(piece => Block.under(piece.bounds, zoom))
  west = polygon.outline().extent().west
  first = grid.column_span(zoom, west, west).first
  Cover { columns: columns_reaching(blocks, first, zoom), blocks }
}

// Returns the columns from `first` eastward, as far as it takes to reach the end of every block.
fn columns_reaching(blocks: [Block], first: Int, zoom: Zoom) -> Columns {
  var last = first
  for block in blocks {
    is_past_seam = block.columns.first < first
    last = max(last, block.columns.last + if is_past_seam { grid.tiles_across(zoom) } else { 0 })
  }

  Columns.covering(zoom, Span { first, last })
}

pub fn Cover.has(self, tile: Tile) -> Bool {
  tile.z == @columns.zoom
    and @columns.position_of(tile.x) is not none
    and @is_under_box(tile.x, tile.y)
}

fn Cover.is_under_box(self, x: Int, y: Int) -> Bool {
  @blocks.any(block => block.columns.has(x) and block.rows.has(y))
}

// `next` is where the following page starts.
pub data Page { tiles: List<Tile>, next: Tile? }

pub fn Cover.page(self, from: Tile?, limit: Size) -> Page {
  require if from is some(tile) { @has(tile) }

  var tiles = List<Tile>(), next: Tile? = from else @first_from(0, 0)
  while tiles.size < limit {
    tile = next else break
    tiles.push(tile)
    position = @columns.position_of(tile.x) else panic("a cover's tile is in one of its columns")
    next = @first_from(position, tile.y + 1)
  }

  Page { tiles, next }
}

// Returns the first tile from this row on, in the column at this position or else a later one. A
// polygon is connected, so no column is empty, and this looks at no more than two.
fn Cover.first_from(self, position: Size, row: Int) -> Tile? {
  for at in position..@columns.count {
    x = @columns.at(at)
    if @first_row_from(x, if at == position { row } else { 0 }) is some(y) {
      return Tile { z: @columns.zoom, x, y }
    }
  }

  none
}

fn Cover.first_row_from(self, x: Int, row: Int) -> Int? {
  claim if result is some(y) { y >= row and @is_under_box(x, y) }
  claim every y: Int {
    if y >= row and @is_under_box(x, y) { result is some(first) and first <= y }
  }

  var first: Int? = none
  for block in @blocks {
    if not block.columns.has(x) or block.rows.last < row { continue }
    y = max(block.rows.first, row)
    first = min(first else y, y)
  }

  first
}
