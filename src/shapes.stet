// The tiles that a polygon touches, found a column at a time.
import ./grid { Span, Zoom }
import ./polygons { Outline }
import ./rows { Rows }
import ./stretches { Stretch }

pub type Shape { zoom: Zoom, stretches: List<Stretch> }

pub fn Shape.of(outline: Outline, zoom: Zoom) -> Shape {
  Shape { zoom, stretches: stretches.of(outline) }
}

// The rows that a stretch touches in one column, and its winding at that column's western side.
data Stroke { rows: Span, winding: Int }

// Returns the rows of the column that the polygon touches, even if it's only on their borders.
pub fn Shape.rows_in(self, x: Int) -> Rows {
  west = stretches.western_border(@zoom, x)
  east = stretches.western_border(@zoom, x + 1)
  filled(@stretches.filter_map(stretch => {
    if not stretch.meets(west.lon, east.lon) { return none }
    (lowest, highest) = stretch.range_between(west, east)
    Stroke {
      rows: Span { first: grid.row_at(@zoom, highest), last: grid.row_at(@zoom, lowest) },
      winding: stretch.winding_beside(west),
    }
  }))
}

// No edge is on the rows between two strokes, so they're wholly inside or wholly outside. They're
// inside unless the windings of the strokes above them cancel.
fn filled(take strokes: List<Stroke>) -> Rows {
  strokes.sort_by_int(stroke => stroke.rows.first)

  var rows = Rows(), winding = 0, top = 0
  for stroke in strokes {
    if winding == 0 { top = stroke.rows.first }
    rows.add(Span { first: top, last: stroke.rows.last })
    winding += stroke.winding
  }

  rows
}
