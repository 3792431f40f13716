// Some of the rows of one column of tiles. There can be a billion, so they're kept as spans.
import ./grid { Margin, Span, Zoom }

// The spans go from north to south, with a gap between each and the next.
pub type Rows { pub readonly spans: List<Span> = [] }
  claim every j in 0..@spans.size {
    every i in 0..j { @spans[i].last + 1 < @spans[j].first }
  }

pub fn Rows.new() -> Rows { Rows {} }

pub fn Rows.has(self, y: Int) -> Bool { @spans.any(span => span.has(y)) }

// Spans may overlap, but have to be added in the order of their first rows.
pub fn Rows.add(edit self, span: Span) {
  require @spans.is_empty() or @spans[@spans.size - 1].first <= span.first
  claim every y: Int { @has(y) == ((old self).has(y) or span.has(y)) }

  if edit @spans.last() is some(last) and span.first <= last.last + 1 {
    last = Span { first: last.first, last: max(last.last, span.last) }
  } else {
    @spans.push(span)
  }
}

pub fn Rows.shared_with(self, other: Rows) -> Rows {
  claim every y: Int { result.has(y) == (@has(y) and other.has(y)) }

  var shared_rows = Rows(), i = 0, j = 0
  while i < @spans.size and j < other.spans.size {
    (ours, theirs) = (@spans[i], other.spans[j])
    (first, last) = (max(ours.first, theirs.first), min(ours.last, theirs.last))
    if first <= last { shared_rows.add(Span { first, last }) }
    if ours.last < theirs.last { i += 1 } else { j += 1 }
  }

  shared_rows
}

// Returns the rows of the map that are at most `margin` from one that any of these columns has.
pub fn Rows.around(columns: [Rows], zoom: Zoom, margin: Margin) -> Rows {
  proved require every column in columns { column.are_within(1 << zoom) }
  claim every y: Int {
    result.has(y) == (0 <= y < 1 << zoom and any column in columns { column.has_near(y, margin) })
  }

  var spans = joined_where_they_meet(columns)
  spans.sort_by_int(span => span.first)

  var rows = Rows()
  for at, span in spans {
    invariant every y: Int {
      rows.has(y)
        == (0 <= y < 1 << zoom
          and any done in spans[..at] { done.first - margin <= y <= done.last + margin })
    }

    rows.add(grid.rows_with_margin(zoom, span, margin))
  }

  prove every span in spans {
    every y in span.first - margin..span.last + margin + 1 {
      any column in columns { column.has_near(y, margin) }
    }
  } by {
    prove is_in(spans, min(max(y, span.first), span.last))
  }

  rows
}

// Returns all of their rows, in spans that may overlap. A column's nth span usually meets the nth
// of the column before, and joining those leaves a count far fewer to sort.
fn joined_where_they_meet(columns: [Rows]) -> List<Span> {
  claim every y: Int {
    is_in(result, y) == any column in columns { column.has(y) }
  }

  var spans = List<Span>()
  for column in columns {
    for at, span in column.spans {
      if edit spans.get(at) is some(kept) and kept.meets(span) {
        kept = Span { first: min(kept.first, span.first), last: max(kept.last, span.last) }
      } else {
        spans.push(span)
      }
    }
  }

  spans
}

// Returns the first of them from this row on.
pub fn Rows.first_from(self, row: Int) -> Int? {
  claim if result is some(y) { y >= row and @has(y) }
  claim every y: Int {
    if y >= row and @has(y) { result is some(first) and first <= y }
  }

  at = try @spans.find_where(span => span.last >= row)
  max(@spans[at].first, row)
}

pub fn Rows.count(self) -> Int {
  claim result == @size()

  @spans.sum(span => span.size())
}

pub spec fn Rows.has_near(self, y: Int, margin: Int) -> Bool {
  any row in y - margin..y + margin + 1 { @has(row) }
}

pub spec fn Rows.size(self) -> Int { total_size(@spans) }

pub spec fn Rows.are_within(self, across: Int) -> Bool {
  every y: Int {
    if @has(y) { 0 <= y < across }
  }
}

pub proof fn size_counts_each_row_once(rows: Rows, across: Int) {
  require rows.are_within(across)
  claim rows.size() == range_list(0, across).count(y => rows.has(y))

  prove every span in rows.spans { rows.has(span.first) and rows.has(span.last) }

  sizes_add_up(rows.spans, across)
}

spec fn total_size(spans: [Span]) -> Int { spans.sum(span => span.last - span.first + 1) }

spec fn is_in(spans: [Span], y: Int) -> Bool {
  any span in spans { span.first <= y <= span.last }
}

proof fn sizes_add_up(spans: [Span], across: Int) {
  require every j in 0..spans.size {
    every i in 0..j { spans[i].last < spans[j].first }
  }

  require every span in spans { 0 <= span.first and span.last < across }
  claim total_size(spans) == range_list(0, across).count(y => is_in(spans, y))

  if spans.size > 0 {
    spec last = spans[spans.size - 1]
    spec others = spans[..spans.size - 1]
    sizes_add_up(others, last.first)
    range_list_join(0, last.first, across)
    range_list_join(last.first, last.last + 1, across)
    count_same(range_list(0, last.first), y => is_in(spans, y), y => is_in(others, y))
    prove range_list(last.last + 1, across).count(y => is_in(spans, y)) == 0
  }
}
