type Row = Int where 0 <= it < 24

fn in_order(ends: [(Row, Row)]) -> List<Span> {
  ends.map(((a, b)) => Span { first: min(a, b), last: max(a, b) }).sorted_by(span => span.first)
}

fn rows_of(spans: [Span]) -> Rows {
  var rows = Rows()
  for span in spans { rows.add(span) }
  rows
}

test "spans that overlap or meet are joined" {
  expect rows_of(in_order([(1, 4), (2, 3), (5, 5), (7, 9), (9, 12)])).spans
    == in_order([(1, 5), (7, 12)])
}

test "rows agree with a plain list" (ends: List<(Row, Row)>) {
  spans = in_order(ends)
  rows = rows_of(spans)
  plain = List.filled_by(24, y => Int(y)).filter(y => spans.any(span => span.has(y)))

  expect rows.count() == plain.size
  for y in -1..=24 {
    expect rows.has(y) == plain.has(y)
    expect rows.first_from(y) == plain.filter(other => other >= y).min()
  }
}

test "shared rows are those that both have" (ours: List<(Row, Row)>, theirs: List<(Row, Row)>) {
  // Long spans would soon fill every row.
  [a, b] = [ours, theirs].map(ends => {
    rows_of(in_order(ends.map(((first, more)) => (first, min(first + more % 3, 23)))))
  }) else panic("there are two")

  for y in 0..24 { expect a.shared_with(b).has(y) == (a.has(y) and b.has(y)) }
}

test "the rows around some columns are those near a row of theirs, on the map" (
  ends: List<List<(Row, Row)>>,
  margin: Margin,
) {
  columns = ends.map(column => {
    rows_of(in_order(column.map(((first, more)) => (first, min(first + more % 3, 23)))))
  })

  rows = Rows.around(columns, 5, margin)
  for y in -9..40 {
    is_near =
      columns.any(column => column.first_from(y - margin) is some(row) and row <= y + margin)
    expect rows.has(y) == (0 <= y < 32 and is_near)
  }
}
