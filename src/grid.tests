import ./model { at }

fn listed(zoom: Zoom, first: Int, last: Int) -> List<Int> {
  columns = Columns.covering(zoom, Span { first, last })
  List.filled_by(columns.count, position => columns.at(position))
}

expect listed(3, 2, 4) == [2, 3, 4]

test "a span across the seam has columns at both ends" {
  expect listed(3, 6, 9) == [6, 7, 0, 1]
  expect listed(3, -2, 1) == [6, 7, 0, 1]
}

test "a span that's wider than the world has each column once" {
  expect listed(2, -3, 9) == [1, 2, 3, 0]
  expect listed(0, -1, 1) == [0]
  expect listed(1, Int.min_value(), Int.max_value()) == [0, 1]
}

test "the list is the span's columns, wrapped, without repeats" {
  zoom = each(0..4)
  first = each(-9..9)
  last = first + each(0..10)
  var expected = List<Int>()
  for column in first..=last { expected.push_unique(column.floor_mod(2.pow(zoom))) }

  expect listed(zoom, first, last) == expected
}

fn columns_between(zoom: Zoom, west: Int, east: Int) -> (Int, Int) {
  span = column_span(zoom, west * globe.ticks_per_degree, east * globe.ticks_per_degree)
  (span.first, span.last)
}

test "a box that ends on a tile's border doesn't take the next tile" {
  expect columns_between(2, -180, 180) == (0, 3)
  expect columns_between(2, 0, 90) == (2, 2)
  expect columns_between(2, -1, 91) == (1, 3)
  expect columns_between(2, 90, 90) == (3, 3)
  expect row_span(2, 0, at(0.0, 10.0).lat) == Span { first: 1, last: 1 }
}

test "longitudes many turns away have columns at the deepest zoom" {
  expect columns_between(30, 180, 180 + 360 * 5000) == (1 << 30, 5001 * (1 << 30) - 1)
}

test "the Brandenburg Gate is on its published tile" {
  gate = at(13.37771496, 52.51628011)
  expect column_span(17, gate.lon, gate.lon) == Span { first: 70_406, last: 70_406 }
  expect row_span(17, gate.lat, gate.lat) == Span { first: 42_987, last: 42_987 }
}

test "a box past the top or the bottom of the map is in the row at that edge" {
  expect row_span(4, at(0.0, 86.0).lat, at(0.0, 90.0).lat) == Span { first: 0, last: 0 }
  expect row_span(4, at(0.0, -90.0).lat, at(0.0, -86.0).lat) == Span { first: 15, last: 15 }
}
