import ./model { at, ring }

test "a box includes the bulge of every edge, even the one that closes the ring" {
  piece = Piece(ring([(-45.0, 45.0), (-45.0, -45.0), (45.0, -45.0), (45.0, 45.0)]))
  south_west = at(-45.0, -54.7356104)
  north_east = at(45.0, 54.7356104)
  expect piece.bounds == Bounds {
    west: south_west.lon,
    south: south_west.lat,
    east: north_east.lon,
    north: north_east.lat,
  }
}

test "an edge that bulges into its piece doesn't widen the box" {
  piece = Piece(ring([(-45.0, 45.0), (45.0, 45.0), (0.0, 80.0)]))
  expect (piece.bounds.south, piece.bounds.north) == (at(0.0, 45.0).lat, at(0.0, 80.0).lat)
}
