import random
import ./model { random_ring, random_small_ring }
import ./sample_covers { Place, cover_of, places_by_pages, places_of }

fn rectangle(columns: [Int], top: Int, bottom: Int) -> List<Place> {
  columns.flat_map(x => List.filled_by(bottom - top + 1, down => (x, top + down)))
}

fn from_to(first: Int, last: Int) -> List<Int> {
  List.filled_by(last - first + 1, at => first + at)
}

const harbour: List<(F64, F64)> = [(4.0, 51.9), (4.2, 51.9), (4.1, 52.0)]

test "a margin goes all round a tile, with its diagonal neighbours" {
  margin = each(0, 1, 8)
  cover = cover_of(harbour, 6, each(Fit.all), margin)
  expect cover.columns.count == 2 * margin + 1
  expect places_of(cover) == rectangle(from_to(32 - margin, 32 + margin), 21 - margin, 21 + margin)
}

test "a margin follows its fit round a bulge" {
  band = [(-60.0, 60.0), (60.0, 60.0), (60.0, 61.0), (-60.0, 61.0)]
  expect places_of(cover_of(band, 4, :box, 1)) == rectangle(from_to(4, 11), 1, 5)
  expect places_of(cover_of(band, 4, :shape, 1))
    == rectangle([4, 5], 2, 5)
      + rectangle([6], 1, 5)
      + rectangle([7, 8], 1, 4)
      + rectangle([9], 1, 5)
      + rectangle([10, 11], 2, 5)
}

test "a margin narrows a gap in a shape, and then closes it" {
  outer = [(-50.0, -50.0), (50.0, -50.0), (50.0, 50.0), (-50.0, 50.0), (-50.0, -50.0)]
  inner = [(-30.0, -30.0), (-30.0, 30.0), (30.0, 30.0), (30.0, -30.0), (-30.0, -30.0)]
  middle = rectangle(from_to(12, 19), 12, 19)
  (margin, size, gap_size) = each((0, 120, 20), (1, 192, 4), (2, 260, 0))
  places = places_of(cover_of(outer[..] + inner[..], 5, :shape, margin))
  gap = middle.filter(place => not places.has(place))
  expect places.size == size and gap.size == gap_size
  if margin == 1 { expect gap == rectangle([15, 16], 15, 16) }
}

test "a margin goes on across the seam, and stops at the map's top and bottom" {
  fit = each(Fit.all)
  north_west = [(-179.0, 84.0), (-178.0, 84.0), (-178.0, 84.5)]
  expect places_of(cover_of(north_west, 4, fit, 2)) == rectangle([14, 15, 0, 1, 2], 0, 2)

  south_east = north_west.map(((lon, lat)) => (-lon, -lat))
  expect places_of(cover_of(south_east, 4, fit, 1)) == rectangle([14, 15, 0], 14, 15)
}

test "a margin that's wider than the world gives each tile once" {
  fit = each(Fit.all)
  expect places_of(cover_of(harbour, 0, fit, 8)) == [(0, 0)]
  expect places_of(cover_of(harbour, 2, fit, 2)) == rectangle([0, 1, 2, 3], 0, 3)
  expect places_of(cover_of(harbour, 2, fit, 8)) == rectangle([3, 0, 1, 2], 0, 3)
}

test "a cover that has every column starts where it did" {
  cap = [(10.0, 65.0), (130.0, 65.0), (-110.0, 65.0)]
  expect places_of(cover_of(cap, 3, :box, 1)) == rectangle(from_to(0, 7), 0, 3)
}

// A plain model, which pans from each tile in turn.
fn passed_over(chosen: [Place], zoom: Zoom, margin: Margin) -> Set<Place> {
  across = 1 << zoom
  var passed = Set<Place>()
  for (x, y) in chosen {
    for east in -margin..=margin {
      for down in -margin..=margin {
        if 0 <= y + down < across { passed.add(((x + east).floor_mod(across), y + down)) }
      }
    }
  }

  passed
}

fn check_margin(edit rng: random.Rng, fitted: Cover) {
  (zoom, margin) = (fitted.columns.zoom, rng.between(0, 8))
  (chosen, cover) = (places_of(fitted), fitted.with_margin(margin))
  expected = passed_over(chosen, zoom, margin)

  listed = places_by_pages(cover, edit rng, largest_page: 200)
  expect Set.of(listed) == expected and listed.size == expected.size
  expect cover.count() == expected.size
  expect cover.columns.count == Set.of(listed.map(place => place.0)).size

  // They go east a column at a time, and the fit's own keep their order.
  for at in 1..listed.size {
    ((x, y), (next_x, next_y)) = (listed[at - 1], listed[at])
    expect (next_x == x and next_y > y) or next_x == (x + 1) % (1 << zoom)
  }

  own = Set.of(chosen)
  expect listed.filter(place => own.has(place)) == chosen

  for _ in 0..50 {
    (x, y) = listed[rng.below(listed.size)]
    tile = Tile.at(zoom, (x + rng.between(-2, 2)).floor_mod(1 << zoom), y + rng.between(-2, 2))
      else continue
    expect cover.has(tile) == expected.has((tile.x, tile.y))
  }
}

test "a margin has just the tiles that a viewer pans over" (seed: u64) {
  var rng = random.new(seed)
  polygon = Polygon.of(random_ring(edit rng)) catch _ { return }
  check_margin(edit rng, Cover.of(polygon, rng.below(6), each(Fit.all)))
}

test "a small region's margin has just the tiles that a viewer pans over, at a deep zoom" (
  seed: u64,
) {
  var rng = random.new(seed)
  zoom = rng.between(13, 30)
  corners = random_small_ring(edit rng, reach: rng.between(1, 12) << (30 - zoom))
  check_margin(edit rng, Cover.of(Polygon.of(corners) catch _ { return }, zoom, each(Fit.all)))
}

test "a count is as many as are listed, when it's made from several runs of columns" (seed: u64) {
  var rng = random.new(seed)

  // A ring that goes out and back again has no inside, and so few tiles even at these zooms.
  [a, b, c] = List.filled_by(
    3,
    _ => model.random_point_near(edit rng, 1_800_000_000, 0, 600_000_000),
  ) else panic("there are three")
  polygon = Polygon.of([a, b, c, b]) catch _ { return }
  cover = Cover.of(polygon, rng.between(13, 14), :shape).with_margin(rng.between(1, 3))
  expect cover.count() == places_of(cover).size
}
