// Listing and counting a region's tiles, with either fit.
import codec
import server/scenarios { Peers, anonymous, checkpoint }
import ./fake_upstream { FakeUpstream, picture_of }
import ./service { restart_after, with_default_limit, with_limit, with_server }
import ./viewers { follow_pages, lane, new_region, post_region, world }

with scenarios, Peers = FakeUpstream {}

test "a region's cover is listed in pages, from west to east across the seam" {
  with_server(() => {
    path = "{new_region(lane)}/cover/2"
    first = anonymous().get("{path}?limit=1")
    expect first.body == `{"columns":2,"tiles":[{"z":2,"x":3,"y":1}],"next":"2-0-1"}`
    expect anonymous().get("{path}?from=2-0-1").body
      == `{"columns":2,"tiles":[{"z":2,"x":0,"y":1}],"next":null}`
  })
}

test "a cover needs a region, a zoom and a cursor that exist" {
  with_server(() => {
    path = "{new_region(lane)}/cover"
    for missing in ["/regions/nobody/cover/2", "{path}/31", "{path}/-1"] {
      expect anonymous().get(missing).status() == 404
    }

    for cursor in ["2-1-1", "2-0-0", "3-0-1", "2-4-1", "99-0-0", "2-0", "x"] {
      expect anonymous().get("{path}/2?from={cursor}").text_at("error") == "bad_cursor"
    }
  })
}

const lane_by_shape: List<Text> = ["14/5", "14/6", "15/5", "0/5", "1/5", "2/5", "2/6"]

test "a shape cover is listed in full pages, from one of its own tiles" {
  with_server(() => {
    path = "{new_region(lane)}/cover/4"
    for limit in [1, 3, 1000] { expect follow_pages(path, limit, "shape") == lane_by_shape }
    for (from, size, next) in [("", 3, `"4-0-5"`), ("4-0-5", 3, `"4-2-6"`), ("4-2-6", 1, "null")] {
      page = anonymous().get("{path}?fit=shape&limit=3&from={from}")
      expect page.int_at("columns") == 5 and page.int_at("tiles.size") == size
      expect page.json_at("next") == next
    }

    refusal = anonymous().get("{path}?fit=shape&from=4-15-6")
    expect refusal.status() == 400 and refusal.text_at("error") == "bad_cursor"

    by_box = anonymous().get("{path}?fit=box&from=4-15-6")
    expect by_box.status() == 200 and by_box.body == anonymous().get("{path}?from=4-15-6").body
  })
}

test "a fit is box or shape, and nothing else" {
  with_server(() => {
    path = new_region(lane)
    for route in ["cover", "tiles", "count"] {
      for fit in ["tight", "", "Shape", "1", "shape%20"] {
        expect anonymous().get("{path}/{route}/4?fit={fit}").status() == 400
      }
    }

    expect Peers.calls.is_empty()
  })
}

test "a shape cover at the deepest zoom starts at the region's corner, and not its box's" {
  with_server(() => {
    path = "{new_region(lane)}/cover/30?limit=1"
    page = anonymous().get("{path}&fit=shape")
    expect page.int_at("columns") == 292_296_387 and page.int_at("tiles.0.x") == 954_437_176
    expect 421_643_080 <= page.int_at("tiles.0.y") <= 421_643_086
    expect anonymous().get(path).int_at("tiles.0.y") == 371_117_251
  })
}

test "a shape's tiles spend no call on the rest of its box, and share its copies and its limit" {
  with_limit(7, 1h, () => {
    path = new_region(lane)
    page = anonymous().get("{path}/tiles/4?fit=shape")
    expect page.status() == 200 and page.int_at("tiles.size") == 7 and Peers.calls.size == 7
    for at, tile in lane_by_shape {
      expect "{page.int_at("tiles.{at}.x")}/{page.int_at("tiles.{at}.y")}" == tile
      expect page.text_at("tiles.{at}.image.data") == codec.base64(picture_of("4/{tile}"))
    }

    expect anonymous().get("/tiles/4/0/5").status() == 200
    expect anonymous().get("{path}/tiles/4").status() == 503
    expect anonymous().get("{path}/count/4?fit=shape").body == `{"columns":5,"tiles":7}`
    expect Peers.calls.size == 7
  })
}

test "a harbour on the seam is listed and fetched at both ends of the map, at a deep zoom" {
  // It's about 200 metres each way, on the coast of Taveuni.
  harbour = "[[179.999, -16.797], [-179.999, -16.797], [-179.999, -16.799], [179.999, -16.799]]"
  expected = [262_143, 0].flat_map(x => [143_482, 143_483].map(y => "{x}/{y}"))
  limit = each(1, 3, 4)
  with_server(() => {
    path = new_region(harbour)
    expect follow_pages("{path}/cover/18", limit) == expected

    since = checkpoint()
    expect follow_pages("{path}/tiles/18", limit) == expected
    expect expected.all(tile => since.outgoing_calls("GET /18/{tile}.png").size == 1)
    expect Peers.calls.size == expected.size
  })
}

test "README.md's polygon covers the whole map" {
  with_server(() => {
    path = new_region(world)
    for query in ["", "?fit=shape"] {
      cover = anonymous().get("{path}/cover/3{query}")
      expect cover.int_at("columns") == 8 and cover.int_at("tiles.size") == 64
    }

    expect anonymous().get("{path}/count/30").body
      == `{"columns":1073741824,"tiles":1152921504606846976}`
    expect anonymous().get("{path}/count/30?fit=shape").status() == 422
    expect anonymous().get("{path}/count/31?fit=shape").status() == 404
  })
}

fn rows_at_zoom_2(rows: [Int]) -> List<Text> {
  [0, 1, 2, 3].flat_map(x => rows.map(y => "{x}/{y}"))
}

// Tries the ring from each of its corners, and both ways round.
fn each_way_round(corners: [Str]) -> Text {
  (first, step) = (each(0..corners.size), each(1, corners.size - 1))
  ring = List.filled_by(corners.size, at => corners[(first + at * step) % corners.size])
  "[{ring.join(", ")}]"
}

test "a ring that halves the globe is its northern half, from any corner and either way round" {
  ring = each_way_round(["[0, 10]", "[90, 20]", "[180, -10]", "[-90, -20]"])
  with_server(() => {
    path = new_region(ring)
    region = anonymous().get(path)
    expect region.int_at("pieces.size") == 2
    expect region.json_at("pieces.0.geographic.bbox") == "[-180,-22.0200017,0,90]"
    expect region.json_at("pieces.1.geographic.bbox") == "[0,-10,180,90]"
    expect follow_pages("{path}/cover/2", 1000) == rows_at_zoom_2([0, 1, 2])
  })
}

test "a ring that's a little south of halving the globe is its southern side" {
  ring = "[[0, 9.999], [90, 19.999], [180, -10.001], [-90, -20.001]]"
  with_server(() => {
    path = new_region(ring)
    expect follow_pages("{path}/cover/2", 1000) == rows_at_zoom_2([1, 2, 3])
  })
}

test "a ring through both poles is the side that's narrower there, however it's drawn" {
  ring = each_way_round([
    "[-100, -90]", "[0, -90]", "[100, -90]", "[100, 0]", "[100, 90]", "[0, 90]", "[-100, 90]",
    "[-100, 0]",
  ])

  pacific = [6, 7, 0, 1].flat_map(x => List.filled_by(8, y => "{x}/{y}"))
  with_default_limit(() => {
    path = "{new_region(ring)}/cover/3"
    for fit in ["box", "shape"] { expect follow_pages(path, 1000, fit) == pacific }
  })
}

test "a count is as many tiles as paging gives, and the same after a restart" {
  sydney_to_los_angeles = "[[151.3, -34.15], [178.4, -18.35], [-157.9, 21.05], [-118.3, 33.45], "
    + "[-118.3, 33.95], [-157.9, 21.55], [178.4, -17.85], [151.3, -33.65]]"
  (polygon, fit, columns, tiles) = each(
    (lane, "box", 279, 13_962),
    (lane, "shape", 279, 1543),
    (sydney_to_los_angeles[..], "box", 258, 31_144),
    (sydney_to_los_angeles[..], "shape", 258, 891),
  )

  with_server(() => {
    path = new_region(polygon)
    count = anonymous().get("{path}/count/10?fit={fit}")
    expect count.int_at("columns") == columns and count.int_at("tiles") == tiles

    restart_after(:crash)
    listed = follow_pages("{path}/cover/10", 1000, fit)
    expect listed.size == tiles and Set.of(listed).size == tiles
    expect anonymous().get("{path}/count/10?fit={fit}").body == count.body
  })
}

test "a lane's shape is counted at zoom 16" {
  with_server(() => {
    count = anonymous().get("{new_region(lane)}/count/16?fit=shape")
    expect count.int_at("columns") == 17_841 and 4_792_368 <= count.int_at("tiles") <= 4_792_373
  })
}

test "a shape that's too much work to count is refused, but its box is counted and it's listed" {
  with_server(() => {
    path = new_region(lane)
    refusal = anonymous().get("{path}/count/21?fit=shape")
    expect refusal.status() == 422 and refusal.text_at("message").contains("try a lower zoom")
    expect anonymous().get("{path}/count/21").status() == 200
    expect anonymous().get("{path}/cover/21?fit=shape").status() == 200
  })
}

test "a small region's shape is counted at the deepest zoom" {
  with_server(() => {
    path = new_region("[[1, 1], [1.00001, 1], [1, 1.00001]]")
    expect anonymous().get("{path}/count/30?fit=shape").int_at("tiles")
      == follow_pages("{path}/cover/30", 100, "shape").size
  })
}

test "a count needs a region and a zoom that exist, like a cover" {
  with_server(() => {
    id = post_region(lane).text_at("id")
    for (region, zoom) in [("nobody", "2"), (id[..], "31"), (id[..], "-1"), (id[..], "x")] {
      count = anonymous().get("/regions/{region}/count/{zoom}")
      expect count.status() == 404
      expect count.body == anonymous().get("/regions/{region}/cover/{zoom}").body
    }
  })
}

test "a count is given during a pause, and calls nobody"
    with Peers = FakeUpstream { pauses: [600s] } {
  with_server(() => {
    path = new_region(lane)
    expect anonymous().get("/tiles/3/0/0").status() == 503
    expect anonymous().get("{path}/count/10").body == `{"columns":279,"tiles":13962}`
    expect anonymous().get("{path}/count/10?fit=shape").body == `{"columns":279,"tiles":1543}`
    expect Peers.calls.size == 1
  })
}
