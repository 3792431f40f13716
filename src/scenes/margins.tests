// Covers, counts and pages of tiles that have a margin.
import codec
import server/scenarios { Peers, anonymous }
import ./fake_upstream { FakeUpstream, picture_of }
import ./service { with_limit, with_server }
import ./viewers { follow_pages, new_region, round_the_harbour, small_harbour, world }

with scenarios, Peers = FakeUpstream {}

test "a margin's tiles are listed among the others, and a margin of 0 changes nothing" {
  fit = each("box", "shape")
  with_server(() => {
    path = new_region(small_harbour)
    expect follow_pages("{path}/cover/6", 1000, fit) == ["32/21"]
    for route in ["cover", "tiles", "count"] {
      expect anonymous().get("{path}/{route}/6?fit={fit}&margin=0").body
        == anonymous().get("{path}/{route}/6?fit={fit}").body
    }

    expect follow_pages("{path}/cover/6", 1000, fit, 1) == round_the_harbour
    expect follow_pages("{path}/cover/6", 1000, fit, 8)
      == List.filled_by(289, at => "{24 + at / 17}/{13 + at % 17}")
  })
}

test "a cover with a margin is listed in full pages, from one of its own tiles" {
  fit = each("", "fit=shape&")
  with_server(() => {
    path = "{new_region(small_harbour)}/cover/6?{fit}"
    for (from, size, next) in [
      ("", 4, `"6-32-21"`),
      ("6-32-21", 4, `"6-33-22"`),
      ("6-33-22", 1, "null"),
    ] {
      page = anonymous().get("{path}margin=1&limit=4&from={from}")
      expect page.int_at("columns") == 3 and page.int_at("tiles.size") == size
      expect page.json_at("next") == next
    }

    expect anonymous().get("{path}from=6-31-20&margin=1").status() == 200
    expect anonymous().get("{path}from=6-31-20").status() == 400
    expect anonymous().get("{path}from=6-30-21&margin=1").status() == 400
    expect anonymous().get("{path}from=6-30-21&margin=2").status() == 200
  })
}

test "a margin is a whole number from 0 to 8, and nothing else" {
  with_server(() => {
    path = new_region(small_harbour)
    for route in ["cover", "tiles", "count"] {
      for margin in ["9", "-1", "1.5", "wide", "", "1%20", "18446744073709551617"] {
        expect anonymous().get("{path}/{route}/6?margin={margin}").status() == 400
      }
    }

    expect Peers.calls.is_empty()
  })
}

test "a query with several bad fields is told of a bad escape first, and then of its fit or margin" {
  route = each("cover", "tiles")
  with_server(() => {
    path = "{new_region(small_harbour)}/{route}/6?limit=0"
    for (more, field) in [
      ("", "limit"),
      ("&margin=9", "margin"),
      ("&margin=9&fit=tight", "fit"),
      ("&margin=9&fit=tight&from=%ff", "from"),
    ] {
      expect anonymous().get("{path}{more}").text_at("field") == field
    }
  })
}

test "a count includes the margin, and is as many tiles as paging gives" {
  atlantic_lane = "[[-74, 40], [-6, 49], [-6, 49.5], [-74, 40.5]]"
  (fit, margin, columns, tiles) = each(
    ("box", 0, 194, 9312),
    ("shape", 0, 194, 669),
    ("box", 2, 198, 10_296),
    ("shape", 2, 198, 1685),
    ("box", 8, 210, 13_440),
    ("shape", 8, 210, 4925),
  )

  with_server(() => {
    path = new_region(atlantic_lane)
    count = anonymous().get("{path}/count/10?fit={fit}&margin={margin}")
    expect count.int_at("columns") == columns and count.int_at("tiles") == tiles

    listed = follow_pages("{path}/cover/10", 1000, fit, margin)
    expect listed.size == tiles and Set.of(listed).size == tiles
  })
}

test "a margin round the whole map adds nothing" {
  with_server(() => {
    path = new_region(world)
    for route in [
      "cover/3?fit=box", "cover/3?fit=shape", "count/30?fit=box", "count/30?fit=shape",
    ] {
      expect anonymous().get("{path}/{route}&margin=8").body
        == anonymous().get("{path}/{route}").body
    }
  })
}

test "a margin's tiles are fetched and kept like any others" {
  with_limit(9, 1h, () => {
    path = new_region(small_harbour)
    expect anonymous().get("{path}/tiles/6").status() == 200 and Peers.calls.size == 1

    page = anonymous().get("{path}/tiles/6?margin=1")
    expect page.status() == 200 and page.int_at("tiles.size") == 9 and Peers.calls.size == 9
    for at, tile in round_the_harbour {
      expect "{page.int_at("tiles.{at}.x")}/{page.int_at("tiles.{at}.y")}" == tile
      expect page.text_at("tiles.{at}.image.data") == codec.base64(picture_of("6/{tile}"))
    }

    expect anonymous().get("/tiles/6/33/22").status() == 200
    expect anonymous().get("{path}/tiles/6?margin=2").status() == 503
    expect anonymous().get("{path}/count/6?margin=2").body == `{"columns":5,"tiles":25}`
    expect Peers.calls.size == 9
  })
}
