// Fetching tiles' pictures, alone or in pages, and keeping copies of them.
import codec
import gzip
import server/scenarios { FakeResponse, Peers, anonymous, set_peer, set_peer_behavior, wait }
import ./fake_upstream { FakeUpstream, picture_of }
import ./service { with_default_limit, with_server }
import ./viewers { lane, new_region, small_harbour, statuses_of }

with scenarios, Peers = FakeUpstream {}

test "a tile comes from the upstream" {
  with_server(() => {
    tile = anonymous().get("/tiles/3/7/2")
    expect tile.bytes() == picture_of("3/7/2") and tile.header("content-type") == "image/png"
    expect anonymous().get("/tiles/21/0/0").status() == 404
  })
}

test "the upstream isn't asked for a tile that's off the map" {
  with_server(() => {
    for path in ["3/8/0", "3/0/8", "3/-1/0", "31/0/0", "-1/0/0"] {
      expect anonymous().get("/tiles/{path}").status() == 404
    }

    expect Peers.calls.is_empty()
  })
}

test "a region's tiles are fetched, and no others" {
  with_server(() => {
    path = "{new_region(lane)}/tiles/2"
    first = anonymous().get("{path}?limit=1")
    expect first.text_at("tiles.0.image.data") == codec.base64(picture_of("2/3/1"))
    expect first.text_at("tiles.0.image.content_type") == "image/png"

    last = anonymous().get("{path}?from={first.text_at("next")}")
    expect last.text_at("tiles.0.image.data") == codec.base64(picture_of("2/0/1"))
    expect last.int_at("tiles.size") == 1 and last.json_at("next") == "null"
    expect Peers.calls.size == 2
  })
}

test "a tile that the upstream doesn't have is listed without an image" {
  with_server(() => {
    page = anonymous().get("{new_region(lane)}/tiles/21?limit=2")
    expect page.json_at("tiles.0.image") == "null" and page.json_at("tiles.1.image") == "null"
  })
}

test "whatever fails, a viewer gets the right tiles or an error, and then the right tiles" {
  with_server(() => {
    path = "{new_region(lane)}/tiles/2"
    first = simulate(() => anonymous().get(path))
    wait(1m)
    again = anonymous().get(path)
    expect again.text_at("tiles.0.image.data") == codec.base64(picture_of("2/3/1"))
    expect again.text_at("tiles.1.image.data") == codec.base64(picture_of("2/0/1"))
    if first.end is :status(200) { expect first.body == again.body }
  })
}

test "an upstream's trouble gives 503 or 500, and its tile is served once that's over" {
  with_server(() => {
    var statuses = List<Int>()
    troubles: [scenarios.PeerResponse] = [
      :status(500),
      :status(401),
      :status(429),
      :down,
      :drop,
      :stall,
    ]
    for trouble in troubles {
      set_peer("upstream", trouble)
      statuses.push(anonymous().get("/tiles/1/0/0").status())
    }

    expect statuses == [503, 500, 503, 503, 503, 503]
    set_peer("upstream", :ok)
    expect anonymous().get("/tiles/1/0/0").bytes() == picture_of("1/0/0")
  })
}

test "a maintenance page isn't kept in place of a tile" {
  with_server(() => {
    set_peer_behavior("upstream", scenarios.Behavior {
      response: :status(200),
      headers: [("content-type", "text/html")],
      body: "<h1>Back in a minute</h1>",
    })

    during = anonymous().get("/tiles/1/0/0")
    set_peer_behavior("upstream", scenarios.Behavior {})
    expect anonymous().get("/tiles/1/0/0").bytes() == picture_of("1/0/0")
    expect during.status() == 503
  })
}

fn send_for_every_tile(body: [u8], label: Str, encoding: Str = "") {
  headers: [(Text, Text)] = [("content-type", label), ("content-encoding", encoding)]
  Peers.only_reply = FakeResponse {
    headers: headers.filter(((_, value)) => not value.is_empty()),
    binary_body: copy body,
  }
}

test "what isn't a picture is neither served nor kept, however it's labelled" {
  page = "<html><body>Down for maintenance</body></html>"
  replies: [(List<u8>, Str, Str)] = [
    ([], "image/png", ""),
    (copy page.bytes, "", ""),
    (copy page.bytes, "image/png", ""),
    (copy page.bytes, "application/octet-stream", ""),
    (gzip.compress(picture_of("sea"), format: :zlib), "image/png", "deflate"),
    (copy `<svg xmlns="http://www.w3.org/2000/svg"/>`.bytes, "image/svg+xml", ""),
  ]

  (body, label, encoding) = replies[each(0..replies.size)]
  send_for_every_tile(body, label, encoding)
  with_server(() => {
    expect statuses_of(["1/0/0", "1/0/0"]) == [503, 503] and Peers.calls.size == 2
  })
}

test "a picture is served and kept with the type that its bytes show, alone or in a page" {
  jpeg = concat([[0xff, 0xd8, 0xff, 0xe0, 0, 16], "JFIF"])
  pictures: [(List<u8>, Str, Str, Str)] = [
    (picture_of("sea"), "image/png", "gzip", "image/png"),
    (picture_of("sea"), "text/html", "", "image/png"),
    (jpeg, "", "", "image/jpeg"),
    (jpeg, "image/png", "", "image/jpeg"),
    (copy "GIF87a sea".bytes, "image/png", "", "image/gif"),
    (copy "GIF89a sea".bytes, "image/gif", "", "image/gif"),
    (concat(["RIFF", [12, 0, 0, 0], "WEBPVP8 "]), "image/png", "", "image/webp"),
  ]

  (picture, label, encoding, shown) = pictures[each(0..pictures.size)]
  send_for_every_tile(
    if encoding == "gzip" { gzip.compress(picture) } else { picture },
    label,
    encoding,
  )
  with_server(() => {
    tile = anonymous().get("/tiles/6/32/21")
    expect tile.bytes() == picture and tile.header("content-type") == shown

    page = anonymous().get("{new_region(small_harbour)}/tiles/6")
    expect page.text_at("tiles.0.image.data") == codec.base64(picture)
    expect page.text_at("tiles.0.image.content_type") == shown and Peers.calls.size == 1
  })
}

test "a tile is fetched once an hour, and so is the news that there's none" {
  with_server(() => {
    for (pause, calls) in [(0m, 2), (59m, 2), (2m, 4)] {
      wait(pause, jumps: 2)
      expect anonymous().get("/tiles/3/7/2").bytes() == picture_of("3/7/2")
      expect anonymous().get("/tiles/21/0/0").status() == 404
      expect Peers.calls.size == calls
    }
  })
}

test "a copy is served while the upstream is down" {
  with_server(() => {
    _ = anonymous().get("/tiles/3/7/2")
    set_peer("upstream", :down)
    expect anonymous().get("/tiles/3/7/2").bytes() == picture_of("3/7/2")
    expect anonymous().get("/tiles/3/2/7").status() == 503
  })
}

test "a 204 is kept as the news that there's no tile, alone or in a page"
    with Peers = FakeUpstream { only_reply: FakeResponse { status: 204 } } {
  with_default_limit(() => {
    expect anonymous().get("/tiles/6/32/21").status() == 404
    expect anonymous().get("{new_region(small_harbour)}/tiles/6").json_at("tiles")
      == `[{"z":6,"x":32,"y":21,"image":null}]`
    expect Peers.asked_for == ["6/32/21"]
  })
}

test "a tile is kept even if the upstream says not to store it" {
  Peers.only_reply = FakeResponse {
    headers: [("cache-control", "no-store")],
    binary_body: picture_of("sea"),
  }

  with_default_limit(() => {
    expect statuses_of(["6/32/21", "6/32/21"]) == [200, 200] and Peers.calls.size == 1
  })
}
