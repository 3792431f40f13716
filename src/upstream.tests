// These tests use the real client, against a fake that sends exact bytes.
import client
import codec
import fake_net
import tasks
import tls
import server/fakes
import ./allowance { Allowance, Ledger, Saved }
import ./saves { Saves }
import ./turns { Line }

with Network = fake_net.new_fake_network(fake_net.no_faults),
  Net, Dns = fake_net.FakeNet {},
  Tls = tls.Off {}

// Returns the request that the upstream got, the outcome of the fetch, and the pause that follows.
fn fetch_given(reply: [u8]) -> (Text, Text, Duration) {
  server = TileServer(web.site("http://127.0.0.1:8000/osm"), WindowLimit { n: 1000, per: 1s })
  with Http = client.new_pool(),
      Allowance = Ledger(server.limit, server.spacing, Saved {}),
      Saves = saves.Progress {},
      Line = turns.new_line() {
    (request, outcome) = tasks.all(
      () => fakes.serve_once(8000, reply),
      () => {
        _ = tasks.sleep(10ms)  // so that the fake is listening
        found = tasks.cancel_when(
          () => server.fetch(Tile { z: 3, x: 7, y: 2 }),
          () => saves.keep_saved(_ => {}),
        ) catch error.Error(e) {
          return "error {e.status}"
        }

        image = found else return "no tile"
        "{image.content_type} {image.data.utf8_lossy()}"
      },
    )

    (request, outcome, Allowance.time_until_room())
  }
}

test "a tile is asked for by its zoom, column and row" {
  (request, outcome, _) =
    fetch_given("HTTP/1.1 200 OK\r\ncontent-type: image/gif\r\ncontent-length: 9\r\n\r\nGIF89asea")
  expect request.starts_with("GET /osm/3/7/2.png ")
  expect outcome == "image/gif GIF89asea"
}

test "only a 404 or a 204 means that there's no tile" {
  expect fetch_given("HTTP/1.1 404 No\r\ncontent-length: 0\r\n\r\n").1 == "no tile"
  expect fetch_given("HTTP/1.1 204 No\r\n\r\n").1 == "no tile"
  expect fetch_given("HTTP/1.1 500 No\r\ncontent-length: 0\r\n\r\n").1 == "error 503"

  // The client library gives 500 for what trying again won't mend, such as a wrong URL or key.
  refusal = each(301, 400, 403)
  expect fetch_given("HTTP/1.1 {refusal} No\r\ncontent-length: 0\r\n\r\n").1 == "error 500"
}

test "a 429 pauses calls, and so does a 503 that says for how long" {
  (status, header, pause) = each(
    (429, "retry-after: 600", 600s),
    (503, "retry-after: 600", 600s),
    (429, "retry-after: 2592000", 24h * 30),
    (429, "retry-after: 0", 1s),
    (429, "retry-after: soon", 1s),
    (429, "server: tiles", 1s),
    (503, "server: tiles", 0s),
    (500, "retry-after: 600", 0s),
  )

  reply = "HTTP/1.1 {status} No\r\n{header}\r\ncontent-length: 0\r\n\r\n"
  expect fetch_given(reply).2.round_up(1s) == pause
}

test "a pause is obeyed, even if the body that it comes with breaks off or is too large" {
  rest = each(
    "content-length: 9\r\n\r\nslow",
    "transfer-encoding: chunked\r\n\r\nslow down",
    "content-length: {max_tile_bytes + 1}\r\n\r\n",
  )

  reply = "HTTP/1.1 {each(429, 503)} No\r\nretry-after: 600\r\n{rest}"
  expect fetch_given(reply).2.round_up(1s) == 600s
}

test "a pause is a second if the reply's gzip is damaged, which hides its headers from us" {
  head = "HTTP/1.1 429 No\r\nretry-after: 600\r\ncontent-encoding: gzip\r\n"
  expect fetch_given("{head}content-length: 4\r\n\r\nslow").2.round_up(1s) == 1s
}

test "a tile that's cut short or too large is an error" {
  head = "HTTP/1.1 200 OK\r\ncontent-length:"
  expect fetch_given("{head} 15\r\n\r\nGIF89asea").1 == "error 503"

  largest = "GIF89a".pad_end(max_tile_bytes, '~')
  expect fetch_given("{head} {largest.size}\r\n\r\n{largest}").1 == "image/gif {largest}"
  expect fetch_given("{head} {largest.size + 1}\r\n\r\n{largest}~").1 == "error 500"
  expect fetch_given("HTTP/1.0 200 OK\r\n\r\n{largest}~").1 == "error 500"
}

// A PNG of one pixel.
const pixel: List<u8> = codec.from_base64(
  "iVBORw0KGgoAAAANSUhEUgAAAAEAAAABCAYAAAAfFcSJAAAADUlEQVR42mNk+M9QDwADhgGAWjR9awAAAABJRU5ErkJggg=="
) else panic("it's base64")

test "a tile that's cut short is an error, even if the upstream gave no length" {
  head = "HTTP/1.0 200 OK\r\ncontent-type: image/png\r\n\r\n"
  expect fetch_given(concat([head, pixel[..40]])).1 == "error 503"
}

// How a reply says where its body ends.
type Framing = length | chunks | closing

// The reply breaks off after `sent` bytes of its body, unless that's all of them.
fn reply_with(status: Int, label: Str, body: [u8], framing: Framing, sent: Size) -> List<u8> {
  head = "HTTP/1.1 {status} X\r\n" + if label.is_empty() { "" } else { "content-type: {label}\r\n" }
  match framing {
    :length => concat([head, "content-length: {body.size}\r\n\r\n", body[..sent]])
    :closing => concat([head, "\r\n", body[..sent]])
    :chunks => {
      ending = if sent == body.size { "\r\n0\r\n\r\n" } else { "" }
      concat([
        head,
        "transfer-encoding: chunked\r\n\r\n{body.size.hex(1)}\r\n",
        body[..sent],
        ending,
      ])
    }
  }
}

test "a picture is a tile if all of it arrived, and not if it broke off anywhere" {
  sent = each(0..=pixel.size)
  outcome = fetch_given(reply_with(200, "image/png", pixel, each(Framing.all), sent)).1
  expect outcome == if sent == pixel.size { "image/png {pixel.utf8_lossy()}" } else { "error 503" }
}

test "a picture is a tile, however it's labelled" {
  label = each(
    "",
    "IMAGE/PNG; q=1",
    "image/jpeg",
    "application/octet-stream",
    "binary/octet-stream",
    "text/plain",
    "text/html",
  )

  reply = reply_with(each(200, 203), label, pixel, each(Framing.all), pixel.size)
  expect fetch_given(reply).1 == "image/png {pixel.utf8_lossy()}"
}

test "a picture isn't a tile unless its status is 200 or 203" {
  reply = reply_with(each(201, 202, 206), "image/png", pixel, each(Framing.all), pixel.size)
  expect fetch_given(reply).1 == "error 503"
}

test "only a PNG can be a tile if the upstream gave no length" {
  gif = concat(["GIF89a", pixel])
  framing = each(Framing.all)
  expect fetch_given(reply_with(200, "", gif, framing, gif.size)).1
    == if framing is :closing { "error 503" } else { "image/gif {gif.utf8_lossy()}" }
}

test "a message from the upstream is never a tile" {
  message = "Try again later"
  (status, label) = each(
    (200, "text/html; charset=utf-8"),
    (200, "text/plain"),
    (200, "application/json"),
    (200, "application/vnd.ogc.se_xml"),
    (200, ""),
    (200, "image/png"),
    (202, ""),
    (202, "image/png"),
    (206, "image/png"),
  )

  reply = reply_with(status, label, message, each(Framing.all), message.size)
  expect fetch_given(reply).1 == "error 503"
}
