// A tile server for the scenes. At every call, it checks that its limit and its pauses are kept.
import server/scenarios { FakeResponse, PeerRequest, Peers }

pub const upstream_limit = 4  // calls in any second

// It begins as a PNG does, and then says which tile it is.
pub fn picture_of(tile: Str) -> List<u8> { concat([[0x89], "PNG\r\n", [0x1a], "\n{tile}"]) }

// It allows `limit` calls in any `period`. Each tile has a picture of its own, and it has none
// past zoom 20. Its first calls each take one of `lags` to reach it, as if slow to connect, and
// each asks for one of `pauses`, unless that's 0s.
pub shared type FakeUpstream {
  pub limit: Int = upstream_limit,
  pub period: Duration = 1s,
  pub lags: List<Duration> = [],
  pub pauses: List<Duration> = [],
  pub broken: List<Text> = [],           // the tiles that it answers with 500
  pub only_reply: FakeResponse? = none,  // what it sends in place of every tile
  pub calls: List<Moment> = [],
  pub asked_for: List<Text> = [],  // each call's tile
  pub paused: List<(Moment, Moment)> = [],
}

pub FakeUpstream is Peers {
  fn respond(edit self, request: PeerRequest) -> FakeResponse {
    ["GET", z, x, y] = request.route else panic("only tiles are asked for")
    tile = "{z}/{x}/{y.trim_suffix(".png")}"
    @asked_for.push(tile)

    lag = @lags.get(@calls.size) else 0s
    pause = @pauses.get(@calls.size) else 0s
    @calls.push(request.at + lag)
    for first in @calls {
      expect @calls.count(at => first <= at < first + @period) <= @limit
    }

    for (from, until) in @paused { expect not from < request.at < until }

    // A delay can end up to a millisecond early, and no reply may come before its call has arrived.
    delay_ms = if lag > 0s { lag.ms() + 1 } else { 0 }
    if pause > 0s {
      @paused.push((request.at + 1ms * delay_ms, request.at + lag + pause))
      return FakeResponse { status: 429, headers: [("retry-after", "{pause.seconds()}")], delay_ms }
    }

    if @only_reply is some(reply) { return reply }
    if @broken.has(tile) { return FakeResponse { status: 500, delay_ms } }
    if z.to_int() is some(zoom) and zoom > 20 { return FakeResponse { status: 404, delay_ms } }
    FakeResponse {
      headers: [("content-type", "image/png")],
      binary_body: picture_of(tile),
      delay_ms,
    }
  }
}
