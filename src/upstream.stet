// The upstream tile server, which the routes can reach only through a cache and a rate limit.
import error
import rate_limit { WindowLimit }
import settings
import tasks
import web
import server/cached
import ./allowance { Allowance }
import ./call_counts { Ending }
import ./grid { Tile }
import ./pictures { Image }
import ./sharing
import ./turns { OutOfTime }

pub const max_tile_bytes = 1 << 20
const longest_period = 24h * 365
const longest_spacing = 100ms
const default_pause = 1s        // for a 429 that doesn't say how long
const most_calls = 0x7fff_ffff  // that a WindowLimit can count

// `limit` is what the upstream allows, and `spacing` is the least time between two calls.
pub type TileServer {
  api: web.Client,
  pub readonly limit: WindowLimit,
  pub readonly spacing: Duration,
}

pub fn TileServer.from_settings() -> TileServer {
  claim if succeeds {
    any settings.int(limit_name, _, _) returned calls {
      any settings.duration(period_name) returned period {
        limit_name == "UPSTREAM_LIMIT"
          and period_name == "UPSTREAM_PERIOD"
          and result.limit.n <= (calls else 10)
          and result.limit.per == (period else 1s)
          and (result.spacing == 100ms
            or result.spacing.micros() * (calls else 10) >= (period else 1s).micros())
      }
    }
  }

  url = settings.url("UPSTREAM_URL") else fail settings.invalid("UPSTREAM_URL", "it isn't set")
  calls = settings.int("UPSTREAM_LIMIT", 1) else 10
  period = settings.duration("UPSTREAM_PERIOD") else 1s
  if not 0s < period <= longest_period {
    fail settings.invalid("UPSTREAM_PERIOD", "it has to be more than 0, and at most 365 days")
  }

  TileServer(web.site(url), WindowLimit { n: min(calls, most_calls), per: period })
}

fn TileServer.new(site: web.Site, limit: WindowLimit) -> TileServer {
  claim result.limit == limit
  claim result.spacing == 100ms or result.spacing.micros() * limit.n >= limit.per.micros()

  TileServer { api: web.Client { site }, limit, spacing: spacing_for(limit.n, limit.per) }
}

// Calls are spread over a short period, but a long one's may all be made early in it.
fn spacing_for(calls: Int, period: Duration) -> Duration {
  require calls >= 1, 0s < period <= longest_period
  claim result <= 100ms and (result.micros() - 1) * calls < period.micros()
  claim result == 100ms or result.micros() * calls >= period.micros()

  min(1us * period.micros().ceil_div(calls), longest_spacing)
}

fn TileServer.fetch(self, tile: Tile) -> Image? fails error.Error | OutOfTime {
  // Each call waits for its own turn. A redirect or a resend by the client wouldn't.
  claim before web.Client.send(_, _, outgoing) {
    outgoing.max_redirects == 0 and outgoing.effect is :once
  }

  claim never uses Http except [web.Client.send]
  claim never uses web.Client.send except [TileServer.send]

  // Without `truncate_body`, a 429 whose body breaks off would lose its Retry-After.
  request = web.Request { max_body: max_tile_bytes, truncate_body: true, decompress: true }

  // The upstream may close an idle connection just as it's reused. The client would then send a GET
  // again without waiting for a turn, so it's told not to, and the second try is made here.
  once = web.Request { ..copy request, effect: :once }
  path: Url = "/{tile.z}/{tile.x}/{tile.y}.png"
  var sent = @send(path, once)
  if sent is :lost(:no_response) { sent = @send(path, once) }

  if sent.status() is some(204 | 404) { return none }
  picture_in(sent.require_success(request))
}

fn TileServer.send(self, path: Url, request: web.Request) -> web.SendResult
    fails error.Error | OutOfTime {
  claim before web.Client.send(_, _, _) { turns.wait_for_room returned _ }
  claim web.Client.send.calls.size <= 1

  call = turns.wait_for_room()

  // Only its own timeout ends the call, whatever becomes of its viewer. Its reply shows that it has
  // arrived, and may ask for a pause.
  timed = web.Request { ..copy request, timeout: call.time_left() }
  sent = tasks.uncanceled(forever, () => @api.send(path, timed))
  asked = pause_asked_by(sent)
  if asked is some(pause) { Allowance.pause(pause) }
  turns.end_call(call, ending_of(sent))

  // The client's own error would tell the viewer to wait a day at most.
  if asked is some(pause) {
    fail error.unavailable("the upstream asked for a pause of {pause}")
  }

  sent
}

table ending_of(sent: web.SendResult) -> Ending {
  :not_sent(_)               => :never_left
  :timed_out or :canceled(_) => :cut_off
  else                       => :over
}

fn pause_asked_by(sent: web.SendResult) -> Duration? {
  if sent.status() is not some(429 | 503) { return none }
  asked = if sent is :response(reply) {
    reply.retry_after(Clock.now(), forever) else 0s
  } else {
    0s
  }

  if asked > 0s { asked } else if sent.status() == 429 { default_pause } else { none }
}

// What this returns is kept for an hour, so it fails for anything but a whole picture.
fn picture_in(response: web.Response) -> Image fails error.Error {
  if response.status is not 200 | 203 { fail error.unavailable("the upstream's tile isn't ready") }
  if response.truncated { fail error.other("the upstream's tile is too large") }

  image = Image.of(response.full_body())
    else fail error.unavailable("the upstream sent something other than a picture")

  // If only the connection's closing marked the body's end, the picture has to show it too.
  if response.maybe_truncated and not image.is_whole_png() {
    fail error.unavailable("the upstream's tile has no length, and isn't a whole PNG")
  }

  image
}

// Copies of recent tiles. Callers who want the same new tile at once share one fetch.
pub type TileCache { server: TileServer }

pub fn TileCache.new(server: TileServer) -> TileCache { TileCache { server } }

// Returns none if the upstream says that it has no such tile.
pub fn TileCache.image(self, tile: Tile) -> Image? fails error.Error {
  sharing.share(tile, () => {
    match copy_of(tile) {
      :picture(image) => image
      :no_such_tile => none
      :not_kept => keep(tile, @server.fetch(tile))
    }
  }) catch OutOfTime(_) {
    fail error.unavailable("the upstream can't be called in time")
  }
}

// The upstream's word that it has no such tile is kept, just as a picture is.
type Kept = picture(Image) | no_such_tile | not_kept

// The cache can only be read by offering to fill it. It also fails for a task that's canceled, but
// the allowance gives that one no call.
fn copy_of(tile: Tile) -> Kept {
  found = copy_or(tile, () => fail error.not_found()) catch _ { return :not_kept }
  image = found else return :no_such_tile
  :picture(image)
}

// The cache would drop a canceled task's answer, but this one is whole, and it cost a call.
fn keep(tile: Tile, image: Image?) -> Image? fails error.Error {
  tasks.uncanceled(forever, () => copy_or(tile, () => image))
}

// A `cached.Source` couldn't wait for the allowance. A tile is the same for every viewer.
fn copy_or(tile: Tile, fill: fn() -> Image? fails error.Error) -> Image? fails error.Error {
  cached.any_answer("tiles", 1h, tile, fill)
}
