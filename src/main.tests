// These tests run the real server on a simulated network, disk and clock.
import random
import tasks
import server/scenarios {
  Peers, anonymous, checkpoint, kill, peer_address, run_command, set_peer, start, wait,
}
import ./scenes/fake_upstream { FakeUpstream, upstream_limit }
import ./scenes/service {
  Shutdown, hold_after_start, restart_after, with_default_limit, with_limit, with_server,
  with_settings,
}
import ./scenes/viewers {
  Upset, lane, new_region, refusal_of, statuses_of, time_to_serve, upset_viewers,
}

with scenarios, Peers = FakeUpstream {}

test "a crowd of viewers is served within the upstream's limit" {
  with_server(() => {
    wait(hold_after_start)
    expect time_to_serve(20) < 6s
  })
}

test "a call that's slow to connect doesn't crowd the ones after it"
    with Peers = FakeUpstream { lags: [150ms] } {
  with_default_limit(() => { _ = time_to_serve(12) })
}

test "slow calls just before a restart don't crowd the ones after it"
    with Peers = FakeUpstream { lags: [500ms, 400ms, 300ms, 200ms, 100ms] } {
  with_default_limit(() => {
    _ = time_to_serve(5)
    restart_after(:crash)
    _ = time_to_serve(10)
  })
}

test "slow calls count after a restart, when the period is longer than a start's hold"
    with Peers = FakeUpstream { lags: List.filled_by(6, nth => 3s - 102ms * nth) } {
  with_limit(10, 5s, () => {
    _ = time_to_serve(6)
    restart_after(:crash)
    _ = time_to_serve(12)
  })
}

test "the limit is kept however long each call takes to arrive" (seed: u64) {
  var rng = random.new(seed)
  limit = rng.between(1, 8)
  period = [200ms, 1s][rng.below(2)]
  longest = [period / 4, period, period * 2, 8s][rng.below(4)]
  Peers.lags = List.filled_by(3 * limit, _ => 1ms * rng.below(longest.ms()))
  restarts = rng.below(2) == 0
  with_limit(limit, period, () => {
    _ = time_to_serve(2 * limit)
    if restarts { restart_after(:crash) }

    _ = time_to_serve(3 * limit)
  })
}

test "the limit is kept, whenever the service or its viewers are cut off" (seed: u64) {
  var rng = random.new(seed)
  limit = rng.between(1, 6)
  period = [500ms, 2s, 3s, 8s][rng.below(4)]
  longest = [1s, 4s, 9900ms][rng.below(3)]

  // Quick calls that follow slow ones are what crowds the upstream.
  Peers.lags = List.filled_by(6 * limit, _ => 1ms * rng.below(longest.ms()) * rng.below(2))
  with_limit(limit, period, () => {
    for row in 0..6 {
      upset_viewers(2 * limit, row, Upset.all[rng.below(4)], 1ms * rng.between(1, 4000))
    }

    // All of the room comes back.
    wait(10s + period + period / 20)
    Peers.lags = []
    expect time_to_serve(limit) < 1s + period
  })
}

test "the limit is kept if a viewer hangs up while their call is on the way"
    with Peers = FakeUpstream { limit: 1, lags: [2s] } {
  with_settings(["UPSTREAM_LIMIT=1"], () => {
    upset_viewers(1, 0, :hang_up, 1500ms)
    _ = time_to_serve(1)
  })
}

test "no call is made while the count can't be saved, but all else is served" {
  with_server(() => {
    path = new_region(lane)
    expect anonymous().get("/tiles/3/0/0").status() == 200

    scenarios.set_disk_fault(each(:full, :error))
    for x in 1..8 { expect anonymous().get("/tiles/3/{x}/0").status() == 503 }
    for served in ["/tiles/3/0/0", path, "{path}/cover/2"] {
      expect anonymous().get(served).status() == 200
    }

    expect Peers.calls.size == 1

    // The calls that weren't made took no room.
    scenarios.set_disk_fault(:ok)
    wait(2s)
    expect time_to_serve(upstream_limit) < 1s
  })
}

test "whatever fails, the limit is kept" {
  with_limit(2, 20s, () => {
    // A clock that jumps forward just before a crash can't be told from time that passed.
    _ = simulate(except: [:clock_jump], () => {
      tasks.map_index(3, x => anonymous().get("/tiles/3/{x}/0"))
    })

    restart_after(:lose_power)
    _ = tasks.map_index(3, x => anonymous().get("/tiles/3/{x}/1"))
    wait(1m)
    _ = time_to_serve(2)
  })
}

// A minute's calls are spread evenly, so no second has more than ten.
test "a limit of 600 a minute isn't taken for 600 a second"
    with Peers = FakeUpstream { limit: 10 } {
  with_settings(["UPSTREAM_LIMIT=600", "UPSTREAM_PERIOD=1m"], () => {
    wait(hold_after_start)
    expect 3s <= time_to_serve(31) < 4s
  })
}

fn gaps_between_calls() -> List<Duration> {
  List.filled_by(Peers.calls.size - 1, at => Peers.calls[at + 1] - Peers.calls[at])
}

test "a daily limit gives a page of tiles straight away" {
  with_limit(each(1000, 30_000), 24h, () => {
    began = Clock.monotonic()
    page = anonymous().get("{new_region(lane)}/tiles/6")
    expect page.status() == 200 and page.int_at("tiles.size") == 16
    expect Clock.monotonic() - began < 4s
    expect Peers.calls.size == 16 and gaps_between_calls().all(gap => gap >= 100ms)
  })
}

test "any limit can be used up promptly, and then comes back on time" (seed: u64) {
  var rng = random.new(seed)
  limit = rng.between(1, 12)
  period = [2m, 1h, 24h, 24h * 30, 24h * 365][rng.below(5)]
  with_limit(limit, period, () => {
    expect time_to_serve(limit) < 1s + 105ms * limit
    expect gaps_between_calls().all(gap => 100ms <= gap < 105ms)

    wait(1s * rng.below(period.seconds() / 2), jumps: 2)
    if rng.chance(0.5) { upset_viewers(2, 0, Upset.all[rng.below(4)], 1s) }
    told = 1s * refusal_of("/tiles/3/0/0")
    left = Peers.calls[0] + period - Clock.now()
    expect left <= told <= left + period / 20

    wait(told, jumps: 2)
    expect anonymous().get("/tiles/3/0/0").status() == 200
  })
}

fn restart_with_limit(limit: Int, period: Duration) {
  kill()
  Peers.limit = limit
  Peers.period = period
  start(["UPSTREAM_LIMIT={limit}", "UPSTREAM_PERIOD={period}"])
}

test "a limit that's used up refuses new tiles, even after a crash, until it's raised" {
  with_limit(3, 1h, () => {
    expect statuses_of(["3/0/0", "3/1/0", "3/2/0"]) == [200, 200, 200]
    expect 3500 <= refusal_of("/tiles/3/3/0") <= 3800

    path = new_region(lane)
    for served in ["/tiles/3/0/0", path, "{path}/cover/2"] {
      expect anonymous().get(served).status() == 200
    }

    restart_after(each(:crash, :lose_power))
    expect 3500 <= refusal_of("/tiles/3/3/0") <= 3800 and Peers.calls.size == 3

    restart_with_limit(5, 1h)
    expect statuses_of(["3/3/0", "3/4/0", "3/5/0"]) == [200, 200, 503]
  })
}

test "calls that were never answered count after a crash, but not for ever" {
  with_limit(2, 1h, () => {
    since = checkpoint()
    set_peer("upstream", :stall)
    upset_viewers(2, 0, each(:crash, :lose_power), 2s)
    set_peer("upstream", :ok)
    expect 3600 <= refusal_of("/tiles/3/0/0") <= 3610 and since.outgoing_calls("GET").size == 2

    kill()
    wait(3610s, jumps: 2)
    start([])
    _ = time_to_serve(2)
  })
}

test "calls count toward a lower limit, and toward a longer or a shorter period" {
  (limit, period, minutes) = each((1, 1h, 60), (2, 1h, 50), (3, 24h, 24 * 60 - 20), (2, 15m, 5))
  with_limit(3, 1h, () => {
    for x in 0..3 {
      if x > 0 { wait(10m, jumps: 2) }
      expect anonymous().get("/tiles/3/{x}/0").status() == 200
    }

    // The fake would hold the new limit against the calls that were made under the old one.
    Peers.calls.clear()
    restart_with_limit(limit, period)
    expect 60 * minutes - 2 <= refusal_of("/tiles/3/3/0") <= 60 * minutes
  })
}

test "a page that outruns the limit keeps the tiles that it got, so asking again gets further" {
  with_limit(1, 1m, () => {
    set_peer("upstream", :slow(500ms))
    path = "{new_region(lane)}/tiles/2"
    refused = anonymous().get(path)
    expect refused.status() == 503 and refused.header("retry-after") == "60"

    wait(60s)
    expect anonymous().get(path).int_at("tiles.size") == 2 and Peers.calls.size == 2
  })
}

// The count or a pause has an hour to run when this calls `scene`.
fn with_an_hour_to_wait(scene: fn()) {
  is_paused = each(false, true)
  if is_paused { Peers.pauses = [1h] }
  with_limit(if is_paused { 1000 } else { 1 }, 1h, () => {
    _ = anonymous().get("/tiles/3/0/0")
    scene()
  })
}

test "a clock that's changed while the service runs changes no wait, even after a restart" {
  change = each(-48h, 48h)
  with_an_hour_to_wait(() => {
    scenarios.move_clock(change)
    wait(100s)
    expect 3499 <= refusal_of("/tiles/3/1/0") <= 3500
    restart_after(each(Shutdown.all))
    expect 3498 <= refusal_of("/tiles/3/1/0") <= 3500
  })
}

test "the clock says how long the service was down, and if it went back, no time has passed" {
  (change, left) = each((-24h * 400, 3600), (-1m, 3560), (0s, 3500), (10m, 2900))
  with_an_hour_to_wait(() => {
    kill()
    wait(100s)
    scenarios.move_clock(change)
    start([])
    expect left - 1 <= refusal_of("/tiles/3/1/0") <= left

    // It's trusted again once the start has been saved, which is done in the background.
    wait(1s)
    kill()
    wait(99s)
    start([])
    expect left - 102 <= refusal_of("/tiles/3/1/0") <= left - 100
  })
}

test "a period can be under a second" {
  with_limit(2, 100ms, () => { expect 1s <= time_to_serve(21) < 2s })
}

test "the limit is ten calls a second unless it's set" {
  with_default_limit(() => {
    wait(hold_after_start)
    expect 3s <= time_to_serve(31) < 4s
  })
}

test "the service doesn't start with an upstream or a limit that it can't use" {
  name_and_value = each(
    "UPSTREAM_URL=",
    "UPSTREAM_LIMIT=0",
    "UPSTREAM_LIMIT=many",
    "UPSTREAM_PERIOD=0s",
    "UPSTREAM_PERIOD=60",
    "UPSTREAM_PERIOD=8761h",
  )

  settings: [Str] = ["UPSTREAM_URL={peer_address("upstream")}", name_and_value]
  scenarios.run(main, autostart: false, settings: settings, () => {
    refusal = run_command("")
    expect refusal.exit_code == 2 and refusal.stderr.contains(name_and_value.cut('=').0)
  })
}

test "restarts don't get round the limit" {
  with_server(() => {
    for x in 0..10 {
      expect anonymous().get("/tiles/5/{x}/0").status() == 200
      restart_after(:crash)
    }
  })
}

test "restarts don't get round a limit with a long period" {
  with_limit(3, 1m, () => {
    for x in 0..5 {
      expect anonymous().get("/tiles/5/{x}/0").status() == if x < 3 { 200 } else { 503 }
      restart_after(:crash)
    }

    wait(1m)
    _ = time_to_serve(3)
  })
}

test "viewers whose turn is too far off time out, and cost the upstream nothing" {
  with_server(() => {
    began = Clock.monotonic()
    statuses = tasks.map_index(130, x => {
      status = anonymous().with_timeout(1m).get("/tiles/8/{x}/0").status()
      took = Clock.monotonic() - began

      // Once the next turn is past a viewer's deadline, they're told at once that we're busy.
      if status != 200 {
        expect took > 29.25s and status == if took < 30s { 503 } else { 504 }
      }

      status
    })

    expect statuses.count(status => status == 200) == Peers.calls.size and Peers.calls.size < 130
  })
}

test "viewers who hang up before their turn use up none of the limit" {
  with_limit(3, 1m, () => {
    wait(20s)
    _ = tasks.map_index(9, x => anonymous().with_timeout(50ms).get("/tiles/5/{x}/1"))
    expect Peers.calls.size == 1 and time_to_serve(2) < 1s
  })
}
