// Keeping the upstream's limit through restarts, a failing disk and a changed clock.
import random
import tasks
import server/scenarios { Peers, anonymous, checkpoint, kill, set_peer, start, wait }
import ./fake_upstream { FakeUpstream, upstream_limit }
import ./service { Shutdown, restart_after, with_default_limit, with_limit, with_server }
import ./viewers { Upset, lane, new_region, refusal_of, statuses_of, time_to_serve, upset_viewers }

with scenarios, Peers = FakeUpstream {}

test "restarts don't get round the limit" {
  with_server(() => {
    for x in 0..10 {
      expect anonymous().get("/tiles/5/{x}/0").status() == 200
      restart_after(:crash)
    }
  })
}

test "restarts don't get round a limit with a long period" {
  with_limit(3, 1m, () => {
    for x in 0..5 {
      expect anonymous().get("/tiles/5/{x}/0").status() == if x < 3 { 200 } else { 503 }
      restart_after(:crash)
    }

    wait(1m)
    _ = time_to_serve(3)
  })
}

test "slow calls just before a restart don't crowd the ones after it"
    with Peers = FakeUpstream { lags: [500ms, 400ms, 300ms, 200ms, 100ms] } {
  with_default_limit(() => {
    _ = time_to_serve(5)
    restart_after(:crash)
    _ = time_to_serve(10)
  })
}

test "slow calls count after a restart, when the period is longer than a start's hold"
    with Peers = FakeUpstream { lags: List.filled_by(6, nth => 3s - 102ms * nth) } {
  with_limit(10, 5s, () => {
    _ = time_to_serve(6)
    restart_after(:crash)
    _ = time_to_serve(12)
  })
}

test "the limit is kept, whenever the service or its viewers are cut off" (seed: u64) {
  var rng = random.new(seed)
  limit = rng.between(1, 6)
  period = [500ms, 2s, 3s, 8s][rng.below(4)]
  longest = [1s, 4s, 9900ms][rng.below(3)]

  // Quick calls that follow slow ones are what crowds the upstream.
  Peers.lags = List.filled_by(6 * limit, _ => 1ms * rng.below(longest.ms()) * rng.below(2))
  with_limit(limit, period, () => {
    for row in 0..6 {
      upset_viewers(2 * limit, row, Upset.all[rng.below(4)], 1ms * rng.between(1, 4000))
    }

    // All of the room comes back.
    wait(10s + period + period / 20)
    Peers.lags = []
    expect time_to_serve(limit) < 1s + period
  })
}

test "whatever fails, the limit is kept" {
  with_limit(2, 20s, () => {
    // A clock that jumps forward just before a crash can't be told from time that passed.
    _ = simulate(except: [:clock_jump], () => {
      tasks.map_index(3, x => anonymous().get("/tiles/3/{x}/0"))
    })

    restart_after(:lose_power)
    _ = tasks.map_index(3, x => anonymous().get("/tiles/3/{x}/1"))
    wait(1m)
    _ = time_to_serve(2)
  })
}

test "no call is made while the count can't be saved, but all else is served" {
  with_server(() => {
    path = new_region(lane)
    expect anonymous().get("/tiles/3/0/0").status() == 200

    scenarios.set_disk_fault(each(:full, :error))
    for x in 1..8 { expect anonymous().get("/tiles/3/{x}/0").status() == 503 }
    for served in ["/tiles/3/0/0", path, "{path}/cover/2"] {
      expect anonymous().get(served).status() == 200
    }

    expect Peers.calls.size == 1

    // The calls that weren't made took no room.
    scenarios.set_disk_fault(:ok)
    wait(2s)
    expect time_to_serve(upstream_limit) < 1s
  })
}

test "calls that were never answered count after a crash, but not for ever" {
  with_limit(2, 1h, () => {
    since = checkpoint()
    set_peer("upstream", :stall)
    upset_viewers(2, 0, each(:crash, :lose_power), 2s)
    set_peer("upstream", :ok)
    expect 3600 <= refusal_of("/tiles/3/0/0") <= 3610 and since.outgoing_calls("GET").size == 2

    kill()
    wait(3610s, jumps: 2)
    start([])
    _ = time_to_serve(2)
  })
}

fn restart_with_limit(limit: Int, period: Duration) {
  kill()
  Peers.limit = limit
  Peers.period = period
  start(["UPSTREAM_LIMIT={limit}", "UPSTREAM_PERIOD={period}"])
}

test "a limit that's used up refuses new tiles, even after a crash, until it's raised" {
  with_limit(3, 1h, () => {
    expect statuses_of(["3/0/0", "3/1/0", "3/2/0"]) == [200, 200, 200]
    expect 3500 <= refusal_of("/tiles/3/3/0") <= 3800

    path = new_region(lane)
    for served in ["/tiles/3/0/0", path, "{path}/cover/2"] {
      expect anonymous().get(served).status() == 200
    }

    restart_after(each(:crash, :lose_power))
    expect 3500 <= refusal_of("/tiles/3/3/0") <= 3800 and Peers.calls.size == 3

    restart_with_limit(5, 1h)
    expect statuses_of(["3/3/0", "3/4/0", "3/5/0"]) == [200, 200, 503]
  })
}

test "calls count toward a lower limit, and toward a longer or a shorter period" {
  (limit, period, minutes) = each((1, 1h, 60), (2, 1h, 50), (3, 24h, 24 * 60 - 20), (2, 15m, 5))
  with_limit(3, 1h, () => {
    for x in 0..3 {
      if x > 0 { wait(10m, jumps: 2) }
      expect anonymous().get("/tiles/3/{x}/0").status() == 200
    }

    // The fake would hold the new limit against the calls that were made under the old one.
    Peers.calls.clear()
    restart_with_limit(limit, period)
    expect 60 * minutes - 2 <= refusal_of("/tiles/3/3/0") <= 60 * minutes
  })
}

// The count or a pause has an hour to run when this calls `scene`.
fn with_an_hour_to_wait(scene: fn()) {
  is_paused = each(false, true)
  if is_paused { Peers.pauses = [1h] }
  with_limit(if is_paused { 1000 } else { 1 }, 1h, () => {
    _ = anonymous().get("/tiles/3/0/0")
    scene()
  })
}

test "a clock that's changed while the service runs changes no wait, even after a restart" {
  change = each(-48h, 48h)
  with_an_hour_to_wait(() => {
    scenarios.move_clock(change)
    wait(100s)
    expect 3499 <= refusal_of("/tiles/3/1/0") <= 3500
    restart_after(each(Shutdown.all))
    expect 3498 <= refusal_of("/tiles/3/1/0") <= 3500
  })
}

test "the clock says how long the service was down, and if it went back, no time has passed" {
  (change, left) = each((-24h * 400, 3600), (-1m, 3560), (0s, 3500), (10m, 2900))
  with_an_hour_to_wait(() => {
    kill()
    wait(100s)
    scenarios.move_clock(change)
    start([])
    expect left - 1 <= refusal_of("/tiles/3/1/0") <= left

    // It's trusted again once the start has been saved, which is done in the background.
    wait(1s)
    kill()
    wait(99s)
    start([])
    expect left - 102 <= refusal_of("/tiles/3/1/0") <= left - 100
  })
}
