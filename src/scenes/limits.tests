// Keeping to the upstream's limit, and making full use of it. The fake checks it at every call.
import random
import tasks
import server/scenarios { Peers, anonymous, set_peer, wait }
import ./fake_upstream { FakeUpstream }
import ./service {
  hold_after_start, restart_after, with_default_limit, with_limit, with_server, with_settings,
}
import ./viewers {
  Upset, lane, new_region, refusal_of, small_harbour, time_to_serve, upset_viewers,
}

with scenarios, Peers = FakeUpstream {}

test "a crowd of viewers is served within the upstream's limit" {
  with_server(() => {
    wait(hold_after_start)
    expect time_to_serve(20) < 6s
  })
}

test "the limit is ten calls a second unless it's set" {
  with_default_limit(() => {
    wait(hold_after_start)
    expect 3s <= time_to_serve(31) < 4s
  })
}

// A minute's calls are spread evenly, so no second has more than ten.
test "a limit of 600 a minute isn't taken for 600 a second"
    with Peers = FakeUpstream { limit: 10 } {
  with_settings(["UPSTREAM_LIMIT=600", "UPSTREAM_PERIOD=1m"], () => {
    wait(hold_after_start)
    expect 3s <= time_to_serve(31) < 4s
  })
}

test "a period can be under a second" {
  with_limit(2, 100ms, () => { expect 1s <= time_to_serve(21) < 2s })
}

test "a call that's slow to connect doesn't crowd the ones after it"
    with Peers = FakeUpstream { lags: [150ms] } {
  with_default_limit(() => { _ = time_to_serve(12) })
}

test "the limit is kept however long each call takes to arrive" (seed: u64) {
  var rng = random.new(seed)
  limit = rng.between(1, 8)
  period = [200ms, 1s][rng.below(2)]
  longest = [period / 4, period, period * 2, 8s][rng.below(4)]
  Peers.lags = List.filled_by(3 * limit, _ => 1ms * rng.below(longest.ms()))
  restarts = rng.below(2) == 0
  with_limit(limit, period, () => {
    _ = time_to_serve(2 * limit)
    if restarts { restart_after(:crash) }

    _ = time_to_serve(3 * limit)
  })
}

test "the limit is kept if a viewer hangs up while their call is on the way"
    with Peers = FakeUpstream { limit: 1, lags: [2s] } {
  with_settings(["UPSTREAM_LIMIT=1"], () => {
    upset_viewers(1, 0, :hang_up, 1500ms)
    _ = time_to_serve(1)
  })
}

fn gaps_between_calls() -> List<Duration> {
  List.filled_by(Peers.calls.size - 1, at => Peers.calls[at + 1] - Peers.calls[at])
}

test "a daily limit gives a page of tiles straight away" {
  with_limit(each(1000, 30_000), 24h, () => {
    began = Clock.monotonic()
    page = anonymous().get("{new_region(lane)}/tiles/6")
    expect page.status() == 200 and page.int_at("tiles.size") == 16
    expect Clock.monotonic() - began < 4s
    expect Peers.calls.size == 16 and gaps_between_calls().all(gap => gap >= 100ms)
  })
}

test "any limit can be used up promptly, and then comes back on time" (seed: u64) {
  var rng = random.new(seed)
  limit = rng.between(1, 12)
  period = [2m, 1h, 24h, 24h * 30, 24h * 365][rng.below(5)]
  with_limit(limit, period, () => {
    expect time_to_serve(limit) < 1s + 105ms * limit
    expect gaps_between_calls().all(gap => 100ms <= gap < 105ms)

    wait(1s * rng.below(period.seconds() / 2), jumps: 2)
    if rng.chance(0.5) { upset_viewers(2, 0, Upset.all[rng.below(4)], 1s) }
    told = 1s * refusal_of("/tiles/3/0/0")
    left = Peers.calls[0] + period - Clock.now()
    expect left <= told <= left + period / 20

    wait(told, jumps: 2)
    expect anonymous().get("/tiles/3/0/0").status() == 200
  })
}

test "a page that outruns the limit keeps the tiles that it got, so asking again gets further" {
  with_limit(1, 1m, () => {
    set_peer("upstream", :slow(500ms))
    path = "{new_region(lane)}/tiles/2"
    refused = anonymous().get(path)
    expect refused.status() == 503 and refused.header("retry-after") == "60"

    wait(60s)
    expect anonymous().get(path).int_at("tiles.size") == 2 and Peers.calls.size == 2
  })
}

test "viewers whose turn is too far off time out, and cost the upstream nothing" {
  with_server(() => {
    began = Clock.monotonic()
    statuses = tasks.map_index(130, x => {
      status = anonymous().with_timeout(1m).get("/tiles/8/{x}/0").status()
      took = Clock.monotonic() - began

      // Once the next turn is past a viewer's deadline, they're told at once that we're busy.
      if status != 200 {
        expect took > 29.25s and status == if took < 30s { 503 } else { 504 }
      }

      status
    })

    expect statuses.count(status => status == 200) == Peers.calls.size and Peers.calls.size < 130
  })
}

test "viewers who hang up before their turn use up none of the limit" {
  with_limit(3, 1m, () => {
    wait(20s)
    _ = tasks.map_index(9, x => anonymous().with_timeout(50ms).get("/tiles/5/{x}/1"))
    expect Peers.calls.size == 1 and time_to_serve(2) < 1s
  })
}

test "a page that spends the whole limit is refused, but a smaller one comes from its copies" {
  with_limit(10, 1h, () => {
    path = "{new_region(small_harbour)}/tiles/6?margin=2"
    expect anonymous().get(path).status() == 503 and Peers.calls.size == 10

    page = anonymous().get("{path}&limit=10")
    expect page.status() == 200 and page.int_at("tiles.size") == 10 and Peers.calls.size == 10
  })
}
