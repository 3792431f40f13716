// A call that has been sent goes on, whether its viewer leaves or the service is stopped.
import random
import tasks
import server/scenarios { Peers, anonymous, start, wait }
import ./fake_upstream { FakeUpstream, picture_of }
import ./service { hold_after_start, restart_after, with_default_limit, with_server }
import ./viewers { new_region, patient, refusal_of, small_harbour, upset_viewers }

with scenarios, Peers = FakeUpstream {}

test "a call goes on if its viewer hangs up, so its tile is kept and its pause is obeyed"
    with Peers = FakeUpstream { lags: [2s, 2s], pauses: [0s, 600s] } {
  with_server(() => {
    for row in 0..2 {
      upset_viewers(1, row, :hang_up, 1500ms)
      wait(2s)
    }

    expect anonymous().get("/tiles/6/0/0").status() == 200
    expect 590 <= refusal_of("/tiles/6/0/1") <= 600
  })
}

test "a pause is obeyed if it comes after its viewer's 30 seconds"
    with Peers = FakeUpstream { lags: [0s, 2s], pauses: [29s, 600s] } {
  with_default_limit(() => {
    expect patient().get("/tiles/5/0/0").status() == 503
    expect patient().get("/tiles/5/0/1").status() is 503 | 504
    wait(3s)
    expect 590 <= refusal_of("/tiles/5/0/2") <= 600

    restart_after(:crash)
    expect 580 <= refusal_of("/tiles/5/0/2") <= 600 and Peers.calls.size == 2
  })
}

test "a tile is kept if it comes after its viewer's 30 seconds"
    with Peers = FakeUpstream { lags: List.filled(64, 4s) } {
  with_default_limit(() => {
    path = "{new_region(small_harbour)}/tiles/6?margin=3&limit=32"
    _ = patient().get(path)
    wait(5s)
    expect patient().get(path).int_at("tiles.size") == 32
    expect Peers.asked_for.size == 32 and Set.of(Peers.asked_for).size == 32
  })
}

test "a reply counts anywhere in its call's 10 seconds, whatever became of the viewer" (seed: u64) {
  var rng = random.new(seed)
  lag = 1ms * [rng.between(1, 9980), 9980][rng.below(2)]
  brings_pause = rng.chance(0.5)
  viewer = if rng.chance(0.5) {
    patient()
  } else {
    patient().with_timeout(1s * rng.between(18, 40))
  }

  // The first call's pause leaves the second with this much of its viewer's 30 seconds.
  time_left = 1s * rng.between(1, 12)
  Peers.lags = [0s, lag]
  Peers.pauses = [30s - time_left, if brings_pause { 600s } else { 0s }]
  with_server(() => {
    _ = patient().get("/tiles/5/0/0")
    asked_at = Clock.now()
    _ = viewer.get("/tiles/5/0/1")
    answered_at = Clock.now()
    wait(11s)
    replied_at = Peers.calls.get(1) else return  // The viewer hung up before their turn.
    expect answered_at < max(asked_at + 30s, replied_at) + 100ms

    if brings_pause {
      if rng.chance(0.5) { restart_after(:crash) }
      expect refusal_of("/tiles/5/0/1") > 570
    } else {
      expect patient().get("/tiles/5/0/1").bytes() == picture_of("5/0/1")
    }

    expect Peers.calls.size == 2
  })
}

test "a pause outlasts a stop that had to wait for it" {
  Peers.lags = [each(9s, 9500ms)]
  Peers.pauses = [600s]
  viewer = patient().with_timeout(each(200ms, 1m))
  with_server(() => {
    wait(hold_after_start)
    _ = tasks.all(
      () => viewer.get("/tiles/5/0/0"),
      () => {
        wait(400ms)
        scenarios.send_sigterm()
      },
    )

    start([])
    expect 580 <= refusal_of("/tiles/5/0/1") <= 600 and Peers.calls.size == 1
  })
}

test "a stop forgets nothing that it heard, whenever the calls and their replies come" (seed: u64) {
  var rng = random.new(seed)
  viewers = rng.between(1, 4)
  viewer = patient().with_timeout(if rng.chance(0.5) { 1m } else { 1ms * rng.between(1, 20_000) })
  stop_after = 1ms * rng.between(1, [1000, 12_000][rng.below(2)])

  // The first pause holds the viewers up, so their calls may be sent well into the stop.
  Peers.lags = [0s] + List.filled_by(viewers, _ => 1ms * rng.between(rng.below(2) * 8000, 9980))
  Peers.pauses = [1s * rng.between(1, 8)] + List.filled_by(viewers, _ => 1s * rng.between(60, 900))
  with_server(() => {
    _ = patient().get("/tiles/5/0/0")
    (_, stop_took) = tasks.all(
      () => tasks.map_index(viewers, x => viewer.get("/tiles/5/{x}/1")),
      () => {
        wait(stop_after)
        began = Clock.monotonic()
        scenarios.send_sigterm()
        Clock.monotonic() - began
      },
    )

    start([])
    left = (Peers.paused.map(pause => pause.1).max() else panic("there was one")) - Clock.now()
    if left > 30s {
      expect left <= 1s * refusal_of("/tiles/5/0/2") < left + 1.01s
    }

    expect stop_took < 19s
  })
}

test "a slow disk holds calls up, but takes none of their 10 seconds"
    with Peers = FakeUpstream { lags: [9900ms, 9900ms] } {
  with_server(() => {
    wait(hold_after_start)
    scenarios.set_disk_fault(:slow(each(150ms, 1s)))
    expect tasks.map_index(2, x => patient().get("/tiles/5/{x}/0").status()) == [200, 200]
    expect Peers.calls.size == 2
    scenarios.set_disk_fault(:ok)
  })
}
