// Obeying the pauses that the upstream asks for, and telling viewers when to come back.
import random
import tasks
import time
import server/scenarios {
  FakeResponse, Peers, anonymous, checkpoint, set_peer, set_peer_behavior, wait,
}
import ./fake_upstream { FakeUpstream }
import ./service {
  hold_after_start, restart_after, with_default_limit, with_limit, with_server, with_settings,
}
import ./viewers { Upset, lane, new_region, refusal_of, time_to_serve, upset_viewers }

with scenarios, Peers = FakeUpstream {}

test "when the upstream asks for a pause, it gets one" {
  with_server(() => {
    since = checkpoint()
    set_peer_behavior("upstream", scenarios.Behavior {
      response: :status(429),
      headers: [("retry-after", "10")],
    })

    expect anonymous().get("/tiles/1/0/0").status() == 503
    set_peer("upstream", :ok)
    expect anonymous().get("/tiles/1/1/0").status() == 200

    [refused, served] = since.outgoing_calls("GET") else panic("there were two calls")
    expect served.at - refused.at >= 10_000
  })
}

test "a viewer is told how long the upstream's pause is, and it outlasts a restart"
    with Peers = FakeUpstream { pauses: [600s] } {
  with_default_limit(() => {
    expect anonymous().get("/tiles/3/0/0").status() == 503
    expect 590 <= refusal_of("/tiles/3/1/0") <= 600

    restart_after(:crash)
    expect 580 <= refusal_of("/tiles/3/2/0") <= 600 and Peers.calls.size == 1

    wait(600s)
    expect anonymous().get("/tiles/3/2/0").status() == 200
  })
}

test "the viewer whose call brought a pause is told all of it, even if it's over a day"
    with Peers = FakeUpstream { pauses: [24h * 40] } {
  with_server(() => {
    expect anonymous().get("/tiles/3/0/0").header("retry-after") == "3456000"
  })
}

test "a pause of any length lasts that long, however often the service is restarted" (seed: u64) {
  var rng = random.new(seed)
  pause = 1s * rng.between(1, [20, 3600, 86_400, 40 * 86_400][rng.below(4)])
  Peers.pauses = [pause]
  with_server(() => {
    expect anonymous().get("/tiles/3/0/0").header("retry-after") == "{pause.seconds()}"
    for row in 0..4 {
      upset_viewers(2, row, Upset.all[rng.below(4)], 1ms * rng.between(1, 2000))
      wait(pause / 5, jumps: 2)
    }

    wait(max(Peers.calls[0] + pause - Clock.now(), 0s), jumps: 2)
    expect time_to_serve(1) < if pause < 1m { 12s } else { 100ms }
  })
}

test "a pause that couldn't be saved when it came is saved once it can be"
    with Peers = FakeUpstream { lags: [2s], pauses: [600s] } {
  with_server(() => {
    _ = tasks.all(
      () => anonymous().get("/tiles/3/0/0"),
      () => {
        wait(2s)
        scenarios.set_disk_fault(:full)
      },
    )

    wait(10s)
    scenarios.set_disk_fault(:ok)
    wait(5s)
    restart_after(:lose_power)
    expect 570 <= refusal_of("/tiles/3/1/0") <= 585
  })
}

test "a viewer who's refused can come back when they're told, and not a second sooner" (seed: u64) {
  var rng = random.new(seed)
  pause = 1s * rng.between(40, [60, 3600, 86_400][rng.below(3)])
  Peers.pauses = [pause]
  with_server(() => {
    expect anonymous().get("/tiles/3/0/0").header("retry-after") == "{pause.seconds()}"
    wait(1ms * rng.below(9000))

    page = "{new_region(lane)}/tiles/2"
    told = 1s * refusal_of(if rng.chance(0.5) { page } else { "/tiles/3/1/0" })
    left = Peers.calls[0] + pause - Clock.now()
    expect left <= told < left + 1.01s

    wait(told, jumps: 2)
    expect time_to_serve(1) < 100ms
  })
}

test "a viewer is refused as soon as a pause is too long for them, wherever they are in line"
    with Peers = FakeUpstream { pauses: [0s, 0s, 0s, 20s] } {
  with_limit(1, 6s, () => {
    wait(6s)
    began = Clock.monotonic()
    replies = tasks.map_index(6, x => {
      wait(if x == 5 { 17s } else { 10ms * x })
      reply = anonymous().get("/tiles/5/{x}/0")
      (reply.status(), (Clock.monotonic() - began).seconds() / 6)
    })

    // The pause comes after three periods. Only the viewer who came late can wait for its end.
    expect replies == [(200, 0), (200, 1), (200, 2), (503, 3), (503, 3), (200, 6)]
  })
}

fn ask_for_pause_until(date: Moment) {
  Peers.only_reply = FakeResponse {
    status: 429,
    headers: [("retry-after", time.format_http(date))],
  }
}

test "a pause can last until a date, and then outlasts a restart too" {
  with_default_limit(() => {
    ask_for_pause_until(Clock.now() + 300s)
    expect anonymous().get("/tiles/5/0/0").status() == 503
    expect 290 <= refusal_of("/tiles/5/0/1") <= 300

    restart_after(:crash)
    expect 290 <= refusal_of("/tiles/5/0/1") <= 300
    expect anonymous().get("/healthz").status() == 200 and Peers.calls.size == 1
  })
}

test "a pause until a date that has passed lasts a second" {
  with_default_limit(() => {
    ask_for_pause_until(Clock.now() - 300s)
    refused = anonymous().get("/tiles/5/0/0")
    expect refused.status() == 503 and refused.header("retry-after") == "1"

    Peers.only_reply = none
    began = Clock.monotonic()
    expect anonymous().get("/tiles/5/0/1").status() == 200
    expect 900ms < Clock.monotonic() - began < 1100ms
  })
}

// The fake always sends a whole reply, so this scene plays the upstream itself.
test "a pause whose body never comes begins when its call's 10 seconds are up, and runs in full" {
  with_settings(["UPSTREAM_URL=http://127.0.0.1:9000"], () => {
    for call in ["first call", "second call"] { scenarios.listen_at(call, 9000) }
    wait(hold_after_start)

    head = "HTTP/1.1 429 Too Many Requests\r\nretry-after: 600\r\ncontent-length: 4\r\n\r\n"
    _ = tasks.all(
      () => scenarios.write("first call", head, 1s),
      () => {
        began = Clock.monotonic()
        expect anonymous().get("/tiles/5/0/0").status() == 503
        expect 10s <= Clock.monotonic() - began < 10.1s
      },
    )

    expect refusal_of("/tiles/5/0/1") == 600
    expect scenarios.write("second call", "", 1s).map(reply => reply.end) == [:refused]
  })
}
