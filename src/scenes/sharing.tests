// Viewers who want the same tiles at the same time.
import codec
import random
import tasks
import server/scenarios { Peers, anonymous, set_peer, wait }
import ./fake_upstream { FakeUpstream, picture_of }
import ./service { hold_after_start, with_default_limit, with_limit, with_server }
import ./viewers { get_after, lane, new_region, patient, round_the_harbour, small_harbour }

with scenarios, Peers = FakeUpstream {}

test "viewers who want the same tile at once share one fetch" {
  with_server(() => {
    set_peer("upstream", :slow(1s))
    bodies =
      simulate(only: [], () => tasks.map_index(3, _ => anonymous().get("/tiles/3/7/2").bytes()))
    expect bodies.all(body => body == picture_of("3/7/2")) and Peers.calls.size == 1
  })
}

test "viewers of overlapping regions share their tiles" {
  with_server(() => {
    paths = [new_region(lane), new_region("[[170, 1], [-170, 1], [180, 9]]")]

    // This keeps each fetch open for long enough that both viewers wait for it.
    set_peer("upstream", :slow(100ms))
    pages = simulate(only: [], () => tasks.map(paths, path => anonymous().get("{path}/tiles/2")))
    expect pages[0].body == pages[1].body and pages[0].int_at("tiles.size") == 2
    expect Peers.calls.size == 2
  })
}

test "viewers who want different fits at once share their tiles" {
  with_server(() => {
    path = "{new_region(lane)}/tiles/4"
    set_peer("upstream", :slow(100ms))
    sizes = simulate(only: [], () => {
      tasks.map_index(
        2,
        at => anonymous().get("{path}?fit={["box", "shape"][at]}").int_at("tiles.size"),
      )
    })

    expect sizes == [10, 7] and Peers.calls.size == 10
  })
}

test "a viewer gets a tile from the one call, though the page that it was sent for has failed"
    with Peers = FakeUpstream { lags: [500ms, 2s], broken: ["6/31/20"] } {
  with_limit(each(2, 100), 1h, () => {
    path = "{new_region(small_harbour)}/tiles/6?margin=1&limit=2"
    wait(hold_after_start)
    (page, tile) = tasks.all(() => patient().get(path), () => get_after(300ms, "/tiles/6/31/21"))
    expect page.status() == 503 and tile.bytes() == picture_of("6/31/21")
    expect Peers.asked_for == ["6/31/20", "6/31/21"]
  })
}

test "a viewer gets a tile from the one call, though the viewer that it was sent for has hung up"
    with Peers = FakeUpstream { lags: [2s] } {
  with_limit(each(1, 100), 1h, () => {
    wait(hold_after_start)
    (_, tile) = tasks.all(
      () => anonymous().with_timeout(600ms).get("/tiles/5/0/0"),
      () => get_after(300ms, "/tiles/5/0/0"),
    )

    expect tile.bytes() == picture_of("5/0/0") and Peers.calls.size == 1
  })
}

test "a viewer gets a tile after a pause, though an earlier one for it couldn't wait that long"
    with Peers = FakeUpstream { pauses: [20s, 15s] } {
  with_server(() => {
    asked: [(Duration, Str)] = [(0s, "0"), (1500ms, "1"), (2s, "2"), (15s, "2")]
    statuses = tasks.map(asked, ((delay, y)) => get_after(delay, "/tiles/5/0/{y}").status())
    expect statuses == [503, 503, 503, 200] and Peers.calls.size == 3
  })
}

// A viewer of some of the four tiles that the harbour's cover starts with.
data Visit { delay: Duration, patience: Duration, path: Text, tiles: List<Text> }

fn random_visit(edit rng: random.Rng, region: Str) -> Visit {
  first = rng.below(4)
  tiles = round_the_harbour[first..rng.between(first + 1, 4)].map(tile => "6/{tile}")
  page = "{region}/tiles/6?margin=1&limit={tiles.size}&from={tiles[0].replace("/", "-")}"
  Visit {
    delay: 1ms * rng.below(3000),
    patience: if rng.chance(0.5) { 1m } else { 1ms * rng.between(1, 3000) },
    path: if tiles.size == 1 { "/tiles/{tiles[0]}" } else { page },
    tiles,
  }
}

test "a good tile costs one call, and all who wait for it get it, whatever others do" (seed: u64) {
  var rng = random.new(seed)
  Peers.lags = List.filled_by(20, _ => 1ms * rng.below([100, 3000, 9980][rng.below(3)]))
  if rng.chance(0.5) { Peers.broken = ["6/{round_the_harbour[rng.below(4)]}"] }

  // There's no call to spare, unless a broken tile has to be asked for again.
  with_limit(if Peers.broken.is_empty() { 4 } else { 100 }, 1h, () => {
    region = new_region(small_harbour)
    visits = List.filled_by(12, _ => random_visit(edit rng, region))
    replies = tasks.map(visits, visit => {
      wait(visit.delay)
      anonymous().with_timeout(visit.patience).get(visit.path)
    })

    for at, visit in visits {
      if visit.patience < 1m { continue }
      if visit.tiles.any(tile => Peers.broken.has(tile)) {
        expect replies[at].status() == 503
      } else if visit.tiles is [tile] {
        expect replies[at].bytes() == picture_of(tile)
      } else {
        for nth, tile in visit.tiles {
          expect replies[at].text_at("tiles.{nth}.image.data") == codec.base64(picture_of(tile))
        }
      }
    }

    good = Peers.asked_for.filter(tile => not Peers.broken.has(tile))
    expect Set.of(good).size == good.size
  })
}

test "viewers who ask just as a tile arrives get it, and cause no second call" {
  with_server(() => {
    wait(hold_after_start)
    replies =
      simulate(only: [], () => tasks.map_index(8, nth => get_after(1ms * nth, "/tiles/3/7/2")))
    expect replies.all(reply => reply.bytes() == picture_of("3/7/2")) and Peers.calls.size == 1
  })
}

test "viewers who share a call share its failure too, even if the first of them has hung up"
    with Peers = FakeUpstream { lags: [2s], broken: ["5/0/0"] } {
  first = patient().with_timeout(each(600ms, 1m))
  with_server(() => {
    wait(hold_after_start)
    (_, statuses) = tasks.all(
      () => first.get("/tiles/5/0/0"),
      () => tasks.map_index(3, _ => get_after(300ms, "/tiles/5/0/0").status()),
    )

    expect statuses == [503, 503, 503] and Peers.calls.size == 1
  })
}

test "a viewer takes over a tile's fetch from one who hangs up before its call is sent"
    with Peers = FakeUpstream { pauses: [3s] } {
  with_default_limit(() => {
    expect anonymous().get("/tiles/5/0/0").status() == 503
    (_, tile) = tasks.all(
      () => anonymous().with_timeout(1s).get("/tiles/5/0/1"),
      () => get_after(500ms, "/tiles/5/0/1"),
    )

    expect tile.status() == 200 and tile.bytes() == picture_of("5/0/1")
    expect 3s <= Clock.now() - Peers.calls[0] < 3.1s
    expect Peers.asked_for == ["5/0/0", "5/0/1"]
  })
}
