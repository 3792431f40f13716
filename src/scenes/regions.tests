// Saving, listing, showing and deleting regions.
import json
import tasks
import server/scenarios { Peers, Reply, anonymous, stored_rows, wait }
import ../views
import ./fake_upstream { FakeUpstream }
import ./service { restart_after, with_default_limit, with_server }
import ./viewers { follow_pages, lane, new_region, post_region, region_json }

with scenarios, Peers = FakeUpstream {}

fn listed_ids() -> List<Text> {
  page = anonymous().get("/regions")
  List.filled_by(page.int_at("regions.size"), at => page.text_at("regions.{at}.id"))
}

test "a saved region outlasts a power failure" {
  with_server(() => {
    path = new_region(lane)
    restart_after(:lose_power)
    expect anonymous().get(path).json_at("polygon") == lane.replace(" ", "")
  })
}

test "a deleted region stays deleted after a crash, and the others stay" {
  with_server(() => {
    ids = List.filled_by(2, _ => post_region(lane).text_at("id"))
    expect anonymous().delete("/regions/{ids[0]}").status() == 204
    restart_after(each(:crash, :lose_power))

    for route in ["", "/cover/2", "/tiles/2"] {
      expect anonymous().get("/regions/{ids[0]}{route}").status() == 404
      expect anonymous().get("/regions/{ids[1]}{route}").status() == 200
    }

    expect listed_ids() == [ids[1]]
  })
}

test "whatever fails, a region that a viewer saw deleted never comes back" {
  with_server(() => {
    ids = List.filled_by(2, _ => post_region(lane).text_at("id"))
    path = "/regions/{ids[0]}"
    deletion = simulate(() => anonymous().delete(path))
    is_gone = anonymous().get(path).status() == 404
    if deletion.end is :status(204) { expect is_gone }

    // A later write mustn't build on bytes that a failed sync left behind.
    added = post_region(lane).text_at("id")
    restart_after(:lose_power)
    expect listed_ids() == ids[if is_gone { 1 } else { 0 }..] + [added]
  })
}

type Action = add | delete(nth: u8) | crash | lose_power
type Actions = List<Action> where it.size <= 12

test "the stored regions agree with a plain list" (actions: Actions) {
  with_server(() => {
    var ever_added = List<Text>(), kept = List<Text>()
    for action in actions {
      match action {
        :add => {
          id = post_region(lane).text_at("id")
          expect not ever_added.has(id)
          ever_added.push(id)
          kept.push(id)
        }
        :delete(nth) => {
          if ever_added.is_empty() { continue }
          id = ever_added[Int(nth) % ever_added.size]
          expect anonymous().delete("/regions/{id}").status()
            == if kept.has(id) { 204 } else { 404 }
          kept.retain(other => other != id)
        }
        :crash => restart_after(:crash)
        :lose_power => restart_after(:lose_power)
      }

      expect listed_ids() == kept
    }
  })
}

test "a polygon that can't be read is refused, and isn't saved" {
  with_server(() => {
    expect post_region("[[0, 0], [1, 91], [2, 0]]").contains("off_the_globe")
    expect post_region("[[0, 0], [1, 1], [0, 0]]").contains("too_few_corners")
    expect post_region("[[0, 0], [180, 0], [90, 45]]").contains("opposite_corners")
    expect post_region(`[[0, 0], ["NaN", 1], [2, 0]]`).status() == 400
    expect post_region("[[0, 0], [1], [2, 0]]").status() == 400
    expect post_region("[[4, 51.9, 0], [4.2, 51.9, 0], [4.1, 52, 0]]").status() == 400
    expect post_region("[{"[0, 0], [1, 1], ".repeat(5000)}[2, 0]]").contains("too_many_corners")
    expect stored_rows("regions").is_empty()
  })
}

fn post_named(name: Str) -> Reply {
  anonymous().post("/regions", region_json(lane).replace(`"lane"`, json.quote(name)))
}

test "a name has 1 to 200 characters, however many bytes they take" {
  letter = each("a", "港", "🌊")
  with_server(() => {
    expect post_named("").status() == 400 and post_named(letter.repeat(201)).status() == 400
    expect listed_ids().is_empty()

    for name in [letter.repeat(1), letter.repeat(200)] {
      expect anonymous().get("/regions/{post_named(name).text_at("id")}").text_at("name") == name
    }
  })
}

test "a request's body is at most 1 MiB" {
  with_server(() => {
    largest = region_json(lane) + " ".repeat(1_048_576 - region_json(lane).size)
    expect anonymous().post("/regions", largest + " ").status() == 413
    expect listed_ids().is_empty()
    expect anonymous().post("/regions", largest).status() == 201
  })
}

test "one address may make 600 changes a minute, counting deletions" {
  with_server(() => {
    began = Clock.monotonic()
    path = new_region(lane)
    for _ in 0..599 { expect anonymous().delete("/regions/nobody").status() == 404 }

    wait(began + 59s - Clock.monotonic())
    expect post_region(lane).status() == 429 and anonymous().delete(path).status() == 429
    expect listed_ids().size == 1

    wait(2s)
    expect anonymous().delete(path).status() == 204
  })
}

test "a page has a limit on its size, and a default" {
  with_server(() => {
    path = new_region(lane)
    for (route, largest) in [
      ("/regions", 200),
      ("{path}/cover/21", 1000),
      ("{path}/tiles/21", 32),
    ] {
      expect anonymous().get("{route}?limit={largest}").status() == 200
      expect anonymous().get("{route}?limit={largest + 1}").status() == 400
      expect anonymous().get("{route}?limit=0").status() == 400
    }

    expect anonymous().get("{path}/cover/21").int_at("tiles.size") == 1000
    expect anonymous().get("{path}/tiles/21").int_at("tiles.size") == 16

    for _ in 0..50 { _ = post_region(lane) }
    expect listed_ids().size == 50
  })
}

test "regions are listed in pages, oldest first" {
  with_server(() => {
    ids = List.filled_by(3, _ => post_region(lane).text_at("id"))
    first = anonymous().get("/regions?limit=2")
    expect first.text_at("regions.0.id") == ids[0] and first.text_at("regions.1.id") == ids[1]

    last = anonymous().get("/regions?limit=2&from={first.text_at("next")}")
    expect last.text_at("regions.0.id") == ids[2] and last.json_at("next") == "null"
  })
}

fn names_on(page: Reply) -> List<Text> {
  List.filled_by(page.int_at("regions.size"), at => page.text_at("regions.{at}.name"))
}

test "a list goes on past regions that were deleted, and starts again if it can't read `from`" {
  with_default_limit(() => {
    ids = ["a", "b", "c", "d"].map(name => post_named(name).text_at("id"))
    first = anonymous().get("/regions?limit=2")
    expect names_on(first) == ["a", "b"]

    for id in ids[1..3] { expect anonymous().delete("/regions/{id}").status() == 204 }
    last = anonymous().get("/regions?limit=2&from={first.text_at("next")}")
    expect names_on(last) == ["d"] and last.json_at("next") == "null"
    expect names_on(anonymous().get("/regions?from=zzz")) == ["a", "d"]
  })
}

test "when two viewers delete a region at once, only one of them does" {
  with_server(() => {
    path = new_region(lane)
    statuses = simulate(only: [], () => tasks.map_index(2, _ => anonymous().delete(path).status()))
    expect statuses.sorted() == [204, 404]
    expect anonymous().get(path).status() == 404
  })
}

test "whatever fails, a region that's sent again with the same key is saved once" {
  with_server(() => {
    viewer = anonymous().with_header("idempotency-key", "key")
    first = simulate(() => viewer.post("/regions", region_json(lane)))
    id = viewer.post("/regions", region_json(lane)).text_at("id")
    if first.end is :status(201) { expect first.text_at("id") == id }
    expect anonymous().get("/regions").int_at("regions.size") == 1
  })
}

test "a region is shown in pieces, with boxes in degrees and in metres" {
  with_server(() => {
    region = anonymous().get(new_region(lane))
    expect region.int_at("pieces.size") == 2
    expect region.json_at("pieces.0.geographic.bbox") == "[-180,37,-122,48.9842027]"
    expect region.json_at("pieces.1.geographic.bbox") == "[140,35,180,48.4758368]"
    expect region.json_at("pieces.1.geographic.corners")
      == "[[180,48.4758368],[140,36],[140,35],[180,47.4338151]]"

    projected = json.decode<views.Figure>(region.json_at("pieces.1.projected"))
    expect projected.bbox.map(side => side.round())
      == [15_584_729.0, 4_163_881.0, 20_037_508.0, 6_186_385.0]
    expect projected.corners[2] == (projected.bbox[0], projected.bbox[1])
  })
}

test "a region that's drawn past the seam is shown with its longitudes wrapped" {
  with_default_limit(() => {
    path = new_region("[[170, 0], [190, 0], [190, 10], [170, 10], [170, 0]]")
    region = anonymous().get(path)
    expect region.json_at("polygon") == "[[170,0],[-170,0],[-170,10],[170,10]]"
    expect region.int_at("pieces.size") == 2
    expect region.json_at("pieces.0.geographic.bbox") == "[-180,0,-170,10.1510818]"
    expect region.json_at("pieces.1.geographic.bbox") == "[170,0,180,10.1510818]"
    expect follow_pages("{path}/cover/3", 1000) == ["7/3", "0/3"]
  })
}
