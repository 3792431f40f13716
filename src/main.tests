// These tests run the real server on a simulated network, disk and clock.
import server/scenarios { Reply, anonymous, power_loss, start, stored_rows }

with scenarios

// A shipping lane across the Pacific.
const lane = "[[140, 35], [-122, 37], [-122, 38], [140, 36]]"

fn with_server(scene: fn()) { scenarios.run(main, scene) }

fn region_json(polygon: Str) -> Text { `{"name": "lane", "polygon": ` + polygon + "}" }

fn add_region(polygon: Str) -> Reply { anonymous().post("/regions", region_json(polygon)) }

test "a saved region outlasts a power failure" {
  with_server(() => {
    expect add_region(lane).status() == 201
    power_loss()
    start([])
    expect stored_rows("regions").size == 1
  })
}

test "a polygon that can't be read is refused, and isn't saved" {
  with_server(() => {
    expect add_region("[[0, 0], [1, 91], [2, 0]]").contains("off_the_globe")
    expect add_region(`[[0, 0], ["NaN", 1], [2, 0]]`).status() == 400
    expect add_region("[[0, 0], [1], [2, 0]]").status() == 400
    expect add_region("[{"[0, 0], [1, 1], ".repeat(5000)}[2, 0]]").contains("too_many_corners")
    expect stored_rows("regions").is_empty()
  })
}
