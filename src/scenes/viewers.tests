// The regions that viewers send in the scenes, and the steps that they take.
import json
import tasks
import server/scenarios { Reply, anonymous, wait }
import ./fake_upstream { picture_of }
import ./service { restart_after }

// A shipping lane across the Pacific.
pub const lane = "[[140, 35], [-122, 37], [-122, 38], [140, 36]]"

pub const small_harbour = "[[4, 51.9], [4.2, 51.9], [4.1, 52]]"

pub const round_the_harbour: List<Text> = [
  "31/20", "31/21", "31/22", "32/20", "32/21", "32/22", "33/20", "33/21", "33/22",
]

pub const world =
  "[[-180, -86], [-60, -86], [60, -86], [180, -86], [180, 86], [60, 86], [-60, 86], [-180, 86]]"

pub fn region_json(polygon: Str) -> Text { `{"name": "lane", "polygon": ` + polygon + "}" }

pub fn post_region(polygon: Str) -> Reply { anonymous().post("/regions", region_json(polygon)) }

// Saves a region, and returns its path.
pub fn new_region(polygon: Str) -> Text { "/regions/{post_region(polygon).text_at("id")}" }

// Returns the tiles of every page, as "x/y".
pub fn follow_pages(path: Str, limit: Int, fit: Str = "box", margin: Int? = none) -> List<Text> {
  query = "fit={fit}&limit={limit}" + (margin.map(size => "&margin={size}") else "")
  var tiles = List<Text>(), from = ""
  loop {
    page = anonymous().get("{path}?{query}&from={from}")
    listed = json.parse(page.body)
    for tile in listed.at("tiles").items() {
      tiles.push("{tile.at("x").int()}/{tile.at("y").int()}")
    }

    if page.json_at("next") == "null" { return tiles }
    from = page.text_at("next")
  }
}

// A viewer who waits for the service's answer, even if that takes over 30 seconds.
pub fn patient() -> scenarios.TestClient { anonymous().with_timeout(1m) }

pub fn get_after(delay: Duration, path: Str) -> Reply {
  wait(delay)
  patient().get(path)
}

pub fn statuses_of(tiles: [Str]) -> List<Int> {
  tiles.map(tile => anonymous().get("/tiles/{tile}").status())
}

// Expects a 503 at once, and returns the seconds that it says to wait.
pub fn refusal_of(path: Str) -> Int {
  began = Clock.monotonic()
  reply = anonymous().get(path)
  expect reply.status() == 503 and Clock.monotonic() - began < 100ms
  reply.header("retry-after").to_int() else panic("it's a number of seconds")
}

// Returns how long it takes to serve this many viewers, who each want a different tile at once.
pub fn time_to_serve(viewers: Size) -> Duration {
  began = Clock.monotonic()
  bodies = tasks.map_index(viewers, x => anonymous().get("/tiles/5/{x}/0").bytes())
  expect bodies == List.filled_by(viewers, x => picture_of("5/{x}/0"))
  Clock.monotonic() - began
}

pub type Upset = crash | lose_power | stop | hang_up

// Viewers each ask for a new tile, and after a while they or the service are cut off.
pub fn upset_viewers(viewers: Size, row: Int, upset: Upset, after: Duration) {
  viewer = anonymous().with_timeout(if upset is :hang_up { after } else { 1m })
  _ = tasks.all(
    () => tasks.map_index(viewers, x => viewer.get("/tiles/6/{x}/{row}")),
    () => {
      wait(after)
      match upset {
        :crash => restart_after(:crash)
        :lose_power => restart_after(:lose_power)
        :stop => restart_after(:stop)
        :hang_up => {}
      }
    },
  )
}
