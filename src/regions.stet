// The routes for regions.
import error
import json { Json }
import server/http { Anyone, Created, Reply, Request, Response }
import server/rate
import server/rules
import server/verbs { Verbs }
import ./globe { Point }
import ./polygons { Polygon }
import ./state { database, Name, Region }
import ./views { Position, RegionView }

const max_corners = 10_000

pub fn add_routes(edit router: http.Router<()>) {
  router.write("POST /regions", add)
  router.read("GET /regions", list)
  router.read("GET /regions/:id", show)
  router.write("DELETE /regions/:id", remove)
}

// How often one address may change the regions.
type Writes {}
Writes is http.Limit { rate = rate.Rate { name: "writes", n: 600, per: 1m } }

data NewRegion is Json { name: Name, polygon: List<Position> }
data Summary is Json { id: Text, name: Text }

fn add(_: Anyone<Writes>, request: Request, new: NewRegion) -> Response {
  region = Region { name: new.name, polygon: read_polygon(new.polygon) }
  database.write(request, rules.no_caller(), (state, tx) => {
    id = tx.new_id()
    state.regions.insert(id, region)
    Created(Summary { id, name: region.name }).respond()
  })
}

fn read_polygon(positions: [Position]) -> Polygon {
  if positions.size > max_corners {
    fail error.bad_request(
      "a polygon has at most {max_corners} positions",
      code: "too_many_corners",
    )
  }

  points = positions.map(((lon, lat)) => {
    Point.from_degrees(lon, lat)
      else fail error.bad_request("a position isn't on the globe", code: "off_the_globe")
  })

  Polygon.of(points) catch flaw {
    fail match flaw {
      :too_few_corners =>
        error.bad_request("a polygon needs three different corners", code: "{flaw}")
      :opposite_corners =>
        error.bad_request("an edge joins opposite points of the globe", code: "{flaw}")
    }
  }
}

type PageSize = Int where 1 <= it <= 200
data Wanted is http.Query { from: Text = "", limit: PageSize = 50 }

data RegionPage { regions: List<Summary>, next: Text? }
RegionPage is Json { writes_null = true }

fn list(_: Anyone, request: Request, wanted: Wanted) -> RegionPage {
  database.read(request, state => {
    page = state.regions.all()
      .page(wanted.from, wanted.limit, (id, region) => { some(Summary { id, name: region.name }) })

    RegionPage { regions: page.items, next: page.next }
  })
}

fn show(_: Anyone, request: Request, id: Str) -> RegionView { RegionView.of(id, find(request, id)) }

// Fails with 404 if there's no such region.
pub fn find(request: Request, id: Str) -> Region {
  error.found(database.read(request, state => state.regions.get(id)))
}

fn remove(_: Anyone<Writes>, request: Request, id: Str) -> Response {
  database.write(request, rules.no_caller(), (state, _) => {
    if not state.regions.has(id) { fail error.not_found() }
    state.regions.remove(id)
    http.empty(204)
  })
}
