// The routes for regions.
import error
import json { Json }
import server/http { Anyone, Created, Reply, Request, Response }
import server/rate
import server/rules
import server/verbs { Verbs }
import ./globe { Point }
import ./state { database, Name, Region }

const max_corners = 10_000

pub fn add_routes(edit router: http.Router<()>) { router.write("POST /regions", add) }

// How often one address may change the regions.
type Writes {}
Writes is http.Limit { rate = rate.Rate { name: "writes", n: 600, per: 1m } }

// A longitude and a latitude, in degrees.
type Position = (F64, F64)

data NewRegion is Json { name: Name, polygon: List<Position> }
data Summary is Json { id: Text, name: Text }

fn add(_: Anyone<Writes>, request: Request, new: NewRegion) -> Response {
  region = Region { name: new.name, corners: read_corners(new.polygon) }
  database.write(request, rules.no_caller(), (state, tx) => {
    id = tx.new_id()
    state.regions.insert(id, region)
    Created(Summary { id, name: region.name }).respond()
  })
}

fn read_corners(positions: [Position]) -> List<Point> {
  if positions.size > max_corners {
    fail error.bad_request(
      "a polygon has at most {max_corners} positions",
      code: "too_many_corners",
    )
  }

  positions.map(((lon, lat)) => {
    Point.from_degrees(lon, lat)
      else fail error.bad_request("a position isn't on the globe", code: "off_the_globe")
  })
}
