# Projected extent tile service

An HTTP service that stores polygons in longitude and latitude, whose edges follow great circles. It
cuts each one at the 180th meridian, projects the pieces to Web Mercator, boxes them with their
edges' bulges, and fetches the map tiles that cover them from an upstream tile server.

There are no accounts, so anyone who can reach it can read, add and delete regions.

## Running it

    stet build
    UPSTREAM_URL=http://127.0.0.1:9000 tmp/main

| Setting | Default | Meaning |
|-|-|-|
| `UPSTREAM_URL` | required | The tile server. A tile is fetched from `URL/z/x/y.png` |
| `UPSTREAM_LIMIT`, `UPSTREAM_PERIOD` | `10`, `1s` | It allows this many calls in any such period. They're spread evenly |
| `HOST`, `PORT` | `127.0.0.1`, `8080` | Where to listen |
| `DATA` | `data` | The folder for the stored regions |

Add a shipping lane across the Pacific, and then get its pieces and its tiles:

    id=$(curl -s 127.0.0.1:8080/regions \
      --json '{"name": "Pacific lane", "polygon": [[140, 35], [-122, 37], [-122, 38], [140, 36]]}' |
      cut -d '"' -f 4)
    curl 127.0.0.1:8080/regions/$id
    curl 127.0.0.1:8080/regions/$id/cover/2
    curl 127.0.0.1:8080/regions/$id/tiles/2
    curl -o tile.png 127.0.0.1:8080/tiles/2/3/1

The cover is `{"columns":2,"tiles":[{"z":2,"x":3,"y":1},{"z":2,"x":0,"y":1}],"next":null}`.

## Routes

| Route | What it does |
|-|-|
| `POST /regions` | Saves a `name` and a `polygon` of 3 to 10,000 `[longitude, latitude]` positions, and returns an `id` |
| `GET /regions` | Lists ids and names, oldest first. `limit` is 50, up to 200 |
| `GET /regions/:id` | Returns the polygon and its `pieces`. Each has `corners` and a `bbox` (west, south, east, north), both `geographic` in degrees and `projected` in metres (EPSG:3857) |
| `DELETE /regions/:id` | Removes it |
| `GET /regions/:id/cover/:zoom` | Lists the covering tiles at a zoom from 0 to 30, by column from the region's west, and then by row from the north. `limit` is 1,000 at most |
| `GET /regions/:id/tiles/:zoom` | The same, and fetches each tile's `image`: its `content_type` and base64 `data`, or null if the upstream has none. `limit` is 16, up to 32 |
| `GET /tiles/:z/:x/:y` | Returns one tile as the upstream sent it |
| `GET /healthz` | Says whether the service is ready |

Lists come in pages. Pass a page's `next` as `?from=` to get the following one, until it's null.

## What's proved

- For any zoom and span, the covering columns are all from 0 to 2^z - 1, and none comes twice. There
  are as many as the span has, or 2^z if it's wider than the world, and none of the span's is
  missed. A span across the seam has columns at both ends and none between.
- No piece is more than 180 degrees wide. For a polygon that needs no cutting, that rests on a
  check that's made on every call.
- A piece's box holds each of its corners, and the range of latitude that was worked out for each of
  its edges. Working out that range is only tested.

## What's only tested

- The trigonometry: how far an edge bulges, where it crosses a meridian, and the projection.
- That the pieces together are the polygon, and that a box holds the inside of its piece. Random
  rings are compared with a separate model that uses vectors.
- Turning boxes into spans, that every point of a region is on one of its tiles, and that pages give
  each tile once.
- That the upstream's limit is kept, with many viewers, restarts and dropped connections, and that a
  tile with a copy isn't fetched again.
- That saved regions outlast crashes and power failures. That one never changes is checked at every
  write.
