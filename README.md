# Projected extent tile service

This HTTP service finds and fetches the map tiles that a region of the globe needs. A map viewer
sends it a region, such as a shipping lane across the Pacific, and asks for that region's tiles at a
zoom. The service gets them from another tile server, without calling that server more often than it
allows, and keeps copies of the recent ones.

There are no accounts, so anyone who can reach the service can read, add and delete regions. It
sends no CORS headers, so a web page that uses it has to come from the same origin.

## The words used here

- A **viewer** is whoever calls this service. The **upstream** is the tile server that it calls.
- A **region** is a polygon with a name. Its corners are longitudes and latitudes, and they make one
  **ring**. Each edge follows a great circle, so it can bulge toward a pole between its ends.
- The **seam** is the 180th meridian, where the two sides of the flat map meet. The map is in Web
  Mercator, and ends at about 85.05 degrees north and south.
- A **piece** is a part of a region that can be drawn on that map. The service cuts a region into
  pieces where it crosses the seam, and so that none is over 180 degrees wide.
- A piece's **box** is the rectangle round it, which takes in the bulges of its edges.
- A **tile** is one square of the map. At **zoom** z the map has 2^z columns and 2^z rows of them.
  A tile's `x` is its column, counted east from the seam, and its `y` is its row, from the top.
- A **cover** is the list of tiles that a region needs at one zoom. Its **fit** says which those
  are. The `box` fit chooses every tile under the pieces' boxes, and the `shape` fit chooses only
  those that the region touches. Its **margin** adds some tiles to spare all round them.

## Running it

You need `stet` to build the service, and Python 3 and curl for this example. In one terminal, start
the stand-in upstream that comes with this project. Its tiles are plain coloured squares.

    python3 example/upstream.py

In a second terminal, build the service and start it. It prints a line when it's ready.

    stet build
    UPSTREAM_URL=http://127.0.0.1:9000 tmp/main

In a third, save a shipping lane across the Pacific. Then get its pieces, its cover at zoom 2, that
cover with its pictures, and one tile by itself.

    id=$(curl -s 127.0.0.1:8080/regions \
      --json '{"name": "Pacific lane", "polygon": [[140, 35], [-122, 37], [-122, 38], [140, 36]]}' |
      cut -d '"' -f 4)
    curl 127.0.0.1:8080/regions/$id
    curl 127.0.0.1:8080/regions/$id/cover/2
    curl 127.0.0.1:8080/regions/$id/tiles/2
    curl -o tmp/tile.png 127.0.0.1:8080/tiles/2/3/1

The cover has a tile at each end of the map:

    {"columns":2,"tiles":[{"z":2,"x":3,"y":1},{"z":2,"x":0,"y":1}],"next":null}

For real maps, give the service a real tile server and its limit. These environment variables are
its settings:

| Setting | Default | Meaning |
|-|-|-|
| `UPSTREAM_URL` | required | This is the upstream's address. A tile is fetched from `URL/z/x/y.png`. |
| `UPSTREAM_LIMIT`, `UPSTREAM_PERIOD` | `10`, `1s` | The upstream allows this many calls in any such period. They can all be made early in a long period, at ten a second. |
| `HOST`, `PORT` | `127.0.0.1`, `8080` | The service listens at this address. |
| `DATA` | `data` | This folder holds the saved regions and the count of calls. |

## Routes

| Route | What it does |
|-|-|
| `POST /regions` | It saves a `name` and a `polygon` of 3 to 10,000 `[longitude, latitude]` positions, and returns an `id`. |
| `GET /regions` | It lists ids and names, oldest first. `limit` is 50 by default, and 200 at most. |
| `GET /regions/:id` | It returns the polygon and its `pieces`. Each has `corners` and a `bbox` (west, south, east, north), both `geographic` in degrees and `projected` in metres (EPSG:3857). |
| `DELETE /regions/:id` | It removes the region. |
| `GET /regions/:id/cover/:zoom` | It lists the cover at a zoom from 0 to 30, by column from the cover's west, and then by row from the north. `fit` is `box` (the default) or `shape`, and `margin` is 0 (the default) to 8. `limit` is 1,000 by default and at most. |
| `GET /regions/:id/tiles/:zoom` | It lists the same tiles, and fetches each one's `image`. That has a `content_type` and base64 `data`, or is null if the upstream has no such tile. `limit` is 16 by default, and 32 at most. |
| `GET /regions/:id/count/:zoom` | It returns how many `columns` the cover has, and exactly how many `tiles`. It takes `fit` and `margin` too, and never calls the upstream. |
| `GET /tiles/:z/:x/:y` | It returns one tile's picture. |
| `GET /healthz` | It says whether the service is ready. |

Lists come in pages of up to `limit` items. Pass a page's `next` as `?from=` to get the following
one, until `next` is null. Send the same `fit` and `margin` with each page.

## Drawing a region

An edge goes the short way round, so the four corners of a flat map don't make the whole world. This
polygon covers the whole map:

    [[-180, -86], [-60, -86], [60, -86], [180, -86], [180, 86], [60, 86], [-60, 86], [-180, 86]]

If a ring goes round the globe, with a pole on each side, the region is the smaller side. **If the
two differ by 0.8 square kilometres or less, it's the northern one.** Moving the equator 9
millimetres south would make that difference. An edge whose ends are nearly opposite has a less
certain area, so it adds up to about 100 square kilometres if they're a centimetre from opposite, 1
if they're a metre, and so on.

## Fits and counts

Most of the tiles under a lane's boxes are empty sea, and `fit=shape` leaves those out. It gives
just the ones that the region's inside or edges touch. A count shows how many that saves:

    curl "127.0.0.1:8080/regions/$id/count/10?fit=box"      # {"columns":279,"tiles":13962}
    curl "127.0.0.1:8080/regions/$id/count/10?fit=shape"    # {"columns":279,"tiles":1543}
    curl "127.0.0.1:8080/regions/$id/cover/4?fit=box"       # rows 5 and 6 of columns 14, 15, 0, 1 and 2
    curl "127.0.0.1:8080/regions/$id/cover/4?fit=shape"     # the same, without row 6 of 15, 0 and 1
    curl "127.0.0.1:8080/regions/$id/tiles/4?fit=shape"     # those seven, with their images

A shape cover may also have a tile that the region only meets on its border, or misses by a hair,
but never one that's over 10 centimetres away.

**A shape count gets 422 if its work is over 1,500,000.** Its work is the cover's `columns`, plus
how far the edges go east and west in all, in whole tile widths at that zoom. Passing through a pole
adds no distance. So any region can be counted up to zoom 8, and up to zoom 16 if its ring crosses
no meridian more than 20 times. The lane can be counted up to zoom 20. A box count is always given,
and so is a page of either cover.

## Margins

A screen shows more than the region. `margin=N` adds every tile that's at most N columns and N rows
from one that the fit chose, so the map isn't blank as people pan. It works with either fit, on
`/cover`, `/tiles` and `/count`:

    curl "127.0.0.1:8080/regions/$id/count/10?fit=shape&margin=2"  # {"columns":283,"tiles":3063}
    curl "127.0.0.1:8080/regions/$id/cover/4?fit=shape&margin=1"   # the seven, and 20 round them
    curl "127.0.0.1:8080/regions/$id/tiles/4?fit=shape&margin=1"   # the first 16, with their images

A margin goes on across the seam, and stops at the map's top and bottom. The 10 centimetres and the
422 above are about the fit's own tiles and columns, before the margin is added. The added tiles
count toward the upstream's limit like any others.

## Pictures

A tile's picture is a PNG, a JPEG, a GIF or a WebP. Once any gzip is undone, its bytes have to begin
as one of those does, whatever the upstream labels it. It's served unchanged, with the content type
that its bytes show. Anything else, such as a maintenance page or an SVG, gives 503, and isn't kept.
The upstream's `Cache-Control` is ignored.

## The upstream's limit and its pauses

A **call** is one request to the upstream. The upstream can ask for a **pause** in all calls, by
sending a Retry-After with a 429 or a 503. The count of calls and any pause are saved in `DATA`, so
they outlast a stop, a crash or a power failure.

A viewer's request for tiles has 30 seconds. If the limit or a pause will leave no room for a call
in that time, a request for a new tile gets 503 at once, and its Retry-After says when to come back.
Copies of tiles, covers, counts and regions are still served.

- **A page can spend a small limit and still get 503.** If its copies expire before there's room for
  the rest, that goes on for ever. Asking for a smaller `limit` works.
- **A pause begins when its reply ends, or when its call's 10 seconds are up.** Other calls can go
  out until then. A Retry-After that's a date is read by this machine's clock.
- **A pause is obeyed in full, however long,** and a restart doesn't end it. If the upstream sends
  years by mistake, the only way out that keeps the regions is to start once with the clock set past
  its end.
- **A stop waits for open calls, so allow it 20 seconds** before killing the service, or a pause
  that's on its way is lost. A call that has been sent gets its whole 10 seconds, whatever becomes
  of its viewer. Its pause is obeyed, and its tile is kept and given to all who are waiting for it.
- **A pause that can't be read or saved may be lost.** It can't be read if its reply's headers are
  malformed or its gzip is damaged. It isn't saved if it arrives just as the service crashes, or if
  the disk is failing and the service ends before the disk recovers.
- **Old data and restored backups don't know of calls that they never recorded.** Data from before
  calls were counted starts from none, and a backup lacks the calls and pauses that came after it.
  With a long period, lower the limit for the first one by what has been used.
- **The machine's clock says how long the service was down,** and if it went back past the last
  save, no time has passed. So a clock that's set back can only add to a wait, by at most the time
  since that save. One that's set forward while the service is down shortens the wait by as much,
  which can break the limit or a pause. A change while it's running has no effect, unless the
  service crashes within a second of it.

NOTES.md has the remaining rules.

## What's proved

`stet prove` shows that the following holds for every input. These proofs say that an answer is
right when there is one, and not that a request can't fail. For pieces, covers and counts, they're
about the code that works the answer out. It's only tested that a route passes that code the right
region, zoom, `fit`, `margin`, `from` and `limit`, and sends its answer on unchanged.

- **Pieces.** No piece is more than 180 degrees wide, whether its polygon was cut or not. That the
  pieces add up to your region is only tested, and so is which side of the ring the region is.
- **Boxes.** A piece's box holds each of its corners, and the range of latitude that was worked out
  for each of its edges. That this range holds the edge's whole bulge is only tested.
- **Columns.** For any zoom and span of columns, the covering columns are all from 0 to 2^z - 1, and
  none comes twice. There are as many as the span has, or 2^z if it's wider than the world, and none
  of the span's is missed. A span across the seam has columns at both ends and none between.
- **From boxes to tiles.** A box cover with no margin has every tile under one of its pieces' boxes,
  and no other. Every point of a box is on one of those tiles. Where the projection puts a box's top
  and bottom is only tested.
- **Shapes.** A shape cover with no margin has just those of the box cover's tiles that the region
  was found to touch. Finding them is only tested.
- **Margins.** With either fit, `margin=N` gives every tile that's within N columns and N rows of
  one that the fit chose, across the seam too, and no other. The fit's own tiles keep their order,
  and `columns` grows by 2N, up to the whole world. A margin of 0 leaves the cover just as it was.
- **Pages.** With either fit and any margin, following `next` from the first page to the last gives
  each of the cover's tiles once, in order, whatever the limits. Every page but the last is full,
  and its `next` is never refused as a bad `from`. For a box cover, checking that `from` can't crash
  or hang either. That each tile gets the right image is only tested.
- **Counts.** With either fit and any margin, a cover's count is exactly the number of tiles on its
  pages.
- **The upstream.** That its limit and its pauses are kept is only tested, and so is the use of
  copies. These parts are proved:
  - Every call goes through the code that keeps the copies, and then the code that keeps the limit.
    That code is given `UPSTREAM_PERIOD`, and a limit no higher than `UPSTREAM_LIMIT`.
  - A call is sent only after waiting for a save, and being told that it worked.
  - The tally that calls are counted in loses none that's added to it, and takes none to have ended
    early. It says that there's room just when it holds fewer than the limit in the last period.
    That each call is added to it, is in the save, and waits until there's room is only tested.
- **Pictures.** Every image that's made for a viewer or a copy has bytes that were recognized as one
  of the four formats, and the content type that was found for them. Recognizing the formats is only
  tested, and so is that a route sends the image on unchanged.
- **Saved regions.** No route edits one. That's also checked at every write.

## What's only tested

`stet test --scripts` checks the following on chosen and random inputs. The tests in src/scenes run
the whole service on a simulated network, disk and clock, and the scripts in test/ run the built
one.

- An edge's range of latitude holds all of it, and is at most about a centimetre too large. It's
  compared with arcs that are worked out in 160 bits, including those whose ends are a centimetre
  from each other, from being opposite or from a pole.
- The pieces together are the polygon, with no edge moved by more than about two centimetres, and
  their boxes hold its edges and its inside. Random rings are compared with a separate model that
  uses vectors.
- The region is the right side of a ring round the globe, even if the sides are equal or nearly so.
- The projection is right, and further north is never lower on the map. A region is shown in the
  right degrees and metres.
- Every point of a region is on one of its tiles, with either fit, for regions from a few
  centimetres across at zoom 30 to those that go round the world. A cover starts at the region's
  west, or its margin's, and `columns` counts just the columns that it has.
- A shape cover has the tiles that the region touches, and none that's more than a few millimetres
  from it. Random rings are compared, a tile at a time, with a separate model that uses vectors.
- The right shape counts are refused, and a margin makes no difference to that.
- Pages and counts come within two seconds. The costliest regions that we could think of take under
  a second, with any margin. That's for one request at a time, and many at once can take longer.
- The upstream's limit and its pauses are kept, with many viewers, several cores, long and short
  periods, slow or dropped connections, viewers who hang up or run out of time, stops at any point
  in a call, crashes, power failures, a failing disk, new settings and a changed clock.
- A call has its whole 10 seconds. A tile that arrives is kept, and goes to all who were waiting for
  it, whatever other viewers do.
- Room comes back at most a twentieth of a period late, and the count stays small at a million calls
  a month. Calls keep a gap between them, and a viewer is given the right Retry-After.
- A picture that broke off, or a message from the upstream, isn't served or kept as a tile.
- A tile with a copy isn't fetched again, and the copies stay within their share of memory.
- Saved regions stay saved, and deleted ones stay deleted, through crashes and power failures.
- The limits on a name, a polygon, a request's body, a page, a margin and changes a minute are kept.
