# Projected extent tile service

An HTTP service that stores polygons in longitude and latitude, whose edges follow great circles. It
cuts each one at the 180th meridian, projects the pieces to Web Mercator, boxes them with their
edges' bulges, and fetches the map tiles that cover them from an upstream tile server: all
that are under the boxes, or just those that the region touches, with a margin if you like.

There are no accounts, so anyone who can reach it can read, add and delete regions. There are no
CORS headers, so a web page that uses it has to come from the same origin.

## Running it

    stet build
    UPSTREAM_URL=http://127.0.0.1:9000 tmp/main

| Setting | Default | Meaning |
|-|-|-|
| `UPSTREAM_URL` | required | The tile server. A tile is fetched from `URL/z/x/y.png` |
| `UPSTREAM_LIMIT`, `UPSTREAM_PERIOD` | `10`, `1s` | It allows this many calls in any such period. They can all be made early in a long one, ten a second |
| `HOST`, `PORT` | `127.0.0.1`, `8080` | Where to listen |
| `DATA` | `data` | The folder for the stored regions and the count of calls |

Add a shipping lane across the Pacific, and then get its pieces and its tiles:

    id=$(curl -s 127.0.0.1:8080/regions \
      --json '{"name": "Pacific lane", "polygon": [[140, 35], [-122, 37], [-122, 38], [140, 36]]}' |
      cut -d '"' -f 4)
    curl 127.0.0.1:8080/regions/$id
    curl 127.0.0.1:8080/regions/$id/cover/2
    curl 127.0.0.1:8080/regions/$id/tiles/2
    curl -o tile.png 127.0.0.1:8080/tiles/2/3/1

The cover is `{"columns":2,"tiles":[{"z":2,"x":3,"y":1},{"z":2,"x":0,"y":1}],"next":null}`.

An edge goes the short way round, so the four corners of a flat map don't make the whole world. This
polygon covers the whole map, which ends at about 85 degrees:

    [[-180, -86], [-60, -86], [60, -86], [180, -86], [180, 86], [60, 86], [-60, 86], [-180, 86]]

A ring that goes round the globe, with a pole on each side, is the smaller side. **If the two differ
by 0.8 square kilometres or less, it's the northern one.** Moving the equator 9 millimetres south
would make that difference. An edge whose ends are nearly opposite has a less certain area, so it
adds up to about 100 square kilometres if they're a centimetre from opposite, 1 if they're a metre,
and so on.

## Fits and counts

Most of the tiles under a lane's boxes are empty sea. `fit=box`, the default, gives them all, and
`fit=shape` gives just those that the region's inside or edges touch. A count says how many there
are, and costs no upstream call:

    curl "127.0.0.1:8080/regions/$id/count/10?fit=box"      # {"columns":279,"tiles":13962}
    curl "127.0.0.1:8080/regions/$id/count/10?fit=shape"    # {"columns":279,"tiles":1543}
    curl "127.0.0.1:8080/regions/$id/cover/4?fit=box"       # rows 5 and 6 of columns 14, 15, 0, 1 and 2
    curl "127.0.0.1:8080/regions/$id/cover/4?fit=shape"     # the same, without row 6 of 15, 0 and 1
    curl "127.0.0.1:8080/regions/$id/tiles/4?fit=shape"     # those seven, with their images

Send the same `fit` with each page. A shape may also have a tile that the region only meets on its
border, or misses by a hair, but never one that's over 10 centimetres away.

**A shape count gets 422 if its work is over 1,500,000.** Its work is the cover's `columns`, plus
how far the edges go east and west in all, in whole tile widths at that zoom. Passing through a pole
adds no distance. So any region can be counted up to zoom 8, and up to zoom 16 if its ring crosses
no meridian more than 20 times. The lane can be up to zoom 20. A box count is always given, and so
is a page of either cover.

## Margins

A screen shows more than the region. `margin=N`, from 0 to 8, adds every tile that's at most N
columns and N rows from one that the fit chose, so the map isn't blank as people pan. It works with
either fit, on `/cover`, `/tiles` and `/count`:

    curl "127.0.0.1:8080/regions/$id/count/10?fit=shape&margin=2"  # {"columns":283,"tiles":3063}
    curl "127.0.0.1:8080/regions/$id/cover/4?fit=shape&margin=1"   # the seven, and 20 round them
    curl "127.0.0.1:8080/regions/$id/tiles/4?fit=shape&margin=1"   # the first 16, with their images

Send the same `margin` with each page. It goes on across the 180th meridian, and stops at the map's
top and bottom. The 10 centimetres and the 422 above are about the fit's own tiles and columns,
before the margin is added. The added tiles count toward the upstream's limit like any others.

## Tiles

A tile is a PNG, a JPEG, a GIF or a WebP. Once any gzip is undone, its bytes have to begin as one of
those does, whatever the upstream labels it. It's served unchanged, with the content type that its
bytes show. Anything else, such as a maintenance page or an SVG, gives 503, and isn't kept. The
upstream's `Cache-Control` is ignored.

## The upstream's limit

The count of calls, and any pause that the upstream asks for, are saved in `DATA`. They outlast a
stop, a crash or a power failure. If there will be no room within a viewer's 30 seconds, a request
for a new tile gets 503 at once, and its Retry-After says when to come back. Copies of tiles, covers,
counts and regions are still served.

**A page can spend a small limit and still get 503.** If its copies expire before there's room for
the rest, that goes on for ever. Asking for a smaller `limit` works.

A call that has been sent gets its whole 10 seconds, whatever becomes of its viewer. Its pause is
obeyed, and its tile is kept and given to all who are waiting for it. **A stop waits for open calls
too, so allow it 20 seconds** before killing the service, or a pause that's on its way is lost.

**The machine's clock says how long the service was down,** and if it went back past the last save,
no time has passed. So a clock that's set back can only add to a wait, by at most the time since
that save. One that's set forward while the service is down shortens the wait by as much, which can
break the limit or a pause. A change while it's running has no effect, unless the service crashes
within a second of it.

- **A pause begins when its reply ends, or when its call's 10 seconds are up.** Other calls can go
  out until then. The upstream asks for a pause with a Retry-After on a 429 or a 503. If that's
  a date, it's read by this machine's clock.
- **A pause is obeyed in full, however long,** and a restart doesn't end it. If the upstream sends
  years by mistake, the only way out that keeps the regions is to start once with the clock set past
  its end.
- **A pause that can't be read or saved may be lost.** That's one in a reply whose headers are
  malformed or whose gzip is damaged, one that arrives just as the service crashes, or one that
  comes while the disk is failing, if the service ends before the disk recovers.
- **Old data and restored backups don't know of calls that they never recorded.** Data from before
  calls were counted starts from none, and a backup lacks the calls and pauses that came after it.
  With a long period, lower the limit for the first one by what has been used.

## Routes

| Route | What it does |
|-|-|
| `POST /regions` | Saves a `name` and a `polygon` of 3 to 10,000 `[longitude, latitude]` positions, and returns an `id` |
| `GET /regions` | Lists ids and names, oldest first. `limit` is 50, up to 200 |
| `GET /regions/:id` | Returns the polygon and its `pieces`. Each has `corners` and a `bbox` (west, south, east, north), both `geographic` in degrees and `projected` in metres (EPSG:3857) |
| `DELETE /regions/:id` | Removes it |
| `GET /regions/:id/cover/:zoom` | Lists the covering tiles at a zoom from 0 to 30, by column from the cover's west, and then by row from the north. `fit` is `box` or `shape`, `margin` is 0 to 8, and `limit` is 1,000 at most |
| `GET /regions/:id/tiles/:zoom` | The same, and fetches each tile's `image`: its `content_type` and base64 `data`, or null if the upstream has none. `limit` is 16, up to 32 |
| `GET /regions/:id/count/:zoom` | Takes `fit` and `margin` too. Returns the cover's `columns`, and exactly how many `tiles` its pages list in all. It never calls the upstream |
| `GET /tiles/:z/:x/:y` | Returns one tile's picture |
| `GET /healthz` | Says whether the service is ready |

Lists come in pages. Pass a page's `next` as `?from=` to get the following one, until it's null.

## What's proved

These proofs say that an answer is right when there is one, and not that a request can't fail. For
pieces, covers and counts, they're about the code that works the answer out. That a route passes it
the right region, zoom, `fit`, `margin`, `from` and `limit`, and sends its answer on unchanged, is
only tested.

- **Pieces.** No piece is more than 180 degrees wide, whether its polygon was cut or not. That the
  pieces add up to your region is only tested, and so is which side of the ring the region is.
- **Boxes.** A piece's box holds each of its corners, and the range of latitude that was worked out
  for each of its edges. That this range holds the edge's whole bulge is only tested.
- **Columns.** For any zoom and span, the covering columns are all from 0 to 2^z - 1, and none comes
  twice. There are as many as the span has, or 2^z if it's wider than the world, and none of the
  span's is missed. A span across the seam has columns at both ends and none between.
- **From boxes to tiles.** A box cover with no margin has every tile under one of its pieces' boxes,
  and no other. Every point of a box is on one of those tiles. Where the projection puts a box's top
  and bottom is only tested.
- **Shapes.** A shape cover with no margin has just those of the box cover's tiles that the region
  was found to touch. Finding them is only tested.
- **Margins.** With either fit, `margin=N` gives every tile that's within N columns and N rows of
  one that the fit chose, across the seam too, and no other. The fit's own tiles keep their order,
  and `columns` grows by 2N, up to the whole world. A margin of 0 leaves the cover just as it was.
- **Pages.** With either fit and any margin, following `next` from the first page to the last gives
  each of the cover's tiles once, in order, whatever the limits. Every page but the last is full,
  and its `next` is never refused as a bad `from`. For a box cover, checking that `from` can't crash
  or hang either. That each tile gets the right image is only tested.
- **Counts.** With either fit and any margin, a cover's count is exactly the number of tiles on its
  pages.
- **The upstream.** That its limit and its pauses are kept is only tested, and so is the use of
  copies. These parts are proved:
  - Every call goes through the code that keeps the copies, and then the code that keeps the limit.
    That code is given `UPSTREAM_PERIOD`, and a limit no higher than `UPSTREAM_LIMIT`.
  - A call is sent only after waiting for a save, and being told that it worked.
  - The count of calls loses none that's added to it, and takes none to have ended early. It says
    that there's room just when it holds fewer than the limit in the last period. That each call is
    added to it, is in the save, and waits until there's room is only tested.
- **Pictures.** Every image that's made for a viewer or a copy has bytes that were recognized as one
  of the four formats, and the content type that was found for them. Recognizing the formats is only
  tested, and so is that a route sends the image on unchanged.
- **Saved regions.** No route edits one. That's also checked at every write.

## What's only tested

- That an edge's range of latitude holds all of it, and is at most about a centimetre too large.
  It's compared with arcs that are worked out in 160 bits, including those whose ends are a
  centimetre from each other, from being opposite or from a pole.
- That the pieces together are the polygon, with no edge moved by more than about two centimetres,
  and that their boxes hold its edges and its inside. Random rings are compared with a separate
  model that uses vectors.
- Which side of a ring round the globe is the region, when the sides are equal or nearly so.
- The projection, and that further north is never lower on the map. Also the degrees and metres
  that a region is shown in.
- That every point of a region is on one of its tiles, with either fit, for regions from a few
  centimetres across at zoom 30 to those that go round the world. That a cover starts at the
  region's west, or its margin's, and that `columns` counts just the columns that it has.
- That a shape has the tiles that the region touches, and none that's more than a few millimetres
  from it. Random rings are compared, a tile at a time, with a separate model that uses vectors.
- Which shape counts are refused, that a margin makes no difference to that, and that pages and
  counts come within two seconds. The costliest regions that we could think of take under a second,
  with any margin. That's one request at a time, and many at once can take longer.
- That the upstream's limit and its pauses are kept, with many viewers, several cores, long and
  short periods, slow or dropped connections, viewers who hang up or run out of time, stops at any
  point in a call, crashes, power failures, a failing disk, new settings and a changed clock.
- That a call has its whole 10 seconds, and that a tile that arrives is kept and goes to all who
  were waiting for it, whatever other viewers do.
- That room comes back at most a twentieth of a period late, that the count stays small at a million
  calls a month, the gap between calls, and the Retry-After that a viewer is given.
- That a picture that broke off, or a message from the upstream, isn't served or kept as a tile.
- That a tile with a copy isn't fetched again, and that the copies stay within their share of
  memory.
- That saved regions stay saved, and deleted ones stay deleted, through crashes and power failures.
- The limits on a name, a polygon, a request's body, a page, a margin and changes a minute.
