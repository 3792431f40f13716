# Notes

README.md explains the words that are used here.

## Rules that must always hold
1. The pieces together are my polygon, with nothing lost and nothing added. None spans more than 180
   degrees of longitude, or crosses the 180th meridian.
2. A piece's box contains every point of the piece, even where an edge bulges toward a pole.
3. The columns for a span are all on the map, and none comes twice. There are as many as the span
   has, or 2^z if it's wider than the world. Across the seam they're at both ends, with none
   between.
4. With either fit, every point of my region is on one of the tiles that I'm given.
5. `fit=shape` never chooses a tile that's more than 10 centimetres on the ground from my region. A
   top or bottom tile is taken to reach the pole.
6. With `margin=N`, I can pan N tiles across and N tiles up or down from any tile that the fit
   chose, and I'm given every tile that I pass over. I'm given no others, and my request spends no
   upstream call on any other.
7. Paging through a cover gives me no tile twice, and exactly as many as its count says. A saved
   region never changes, so its tiles don't depend on the page, its limit or a restart.
8. A region that I was told is saved is still there after a crash, and one that I was told is
   deleted stays deleted.
9. The upstream is never called more often than it allows, or during a pause that it asked for,
   whatever becomes of the viewer, and however the service is stopped or restarted. A pause begins
   when its reply ends or its call's 10 seconds are up, and then runs in full, however long.
   README.md lists the few ways in which a call or a pause can be forgotten.
10. A tile that arrives is kept, whatever has become of the viewer that the call was sent for. It
    isn't fetched again for a viewer who was waiting for it, or who asks while we have its copy.
11. Only a picture is served or kept as a tile: a PNG, a JPEG, a GIF or a WebP, going by its first
    bytes and not its label.

## Other rules

### Regions
- A name has 1 to 200 characters, a request's body is at most 1 MiB, and one address may make 600
  changes a minute.
- There's no quota of regions. A viewer who keeps adding the largest ones can fill the memory, until
  regions can't be added or shown.
- A `from` that `GET /regions` can't read gives the first page.
- A longitude outside -180 to 180 wraps. A position with a third number, such as a height, gets 400.
- Repeated corners are dropped, so a ring may end with its first corner or not. One with fewer than
  three different corners, or with an edge between opposite points of the globe, gets 400.
- A region is one ring, with no holes. If one side of it holds no pole, the region is that side,
  whichever way the ring runs.
- A ring through both poles is the side that's narrower at the poles, even if that's the larger one.
  If its sides are equally wide, its first corner and its direction choose between them.
- A ring may cross or overlap itself, and its pieces may then overlap. Ground that it winds round
  once or more is inside, but where it winds once each way, they cancel.

### Pieces
- A polygon that's still over 180 degrees wide once it's cut at the 180th meridian is cut at the
  prime meridian too. A spike with no width that lies exactly along a cut is a piece of its own.
- Positions are rounded to 0.0000001 degrees, about a centimetre. So is a corner that's made by a
  cut. A box is rounded outward, and holds its part of the polygon as it was before that rounding.
- An edge that's still over 150 degrees long once it's cut gets an extra corner on the way, so that
  the rounding doesn't swing it off course.
- An edge between opposite meridians passes over the nearer pole. A corner on a pole becomes two in
  a piece, one on each edge's meridian.
- Only a piece's corners are projected. Its edges are still great circles, which curve on the map.

### Covers
- Whatever is beyond the map's top or bottom is projected onto that edge, and covered by the row of
  tiles there, at the longitudes where it lies. A ring that passes through a pole touches that row
  from the meridian that it arrives by to the one that it leaves by, so no cover has an empty
  column.
- A box that ends exactly on a tile's border doesn't take the tile beyond. Of the tiles that the
  boxes take, a shape has each one that the region meets at all, even with a spike that has no
  width.
- A margin moves a cover's start N columns west, or as many as the fit left free if that's fewer.
- A `fit` or a `margin` that's empty gets 400, like any other that isn't allowed.
- A page of `/cover`, a count or its refusal comes within two seconds, for any region, zoom and
  margin.

### Tiles
- A tile has to come in a 200 or a 203. If the upstream doesn't say how long it is, it has to be a
  whole PNG. A 404 or a 204 means that there's no such tile, and any other 2xx gives 503.
- A tile, or the news that there's none, is kept for an hour, or until the copies outgrow a 32nd of
  the memory limit. Failures aren't kept. Copies are only in memory, so a restart loses them.
- Viewers who want the same new tile at once share one fetch, and its failure if it fails. If the
  first of them gives up or is refused before the call is sent, the next takes over, from the back
  of the line for the upstream.
- If a tile can't be fetched, its whole page fails: with 503 if the upstream is down, busy or silent
  for 10 seconds, 504 after 30 seconds, or 500 if it refuses the call or the tile is over 1 MiB.
- A viewer's answer waits for any call that was sent for them, even if their time has run out or
  another tile has failed their page. So it can take up to 40 seconds. If every tile has come by
  then, it's a 200.

### Calls to the upstream
- No viewer has a share of the calls. One who asks for 300 new tiles at once keeps the others
  waiting for half a minute.
- A call is saved before it's sent. If it can't be, it isn't sent, and the viewer gets 503.
- A call counts toward the limit until a period after its reply, since it may have arrived at any
  time until then. So a slow upstream gets fewer calls than it allows. Room comes back late by up to
  a 32nd of a period, and never early.
- A call that we cut off before its reply, as by crashing, counts until a period after its 10
  seconds are up. After a crash, those may be taken to have begun a tenth of a second late, or more
  on a slow disk.
- While the limit has room, the gap between calls is the period divided by the limit, but a tenth of
  a second at most. It's kept a fiftieth longer, so that the upstream doesn't see it shorter.
- After a start, the first call waits a second, or a whole period if that's shorter. For the first 8
  seconds or so of a stop, calls are still sent for the viewers who are in line.
- After a restart with another limit or period, the saved calls count until the new period after
  their ends. If it's shorter, their room can be late by a 32nd of the old one. If it's longer, the
  last calls count again even if their old period was over.
- Each data folder has its own count of calls, so give two services half of the limit each.
- A 429 pauses calls for a second if its Retry-After is missing, can't be read or has already
  passed. Such a 503 doesn't pause them.
- While the limit is used up or calls are paused, every 503 for tiles has a Retry-After, which is
  the seconds until a call can be made, rounded up. Calls that are still open are taken to end now.
