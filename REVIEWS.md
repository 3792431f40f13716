# Reviews

## 2027-01-07, after margins (1fc5b1b)
Two bugs, both in rare cases. Neither is in the margin.

### Bugs
**1. A ring that halves the globe can get the southern half.**
- Input: `POST /regions` with the polygon `[[0, 10], [90, 20], [180, -10], [-90, -20]]`. Each corner
  is opposite another, so it's a tilted great circle, like the line between day and night. Its two
  sides are exactly equal, and each holds a pole.
- Right answer: the northern half. NOTES.md says "the northern one if they're equal". That's the
  boxes `[-180, -22.0200017, 0, 90]` and `[0, -10, 180, 90]`, and all of row 0 in `/cover/2`.
- What it did: 201, and the southern half, with the boxes `[-180, -90, 0, 10]` and
  `[0, -90, 180, 22.0200017]`. With either fit, `/cover/2` has all of row 3 and none of row 0.
- The same ring gets the northern half if it starts at `[90, 20]`, or if it's run backward from
  `[0, 10]`. Of 300 random rings whose corners are opposite in pairs, 90 got the southern half.

**2. When one viewer's page fails, another who shares one of its fetches loses that fetch.**
- Input: new data, `UPSTREAM_LIMIT=2` and `UPSTREAM_PERIOD=1h`. The upstream answers `/6/31/20.png`
  with a 500 after 0.5 s, and `/6/31/21.png` with a good tile after 2 s. Save the harbour
  `[[4, 51.9], [4.2, 51.9], [4.1, 52]]`, and wait out the first second. Viewer A asks for its
  `/tiles/6?margin=1&limit=2`, and 0.3 s later viewer B asks for `/tiles/6/31/21`. Nobody hangs up.
- Right answer: 503 for A, and 200 for B from the one call for that tile. NOTES.md says that viewers
  who want the same new tile at once share one fetch, and that a call goes on if another tile fails
  its page. Its two exceptions, asking just as the fetch ends and a viewer who hangs up, don't apply.
- What it did: B waited for the tile to arrive, and then got 503 with `Retry-After: 3600`. Asking
  again at once gave 200 from the copy. With `UPSTREAM_LIMIT=100`, B got 200, but the upstream was
  called twice for `/6/31/21.png`. Each happened in 20 runs of 20. When `/6/31/20.png` is good, B
  gets 200 from the one call at either limit.

### For the owner to decide
README.md or NOTES.md allows each of these, or is silent on it. I saw each one, and it could hurt.
- **Wide boxes get another region, with no warning.** `[[-100, -40], [100, -40], [100, 40],
  [-100, 40]]` is the Pacific side. From pole to pole it's still the Pacific side, even with corners
  along the way at `[0, 90]` and `[0, -90]`. The whole world, drawn at 180 and 90 degrees with a
  corner in the middle of each side, is saved as a line, and has 8 of zoom 3's 64 tiles.
- **The eastern and western hemispheres can't be told apart.** `[[0, 90], [0, 0], [0, -90],
  [180, 0]]` is the eastern one, and the same ring from `[0, -90]` is the western one. NOTES.md has
  no rule for a ring through both poles whose sides are equally wide.
- **Some things that aren't pictures are served and kept as tiles.** An empty 200, and an HTML
  maintenance page with no content type, both came back as `image/png`, and then from their copies.
  A whole JPEG that's sent with no length always gives 503.
- **A pause can be lost.** A 429 with `Retry-After: 600` and damaged gzip paused calls for a second.
  So did one whose Retry-After was a date five minutes after its own Date header, from an upstream
  whose clock was ten minutes slow.
- **A mistaken pause stays.** `Retry-After: 999999999999` stops all new tiles, even after a restart.
- **A restored backup forgets calls.** At 2 calls an hour, the upstream got 4 within seconds.
- **Any stranger can delete regions, or crowd others out.** Behind 280 requests for new tiles, one
  more waited 28 s. With 128 MB of memory, 559 of the largest regions filled it, and the next got 503.
- **The two seconds aren't kept under load.** The costliest count that I built took 0.7 s alone, and
  up to 9.5 s with 40 at once. A small region's count and pages stayed prompt meanwhile.

### What I tried, and found right
- About 5,700 random rings at zooms 0 to 5, many on the poles, the seam or the prime meridian, and
  7,600 tiny ones at zooms 18 to 30, against separate models. That covered edges, insides, both
  fits, margins, paging and counts. The inside of a ring through both poles was only checked by hand.
- 25 costly regions of 10,000 corners, with margins 0, 1 and 8. Odd queries, names and numbers.
- 32 kinds of upstream reply, 17 forms of Retry-After, a slow upstream, an upstream URL with a path
  or a query, tiles of 1 MiB and a byte more, and 40 viewers at once.
- 12 stops and kills while busy, which kept the limit and every save and deletion. A repeated POST,
  a second service on the same data, data behind a link, and each data file cut short.
- Not tried: a failing disk, a power failure, or a change to the machine's clock.

## 2027-01-07, a second look (e24d2a5)
The code is as it was, so all of the above still stands. I found three more bugs, all in waiting for
the upstream, and none in the geometry. Each starts from new data and the default settings.

### Bugs
**3. A call is dropped when its viewer's 30 seconds end, and the pause in its reply is lost.**
- Input: the upstream answers its first call at once with 429 and `Retry-After: 29`, and its second
  after 2 s with 429 and `Retry-After: 600`. Ask for `/tiles/5/0/0`, and then for `/tiles/5/0/1`.
  Three seconds after that reply, ask for `/tiles/5/0/2`.
- Right answer: 503 for the last, with a Retry-After of about 598, and no third call. NOTES.md gives
  the upstream 10 seconds to reply, and rule 6 has no exception for a viewer whose time runs out.
- What it did: 504 for the second, and then 200 for the last, from a third call that was 2 s into
  the pause. That was 10 runs of 10. If the second reply takes 0.5 s, the pause is obeyed.
- It needs no first pause. If the upstream takes 4 s a tile, the `/tiles/6?margin=3&limit=32` of the
  harbour `[[4, 51.9], [4.2, 51.9], [4.1, 52]]` drops its last four calls after 2 s. A pause in their
  replies is lost. So are good tiles, and asking again makes 36 calls in all for the 32.
- A crowd does it too. With 10 new tiles asked for each second, and 1 s for each, calls fell from 50
  to 9 in the ten seconds after the first viewers timed out.

**4. A clean stop can forget a pause that it waited for.**
- Input: the upstream answers after 9 s with 429 and `Retry-After: 600`. Ask for `/tiles/5/0/0`, and
  send SIGTERM 0.4 s later. Once the service has ended, start it again and ask for `/tiles/5/0/1`.
- Right answer: 503, and no call. README.md says that a pause outlasts a stop. This one was read,
  the disk was sound, and nothing crashed.
- What it did: it waited for the reply, logged "the upstream asked for a pause of 600s", gave the
  viewer 503 and ended with status 0. After the restart it called the upstream, and gave 200. That
  was 10 runs of 20 with a reply after 9 or 9.7 s, whether or not the viewer had hung up, and none of
  80 with a reply after 1 to 8 s.

**5. A viewer who has time to wait is refused, because an earlier one for the same tile hasn't.**
- Input: the upstream answers its first two calls with 429, and a Retry-After of 20 and then 15. Ask
  for `/tiles/5/0/0` at 0 s, and `/tiles/5/0/1` at 0.5 s. Viewer A asks for `/tiles/5/0/2` at 1 s. At
  15 s, B asks for that same tile, and C for `/tiles/5/0/3`.
- Right answer: 503 for A, and 200 for B and C at about 35 s. NOTES.md refuses a viewer when a pause
  leaves no room in their 30 seconds, and B's run until 45 s.
- What it did: C got 200 at 35 s, but B got 503 at 20 s, along with A. That was 10 runs of 10. The
  harm is small, since B's `Retry-After: 15` was right.

### For the owner to decide
- **A page can use up the limit for ever, and never come.** At 10 calls an hour, the harbour's
  `/tiles/6?margin=2` has the default 16 tiles. It spends all 10 calls, and gets 503 with
  `Retry-After: 3600`. By then its copies have expired, so a viewer who does as they're told starts
  again from nothing. In a day on the simulated clock, that was 240 calls and no page.
- **A web page from another origin can't read any reply,** since none has CORS headers, and a
  preflight gets 405. README.md doesn't say that a map viewer has to be served from the same origin.
- **More things are served and kept as tiles.** A body in `br` or `deflate`, which we didn't ask for,
  comes back still compressed, as `image/png`. An SVG with a script is served as it is, with no
  content security policy. A tile with `Cache-Control: no-store` is kept too.

### What I tried, and found right
- The pieces that `GET /regions/:id` shows, for about 42,000 rings that don't cross themselves,
  against a separate model. Each sampled point was in one piece if it's inside, and in none if not.
  Their metres and boxes were right, and so were sampled shape tiles at zooms 6 to 17. A third of the
  rings went through both poles, and a third had their corners on a grid that includes the cuts.
- Showing, listing, counting and fetching 22 costly regions, with up to 10,001 pieces: 0.5 s at worst.
- A disk that refused writes and then recovered, followed by a kill. Nothing refused was saved,
  nothing saved was lost, and the limit held. Deleting regions while paging through their list.
- Pauses whose bodies stall, are reset or are oddly framed, and those that come 8 s after a hang-up.
- Ten viewers of a page of 32 tiles of 1 MiB, and crowds that outran the limit for 150 s.
- Not tried: a power failure, or a change to the machine's clock.
