# Reviews

## 2027-01-07, after margins (1fc5b1b)
Two bugs, both in rare cases. Neither is in the margin.

### Bugs
**1. A ring that halves the globe can get the southern half.**
- Input: `POST /regions` with the polygon `[[0, 10], [90, 20], [180, -10], [-90, -20]]`. Each corner
  is opposite another, so it's a tilted great circle, like the line between day and night. Its two
  sides are exactly equal, and each holds a pole.
- Right answer: the northern half. NOTES.md says "the northern one if they're equal". That's the
  boxes `[-180, -22.0200017, 0, 90]` and `[0, -10, 180, 90]`, and all of row 0 in `/cover/2`.
- What it did: 201, and the southern half, with the boxes `[-180, -90, 0, 10]` and
  `[0, -90, 180, 22.0200017]`. With either fit, `/cover/2` has all of row 3 and none of row 0.
- The same ring gets the northern half if it starts at `[90, 20]`, or if it's run backward from
  `[0, 10]`. Of 300 random rings whose corners are opposite in pairs, 90 got the southern half.

**2. When one viewer's page fails, another who shares one of its fetches loses that fetch.**
- Input: new data, `UPSTREAM_LIMIT=2` and `UPSTREAM_PERIOD=1h`. The upstream answers `/6/31/20.png`
  with a 500 after 0.5 s, and `/6/31/21.png` with a good tile after 2 s. Save the harbour
  `[[4, 51.9], [4.2, 51.9], [4.1, 52]]`, and wait out the first second. Viewer A asks for its
  `/tiles/6?margin=1&limit=2`, and 0.3 s later viewer B asks for `/tiles/6/31/21`. Nobody hangs up.
- Right answer: 503 for A, and 200 for B from the one call for that tile. NOTES.md says that viewers
  who want the same new tile at once share one fetch, and that a call goes on if another tile fails
  its page. Its two exceptions, asking just as the fetch ends and a viewer who hangs up, don't apply.
- What it did: B waited for the tile to arrive, and then got 503 with `Retry-After: 3600`. Asking
  again at once gave 200 from the copy. With `UPSTREAM_LIMIT=100`, B got 200, but the upstream was
  called twice for `/6/31/21.png`. Each happened in 20 runs of 20. When `/6/31/20.png` is good, B
  gets 200 from the one call at either limit.

### For the owner to decide
README.md or NOTES.md allows each of these, or is silent on it. I saw each one, and it could hurt.
- **Wide boxes get another region, with no warning.** `[[-100, -40], [100, -40], [100, 40],
  [-100, 40]]` is the Pacific side. From pole to pole it's still the Pacific side, even with corners
  along the way at `[0, 90]` and `[0, -90]`. The whole world, drawn at 180 and 90 degrees with a
  corner in the middle of each side, is saved as a line, and has 8 of zoom 3's 64 tiles.
- **The eastern and western hemispheres can't be told apart.** `[[0, 90], [0, 0], [0, -90],
  [180, 0]]` is the eastern one, and the same ring from `[0, -90]` is the western one. NOTES.md has
  no rule for a ring through both poles whose sides are equally wide.
- **Some things that aren't pictures are served and kept as tiles.** An empty 200, and an HTML
  maintenance page with no content type, both came back as `image/png`, and then from their copies.
  A whole JPEG that's sent with no length always gives 503.
- **A pause can be lost.** A 429 with `Retry-After: 600` and damaged gzip paused calls for a second.
  So did one whose Retry-After was a date five minutes after its own Date header, from an upstream
  whose clock was ten minutes slow.
- **A mistaken pause stays.** `Retry-After: 999999999999` stops all new tiles, even after a restart.
- **A restored backup forgets calls.** At 2 calls an hour, the upstream got 4 within seconds.
- **Any stranger can delete regions, or crowd others out.** Behind 280 requests for new tiles, one
  more waited 28 s. With 128 MB of memory, 559 of the largest regions filled it, and the next got 503.
- **The two seconds aren't kept under load.** The costliest count that I built took 0.7 s alone, and
  up to 9.5 s with 40 at once. A small region's count and pages stayed prompt meanwhile.

### What I tried, and found right
- About 5,700 random rings at zooms 0 to 5, many on the poles, the seam or the prime meridian, and
  7,600 tiny ones at zooms 18 to 30, against separate models. That covered edges, insides, both
  fits, margins, paging and counts. The inside of a ring through both poles was only checked by hand.
- 25 costly regions of 10,000 corners, with margins 0, 1 and 8. Odd queries, names and numbers.
- 32 kinds of upstream reply, 17 forms of Retry-After, a slow upstream, an upstream URL with a path
  or a query, tiles of 1 MiB and a byte more, and 40 viewers at once.
- 12 stops and kills while busy, which kept the limit and every save and deletion. A repeated POST,
  a second service on the same data, data behind a link, and each data file cut short.
- Not tried: a failing disk, a power failure, or a change to the machine's clock.
