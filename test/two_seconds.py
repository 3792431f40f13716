#!/usr/bin/env python3
"""Pages and counts of the costliest regions each come within two seconds, with a margin or without.

Pass `all` to try every zoom, and not just those that were slowest."""
import itertools
import json
import math
import random
import sys
import time

from support.harness import call, service

CORNERS = 10_000
rng = random.Random(1)


def zigzag(west, east):
    """Goes back and forth between the corners that these two functions return."""
    return [east() if i % 2 else west() for i in range(CORNERS)]


def near(middle, reach):
    return middle + rng.uniform(-reach, reach)


laps = [[i * 0.72, -80 + i * 0.032] for i in range(CORNERS // 2)]
petals = [corner for i in range(CORNERS // 2)
          for corner in ([near(180 + (-1) ** i * 45, 44), near(0, 80)], [0, 90])]

# Each has the zooms to try, and the deepest at which a shape count is promised.
regions = {
    # Every edge is in each of a page's columns, and those have only a tile or two.
    "thread": (zigzag(lambda: [-89, near(1, 1e-6)], lambda: [89, near(1, 1e-6)]), [8, 11, 20], 8),
    "slope": (zigzag(lambda: [-89, near(-1, 1e-3)], lambda: [89, near(1, 1e-3)]), [8, 11, 14], 8),
    "diagonal": (zigzag(lambda: [10, near(-5, 1e-4)], lambda: [30, near(5, 1e-4)]), [11, 15], 8),
    "scribble": ([[near(0, 180), near(0, 90)] for _ in range(CORNERS)], [8, 9, 30], 8),
    "hatching": (zigzag(lambda: [1, near(0, 80)], lambda: [1.0004, near(0, 80)]), [26, 27], 8),
    # These are cut into thousands of pieces, whose boxes end in different columns.
    "comb": (zigzag(lambda: [near(135, 44), near(0, 80)], lambda: [near(225, 44), near(0, 80)]),
             [8, 30], 8),
    "flower": (petals, [16, 20, 21, 30], 16),
    # The first crosses each meridian 20 times, and the second crosses none.
    "spiral": (laps + [[lon, lat + 1] for lon, lat in reversed(laps)], [16, 17], 16),
    "time zone": ([[0, 90], [116, 0], [0, -90], [-116, 0]], [16, 22, 23], 16),
    # At zoom 22 its own columns are just as many as can be counted, and a margin adds more.
    "widest": ([[0, 90], [64.373, 0], [0, -90], [-64.373, 0]], [22], 22),
    # Each column has many spans of rows, which are too far apart for a margin to join.
    "ladder": ([[1 + (i + 1) // 2 % 2 * 0.05, -80 + i * 0.016] for i in range(CORNERS)], [20], 20),
    "fence": ([[1 + (i + 1) // 2 % 2 * 12, -80 + i * 4] for i in range(40)], [20], 20),
    # Two spans in each of as many columns as can be counted.
    "bay": ([[0, 0], [0, 90], [42.9, 20], [0, 0], [42.9, -20], [0, -90]], [22], 22),
}


def cursor_at(lon, lat, zoom):
    """Returns the `from` for the tile that a corner is on."""
    x = (round(lon, 7) + 180) % 360 / 360
    y = (1 - math.asinh(math.tan(math.radians(round(lat, 7)))) / math.pi) / 2
    return f"{zoom}-{int(x * 2 ** zoom)}-{min(max(int(y * 2 ** zoom), 0), 2 ** zoom - 1)}"


def timed(what, path):
    began = time.monotonic()
    status, reply = call(path)
    seconds = time.monotonic() - began
    print(f"{what}: {status} in {seconds:.2f} s")
    assert seconds < 2, what
    return status, json.loads(reply)


with service(lambda _: None):
    for name, (polygon, zooms, promised) in regions.items():
        _, added = call("/regions", {"name": name, "polygon": polygon})
        path = "/regions/" + json.loads(added)["id"]

        # For most of these it's at the far end of the cover. A pole has no column of its own.
        far_corner = next(at for at in polygon[len(polygon) // 2 - 1:] if abs(at[1]) < 90)
        for zoom in range(31) if "all" in sys.argv else zooms:
            statuses = {}
            for fit, margin in itertools.product(["box", "shape"], [0, 1, 8]):
                what = f"{name} by {fit} at zoom {zoom} with margin {margin}"
                query = f"{zoom}?fit={fit}&margin={margin}"
                status, count = timed(f"{what}, count", f"{path}/count/{query}")
                assert status == 200 or (status == 422 and fit == "shape" and zoom > promised)
                assert status == statuses.setdefault(fit, status)

                cover = f"{path}/cover/{query}"
                status, page = timed(f"{what}, first page", cover)
                assert status == 200
                if "tiles" in count:
                    assert len(page["tiles"]) == min(count["tiles"], 1000)

                far = cursor_at(*far_corner, zoom)
                assert timed(f"{what}, later page", f"{cover}&from={far}")[0] == 200
