#!/usr/bin/env python3
"""Sends the largest polygons through each route, and fetches a full page of the largest tiles."""
import base64
import itertools
import json
import time

from support.harness import call, picture, service

CORNERS = 10_000
TILE = (picture("") + bytes(range(256)) * 4096)[:1 << 20]


def timed(what, path, body=None):
    began = time.monotonic()
    status, reply = call(path, body)
    print(f"{what}: {time.monotonic() - began:.2f} s, {len(reply)} bytes")
    assert status in (200, 201), (what, status, reply)
    return json.loads(reply)


def latitude(step):
    return -80 + 160 * step / CORNERS


# Every edge of the comb crosses the seam, and the spiral goes round the world thousands of times.
comb = [[-179.123456789012 if i % 2 else 179.123456789012, latitude(i)] for i in range(CORNERS - 3)]
comb += [[170, 80], [170, 0], [170, -80]]
outward = [[i * 179 % 360, latitude(2 * i)] for i in range(CORNERS // 2)]
spiral = outward + [[lon, lat + 0.001] for lon, lat in reversed(outward)]
coil = [[i * 179 % 360, latitude(i) / 2 + 45] for i in range(CORNERS)]

# Every tooth of the saw has a spike along the seam. The star's edges are nearly half circles.
saw = [[180 if i % 4 else 179 + i % 8 // 2, latitude(i - 2 if i % 4 == 3 else i)]
       for i in range(CORNERS)]
star = [[-179.9 if i % 2 else 0.5, latitude(i) * (-1) ** i] for i in range(CORNERS)]
polygons = {"comb": comb, "spiral": spiral, "coil": coil, "saw": saw, "star": star}

with service(lambda _: TILE, UPSTREAM_LIMIT="1000"):
    for name, polygon in polygons.items():
        added = timed(f"add the {name}", "/regions", {"name": name, "polygon": polygon})
        path = "/regions/" + added["id"]

        pieces = timed("its pieces", path)["pieces"]
        assert len(pieces) > 1
        for piece in pieces:
            west, _, east, _ = piece["geographic"]["bbox"]
            assert -180 <= west <= east <= min(west + 180, 180)

        for fit, margin in itertools.product(["box", "shape"], [0, 8]):
            query = f"fit={fit}&margin={margin}"
            tiles = timed(f"its cover with {query}", f"{path}/cover/30?{query}")["tiles"]
            assert len({(tile["x"], tile["y"]) for tile in tiles}) == 1000

            tiles = timed(f"its tiles with {query}", f"{path}/tiles/30?{query}&limit=32")["tiles"]
            assert [base64.b64decode(tile["image"]["data"]) for tile in tiles] == [TILE] * 32
