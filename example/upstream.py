#!/usr/bin/env python3
"""A stand-in tile server for README.md's example. Each of its tiles is a square of one colour."""
import http.server
import struct
import zlib

SIDE = 256


def chunk(kind, data):
    return struct.pack(">I", len(data)) + kind + data + struct.pack(">I", zlib.crc32(kind + data))


def png_of(colour):
    header = struct.pack(">IIBBBBB", SIDE, SIDE, 8, 2, 0, 0, 0)  # 8 bits each of red, green and blue
    rows = (b"\0" + colour * SIDE) * SIDE
    return (b"\x89PNG\r\n\x1a\n" + chunk(b"IHDR", header) + chunk(b"IDAT", zlib.compress(rows))
            + chunk(b"IEND", b""))


class Tiles(http.server.BaseHTTPRequestHandler):
    def do_GET(self):
        tile = png_of(zlib.crc32(self.path.encode()).to_bytes(4, "big")[:3])
        self.send_response(200)
        self.send_header("content-type", "image/png")
        self.send_header("content-length", str(len(tile)))
        self.end_headers()
        self.wfile.write(tile)


http.server.ThreadingHTTPServer(("127.0.0.1", 9000), Tiles).serve_forever()
