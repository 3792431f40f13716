"""Runs the built service against a tile server on the loopback address."""
import contextlib
import http.server
import json
import os
import subprocess
import threading
import urllib.error
import urllib.request


def picture(path):
    """It begins as a PNG does, and then says which tile it is."""
    return b"\x89PNG\r\n\x1a\n" + path.encode()


def recording_tiles(calls):
    """Returns a `tile_at` that has every tile, and adds each path that it's asked for to `calls`."""

    def tile_at(path):
        calls.append(path)
        return picture(path)

    return tile_at


def call(path, body=None):
    """Returns the status and the body of the service's response."""
    data = None if body is None else json.dumps(body).encode()
    request = urllib.request.Request(
        os.environ["URL"] + path, data, {"content-type": "application/json"})
    try:
        with urllib.request.urlopen(request, timeout=60) as response:
            return response.status, response.read()
    except urllib.error.HTTPError as refusal:
        return refusal.code, refusal.read()


@contextlib.contextmanager
def service(tile_at, **settings):
    """`tile_at` is given a path, and returns a tile's bytes, or None to drop the connection."""

    class Upstream(http.server.BaseHTTPRequestHandler):
        protocol_version = "HTTP/1.1"

        def do_GET(self):
            tile = tile_at(self.path)
            if tile is None:
                self.close_connection = True
                return
            self.send_response(200)
            self.send_header("content-length", str(len(tile)))
            self.end_headers()
            self.wfile.write(tile)

        def log_message(self, *_):
            pass

    upstream = http.server.ThreadingHTTPServer(("127.0.0.1", 0), Upstream)
    threading.Thread(target=upstream.serve_forever, daemon=True).start()
    settings["UPSTREAM_URL"] = f"http://127.0.0.1:{upstream.server_port}"
    with subprocess.Popen(
        [os.environ["PROGRAM"]], env={**os.environ, **settings}, stdout=subprocess.PIPE
    ) as program:
        try:
            assert program.stdout.readline().startswith(b"ready"), "the service didn't start"
            yield program
        finally:
            program.terminate()
            upstream.shutdown()
