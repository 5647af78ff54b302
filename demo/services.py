"""Stands in for both satellite services while it runs a command, with a made-up three days of fire.

    python3 demo/services.py COMMAND...
"""
import contextlib
import datetime
import http.server
import json
import os
import subprocess
import sys
import threading
import urllib.parse

NOW = datetime.datetime.now(datetime.timezone.utc).replace(minute=0, second=0, microsecond=0)


def place(east, north):
    """The [lon, lat] of a point so many meters from the middle of the demo's district."""
    return [-73 + east / 88_805, -37 + north / 111_195]


def square(east, north, half):
    return [place(east + x * half, north + y * half) for x, y in [(-1, -1), (1, -1), (1, 1), (-1, 1)]]


def publish(feeds, service, hours_ago, cells, clouds=()):
    time = (NOW - datetime.timedelta(hours=hours_ago)).isoformat()
    feeds.setdefault(f"/{service}/passes", []).append(
        {"time": time, "hot_cells": len(cells), "swath": square(0, 0, 300_000), "clouds": list(clouds)}
    )
    for cell in cells:
        lon, lat = place(*cell)
        feeds.setdefault(f"/{service}/detections", []).append({"time": time, "lat": lat, "lon": lon})


@contextlib.contextmanager
def serving(feeds, page_size, port=0):
    """Serves the feeds on the loopback address, and yields the environment that leads to them."""

    class Handler(http.server.BaseHTTPRequestHandler):
        def do_GET(self):
            url = urllib.parse.urlparse(self.path)
            items = feeds.get(url.path, [])
            start = int(urllib.parse.parse_qs(url.query).get("after", ["0"])[0])
            end = min(start + page_size, len(items))
            body = json.dumps({"items": items[start:end], "next": str(end), "more": end < len(items)})
            self.send_response(200)
            self.send_header("Content-Length", str(len(body)))
            self.end_headers()
            self.wfile.write(body.encode())

        def log_message(self, *_):
            pass

    with http.server.ThreadingHTTPServer(("127.0.0.1", port), Handler) as server:
        threading.Thread(target=server.serve_forever, daemon=True).start()
        url = f"http://127.0.0.1:{server.server_port}"
        try:
            yield {**os.environ, "FINE_URL": f"{url}/fine", "COARSE_URL": f"{url}/coarse"}
        finally:
            server.shutdown()


def story():
    """One fire has gone out, one is under cloud, and one is running northeast. The mill is always hot."""
    mill, cloud = (-20_000, 0), square(20_000, -25_000, 15_000)
    feeds = {}
    publish(feeds, "fine", 64, [mill, (-9000, 15_000)])
    publish(feeds, "fine", 52, [mill, (14_000, -18_000)])
    publish(feeds, "fine", 40, [mill, (14_000, -18_000), (14_375, -18_375), (0, 0)])
    publish(feeds, "fine", 28, [mill, (0, 0), (375, 0), (375, 375)], [cloud])
    publish(feeds, "coarse", 18, [(900, 900)], [cloud])
    publish(feeds, "fine", 16, [mill, (750, 750), (1125, 750), (1125, 1125)], [cloud])
    publish(feeds, "fine", 4, [mill, (1500, 1500), (1875, 1500), (1875, 1875)], [cloud])
    return feeds


if __name__ == "__main__":
    with serving(story(), page_size=5) as environment:
        sys.exit(subprocess.run(sys.argv[1:], env=environment).returncode)
