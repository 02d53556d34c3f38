"""Two servers with made-up records, for trying the command. The numbers aren't measurements.

Usage: python3 demo/servers.py [PORT]. Waves are on PORT (8701), and currents on the next one.
"""
import datetime
import http.server
import json
import math
import random
import re
import sys
import threading

EPOCH = datetime.datetime(1970, 1, 1)


def first_minute(year):
    return (datetime.datetime(year, 1, 1) - EPOCH) // datetime.timedelta(minutes=1)


def waves(year, interval=180):
    """Yields (minute, metres). Storms last for days, winter is rougher, and the buoy has outages."""
    rng = random.Random(year)
    memory = math.exp(-interval / 2400)
    weather, silent_until = 0.0, -math.inf
    for minute in range(first_minute(year), first_minute(year + 1), interval):
        weather = memory * weather + math.sqrt(1 - memory**2) * rng.gauss(0, 1)
        winter = math.cos(2 * math.pi * (minute - first_minute(year)) / 525960)
        if rng.random() < interval / 400000:
            silent_until = minute + rng.uniform(180, 4000)
        height = round((1.9 + 0.6 * winter) * math.exp(0.45 * weather), 2)
        yield minute, None if minute < silent_until else height


def currents(year, interval=20):
    """Yields (minute, metres a second), from the tides of the moon and the sun."""
    for minute in range(first_minute(year), first_minute(year + 1), interval):
        flow = 0.65 * math.sin(2 * math.pi * minute / 745.2) + 0.2 * math.sin(2 * math.pi * minute / 720)
        yield minute, round(abs(flow), 2)


def serve(port, unit, interval, readings):
    """Serves readings(year, interval) as /YEAR.json, until the program ends."""

    class Handler(http.server.BaseHTTPRequestHandler):
        def do_GET(self):
            year = re.fullmatch(r"/([12]\d{3})\.json", self.path)
            if not year:
                return self.send_error(404)
            entries = [
                {"time": (EPOCH + datetime.timedelta(minutes=minute)).isoformat() + "Z", "value": value}
                for minute, value in readings(int(year[1]), interval)
            ]
            body = json.dumps({"unit": unit, "interval_minutes": interval, "readings": entries}).encode()
            self.send_response(200)
            self.send_header("Content-Length", str(len(body)))
            self.end_headers()
            self.wfile.write(body)

        def log_message(self, *_):
            pass

    server = http.server.ThreadingHTTPServer(("127.0.0.1", port), Handler)
    threading.Thread(target=server.serve_forever, daemon=True).start()
    return f"http://127.0.0.1:{server.server_port}"


if __name__ == "__main__":
    port = int(sys.argv[1]) if len(sys.argv) > 1 else 8701
    print("WAVES_URL=" + serve(port, "m", 180, waves))
    print("CURRENTS_URL=" + serve(port + 1, "m/s", 20, currents))
    print("These stop in ten minutes.", flush=True)
    threading.Event().wait(600)
