#!/usr/bin/env python3
# Tests what only real sockets and files show of the built program, $PROGRAM: the largest page, HTTPS,
# other ways to send a page or take the CSV, and a report that can't be written. It needs openssl.
import gzip
import http.server
import json
import os
import pathlib
import ssl
import subprocess
import threading

MAX_PAGE_BYTES = 366 * 24 * 60 * 256


def page(unit):
    readings = [{"time": "2020-06-01T00:00:00Z", "value": 0.1}]
    return json.dumps({"unit": unit, "interval_minutes": 60, "readings": readings}).encode()


def sized(body):
    return {"Content-Length": len(body)}, body


def zipped(body):
    headers, body = sized(gzip.compress(body, compresslevel=1))
    return {**headers, "Content-Encoding": "gzip"}, body


class Handler(http.server.BaseHTTPRequestHandler):
    def do_GET(self):
        headers, body = self.server.waves if self.path == "/waves/2020.json" else sized(page("m/s"))
        self.send_response(200)
        for name, value in headers.items():
            self.send_header(name, value)
        self.end_headers()
        try:
            self.wfile.write(body)
        except ConnectionError:
            pass  # The program hangs up on a page that's too large.

    def log_message(self, *_):
        pass


def serve(tls=None):
    server = http.server.ThreadingHTTPServer(("127.0.0.1", 0), Handler)
    if tls:
        server.socket = tls.wrap_socket(server.socket, server_side=True)
    server.url = f"{'https' if tls else 'http'}://127.0.0.1:{server.server_port}"
    threading.Thread(target=server.serve_forever, daemon=True).start()
    return server


def new_tls():
    """Makes a root certificate in root.pem, and returns a server's context that it has signed."""
    request = "openssl req -x509 -days 1 -nodes -newkey ec -pkeyopt ec_paramgen_curve:P-256"
    for options in [
        "-subj /CN=root -keyout root.key -out root.pem",
        "-subj /CN=server -keyout server.key -out server.pem -CA root.pem -CAkey root.key"
        " -addext subjectAltName=IP:127.0.0.1 -addext basicConstraints=CA:FALSE",
    ]:
        subprocess.run(f"{request} {options}".split(), check=True, capture_output=True)
    tls = ssl.SSLContext(ssl.PROTOCOL_TLS_SERVER)
    tls.load_cert_chain("server.pem", "server.key")
    return tls


plain_server = serve()
pathlib.Path("job.csv").write_text("task,minutes,max_wave_m,max_current_m_s,can_pause\nWeld,60,1.5,0.5,no\n")


def run(waves, stdout=subprocess.PIPE, csv_fd=None, server=plain_server):
    """Runs the program, with these headers and this body as the page of waves."""
    server.waves = waves
    env = {**os.environ, "WAVES_URL": f"{server.url}/waves", "CURRENTS_URL": f"{server.url}/currents"}
    command = [os.environ["PROGRAM"], "job.csv", "--years", "2020..2020", "--season", "06-01..06-01"]
    fds = [] if csv_fd is None else [csv_fd]
    command += [f"--csv=/dev/fd/{fd}" for fd in fds]
    return subprocess.run(command, env=env, stdout=stdout, stderr=subprocess.PIPE, text=True, pass_fds=fds)


plain = run(sized(page("m")))
assert plain.returncode == 0 and plain.stdout.startswith("The season is 1 June to 1 June.\nReplayed the job from 1 starting date, and 1 finished."), plain

# A page may be compressed, or end when its connection does.
largest = page("m").ljust(MAX_PAGE_BYTES)
for waves in [zipped(page("m")), ({}, page("m")), sized(largest)]:
    result = run(waves)
    assert (result.returncode, result.stdout) == (0, plain.stdout), result

# It can't be too large, even once it's unpacked, or cut short.
for waves in [sized(largest + b" "), zipped(largest + b" "), ({}, page("m")[:-1])]:
    result = run(waves)
    assert (result.returncode, result.stdout) == (3, ""), result
    assert result.stderr.splitlines()[-1].startswith("days-lost: can't get the waves for 2020: "), result

reader, writer = os.pipe()
os.close(reader)
result = run(sized(page("m")), stdout=writer)
assert result.returncode == 4 and result.stderr.startswith("days-lost: the report is incomplete: "), result

# The CSV may go down a pipe, as with `--csv >(gzip > replays.gz)`.
reader, writer = os.pipe()
result = run(sized(page("m")), csv_fd=writer)
os.close(writer)
assert (result.returncode, result.stdout) == (0, plain.stdout), result
assert os.read(reader, 4096).decode().splitlines()[1:] == ["2020-06-01,finished,60,60,0,0"]

# A file that the shell opened to add to, as with `--csv /dev/fd/3 3>> all.csv`, isn't wiped.
pathlib.Path("all.csv").write_text("earlier\n")
with open("all.csv", "a") as kept:
    result = run(sized(page("m")), csv_fd=kept.fileno())
assert (result.returncode, pathlib.Path("all.csv").read_text()) == (4, "earlier\n"), result

# An HTTPS server is refused until its root is trusted.
secure_server = serve(new_tls())
result = run(sized(page("m")), server=secure_server)
assert (result.returncode, result.stdout) == (3, "") and "isn't trusted" in result.stderr, result
os.environ["SSL_CERT_FILE"] = os.path.abspath("root.pem")

# Python's server closes without TLS's close_notify, so only the JSON shows that a page is whole.
for waves, expected in [
    (sized(page("m")), (0, plain.stdout)),
    (({}, page("m")), (0, plain.stdout)),
    (({}, page("m")[:-1]), (3, "")),
]:
    result = run(waves, server=secure_server)
    assert (result.returncode, result.stdout) == expected, result
