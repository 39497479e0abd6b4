#!/usr/bin/env python3
"""Fills a facility to its limits, and times the built server. Pass the server's path."""
import http.client, json, os, subprocess, sys, tempfile, time
from concurrent.futures import ThreadPoolExecutor

PORT, RUNS, WRITERS = 8391, 100_000, 20
FIELDS = {"density": "kg/m^3", "speed": "ft/s", "chord": "in", "viscosity": "Pa*s", "air": "degF"}
headers = {"content-type": "application/json"}


def connect():
    return http.client.HTTPConnection("127.0.0.1", PORT, timeout=120)


def call(method, path, body=None, status=None, connection=None):
    connection = connection or connect()
    connection.request(method, path, body and json.dumps(body), headers)
    reply = connection.getresponse()
    text = reply.read()
    assert reply.status == status if status else reply.status < 300, (path, reply.status, text)
    return json.loads(text)


def timed(what, work):
    began = time.time()
    result = work()
    print(f"{what}: {time.time() - began:.2f} s", flush=True)
    return result


def start(folder):
    settings = dict(PORT=str(PORT), DATA=folder, ADMIN_NAME="admin", ADMIN_PASSWORD="a long password")
    server = subprocess.Popen(
        [sys.argv[1]], env=os.environ | settings, stdout=subprocess.PIPE, stderr=subprocess.DEVNULL
    )
    server.stdout.readline()
    return server


def run(speed):
    readings = {name: {"value": 2, "unit": unit} for name, unit in FIELDS.items()}
    readings["speed"]["value"] = speed
    return {"label": f"at {speed}", "readings": readings}


def enter_share(first):
    connection = connect()
    for speed in range(first + 1, RUNS + 1, WRITERS):
        call("POST", "/facilities/south/runs", run(speed), connection=connection)


with tempfile.TemporaryDirectory() as folder:
    server = start(folder)
    try:
        login = call("POST", "/login", {"name": "admin", "password": "a long password"})
        headers["authorization"] = "Bearer " + login["token"]
        for facility in ["north", "south"]:
            call("POST", "/facilities", {"name": facility})
            call("PUT", f"/facilities/{facility}/people/admin", {"role": "lead"})
        for name, unit in FIELDS.items():
            call("POST", "/facilities/north/fields", {"name": name, "unit": unit})
        heavy = "+".join(["(air/air)^1.1"] * 71)
        for i in range(500):
            call("POST", "/facilities/south/formulas", {"name": f"f{i}", "expression": heavy})
        reference = call("POST", "/facilities/north/runs", run(1000))["id"]

        with ThreadPoolExecutor(WRITERS) as pool:
            timed(f"enter {RUNS} runs", lambda: list(pool.map(enter_share, range(WRITERS))))
        call("POST", "/facilities/south/runs", run(1), status=409)
        server.kill()
        server.wait()
        server = timed("restart", lambda: start(folder))

        def search(*groups):
            return call("POST", "/search", {"run": reference, "groups": groups, "limit": 200})["total"]

        assert timed("usual search", lambda: search("density*speed*chord/viscosity")) == 101
        assert timed("longest search", lambda: search("f0", "f1")) == RUNS
        extreme = ["+".join(["2^1e9/2^1e9"] * 60)] * 2
        assert timed("longest search, by the largest powers", lambda: search(*extreme)) == RUNS

        def match(*expressions):
            conditions = [{"expression": it, "tolerance": 0.05} for it in expressions]
            body = {"run": reference, "conditions": conditions, "show": [{"expression": "air"}] * 32}
            return call("POST", "/match", body | {"limit": 200})["total"]

        assert timed("usual match", lambda: match("density*speed*chord/viscosity", "air")) == 101
        assert timed("longest match", lambda: match(*["+".join(["(air/air)^1.1"] * 5)] * 32)) == RUNS
        assert timed("longest match, by the largest powers", lambda: match(*extreme)) == RUNS
        timed("a run with 500 formulas", lambda: call("GET", f"/runs/{reference}"))
        timed("a page of runs", lambda: call("GET", "/facilities/south/runs?limit=200"))
        with open(f"/proc/{server.pid}/status") as status:
            print(next(line for line in status if line.startswith("VmHWM")), end="")
    finally:
        server.kill()
        server.wait()
