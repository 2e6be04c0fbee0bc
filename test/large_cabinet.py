#!/usr/bin/env python3
"""Fills the built server with a large factory's cutters, restarts it, and checks the answers."""
import http.client
import json
import os
import subprocess
import time
import uuid
from concurrent.futures import ThreadPoolExecutor
from contextlib import contextmanager

CUTTERS, TYPES, RUNS_EACH = 500, 25, 10
PORT = int(os.environ["PORT"])
LEAD = {"email": "lead@example.com", "password": "a-long-password"}


def call(name, cookie="", **arguments):
    connection = http.client.HTTPConnection("127.0.0.1", PORT, timeout=60)
    headers = {
        "Content-Type": "application/json",
        "Origin": f"http://127.0.0.1:{PORT}",
        "Cookie": cookie,
        "Idempotency-Key": str(uuid.uuid4()),
    }
    connection.request("POST", f"/_calls/{name}", json.dumps(arguments), headers)
    reply = connection.getresponse()
    body = reply.read()
    connection.close()
    assert reply.status < 300, f"{name}: {reply.status} {body}"
    if name == "account/sign_in":
        return reply.getheader("Set-Cookie").split(";")[0]
    return json.loads(body) if body else None


@contextmanager
def signed_in_to_server():
    settings = {"ADMIN_EMAIL": LEAD["email"], "ADMIN_PASSWORD": LEAD["password"]}
    with open("server.log", "a") as log:
        server = subprocess.Popen([os.environ["PROGRAM"]], env=os.environ | settings, stderr=log)
    try:
        yield sign_in_once_started()
    finally:
        server.terminate()
        server.wait()


def sign_in_once_started():
    for _ in range(600):
        try:
            return call("account/sign_in", **LEAD)
        except ConnectionError:
            time.sleep(0.1)
    raise TimeoutError("the server didn't start")


def add_used_cutter(cookie, number, type_name, lengths):
    details = {
        "number": f"H-{number}",
        "type_name": type_name,
        "starting_thickness": 14,
        "minimum_thickness": 10,
    }
    cutter = call("register/add", cookie, details=details)
    for gears in lengths:
        call("floor/take_out", cookie, id=cutter)
        run = call("history/of_cutter", cookie, id=cutter)["cutter"]["loan"]["job_id"]
        call("floor/hand_in", cookie, id=cutter, job_id=run, gears=gears, note="")
        call("toolroom/sharpen", cookie, id=cutter, run_id=run, ground=0.3, was_damaged=False)


def add_hob(cookie, number):
    add_used_cutter(cookie, number, f"Hob {number % TYPES}", [100] * RUNS_EACH)


def add_shaper(cookie, number):
    first = number * RUNS_EACH + 1
    add_used_cutter(cookie, CUTTERS + number, "Shaper", range(first, first + RUNS_EACH))


def timed(name, cookie, **arguments):
    start = time.monotonic()
    result = call(name, cookie, **arguments)
    print(f"{name}: {1000 * (time.monotonic() - start):.0f} ms")
    return result


with signed_in_to_server() as cookie, ThreadPoolExecutor(8) as pool:
    list(pool.map(lambda number: add_hob(cookie, number), range(CUTTERS)))

# Each cutter has 1 mm to spare, which is 3 sharpenings, and so 4 runs of 100 gears.
with signed_in_to_server() as cookie:
    assert timed("cabinet/list", cookie)["gears_left"] == CUTTERS * 400
    assert sum(it["gears_left"] for it in timed("stock/by_type", cookie)) == CUTTERS * 400
    chart = timed("wear/report", cookie, type_name="Hob 3")["chart"]
    assert len(chart["points"]) == CUTTERS // TYPES * RUNS_EACH

# One type has a run of every length from 1 to 5,000, which gives the most splits to choose from.
with signed_in_to_server() as cookie, ThreadPoolExecutor(8) as pool:
    list(pool.map(lambda number: add_shaper(cookie, number), range(CUTTERS)))
    chart = timed("wear/report", cookie, type_name="Shaper")["chart"]
    assert len(chart["points"]) == CUTTERS * RUNS_EACH
    groups = [(it["shortest"], it["longest"], it["runs"]) for it in chart["bands"]]
    assert groups == [(1, 1666, 1666), (1667, 3333, 1667), (3334, 5000, 1667)], groups
    assert timed("wear/cheapest_runs", cookie, type_name="Shaper") is None
