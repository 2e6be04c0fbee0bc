#!/usr/bin/env python3
"""Fills the built server with a large factory's cutters, restarts it, and checks the answers."""
import time
from concurrent.futures import ThreadPoolExecutor

from support.server import call, signed_in_to_server

CUTTERS, TYPES, RUNS_EACH = 500, 25, 10


def take(cookie, cutter):
    call("floor/take_out", cookie, id=cutter)
    return call("history/of_cutter", cookie, id=cutter)["cutter"]["loan"]["job_id"]


def put_back_sharp(cookie, cutter, gears):
    job = take(cookie, cutter)
    call("floor/put_back_sharp", cookie, id=cutter, job_id=job, gears=gears, note="n" * 300)


def add_used_cutter(cookie, number, type_name, lengths):
    details = {
        "number": f"H-{number}",
        "type_name": type_name,
        "starting_thickness": 14,
        "minimum_thickness": 10,
    }
    cutter = call("register/add", cookie, details=details)
    for gears in lengths:
        job = take(cookie, cutter)
        call("floor/hand_in", cookie, id=cutter, job_id=job, gears=gears, note="")
        call("toolroom/sharpen", cookie, id=cutter, run_id=job, ground=0.3, was_damaged=False)


def add_hob(cookie, number):
    add_used_cutter(cookie, number, f"Hob {number % TYPES}", [100] * RUNS_EACH)


def add_shaper(cookie, number):
    first = number * RUNS_EACH + 1
    add_used_cutter(cookie, CUTTERS + number, "Shaper", range(first, first + RUNS_EACH))


def timed(name, cookie, **arguments):
    start = time.monotonic()
    result = call(name, cookie, **arguments)
    print(f"{name}: {1000 * (time.monotonic() - start):.0f} ms")
    return result


with signed_in_to_server() as cookie, ThreadPoolExecutor(8) as pool:
    list(pool.map(lambda number: add_hob(cookie, number), range(CUTTERS)))

# Each cutter has 1 mm to spare, which is 3 sharpenings, and so 4 runs of 100 gears.
with signed_in_to_server() as cookie:
    assert timed("cabinet/list", cookie)["gears_left"] == CUTTERS * 400
    assert sum(it["gears_left"] for it in timed("stock/by_type", cookie)) == CUTTERS * 400
    chart = timed("wear/report", cookie, type_name="Hob 3")["chart"]
    assert len(chart["points"]) == CUTTERS // TYPES * RUNS_EACH

# Every cutter is then part used, and one has a long edge of jobs of a single gear.
with signed_in_to_server() as cookie, ThreadPoolExecutor(8) as pool:
    ids = [it["id"] for it in call("cabinet/list", cookie)["cutters"]]
    list(pool.map(lambda cutter: put_back_sharp(cookie, cutter, 30), ids))
    for _ in range(200):
        put_back_sharp(cookie, ids[-1], 1)
    assert timed("cabinet/list", cookie)["gears_left"] == (CUTTERS - 1) * 370 + 300
    part_used = timed("cabinet/bench", cookie)["part_used"]
    assert [it["id"] for it in part_used] == ids[-1:] + ids[:-1]

    edge = part_used[0]["edge"]
    change = {"was": 30, "now": 999_800}
    timed("corrections/recount", cookie, id=ids[-1], job_id=edge["jobs"][0]["id"], change=change)
    seen = {"id": ids[-1], "run_id": edge["id"], "gears": 1_000_000}
    timed("toolroom/call_in", cookie, seen=seen)
    timed("toolroom/sharpen", cookie, id=ids[-1], run_id=edge["id"], ground=0.3, was_damaged=False)
    run = timed("history/of_cutter", cookie, id=ids[-1])["runs"][-1]
    assert (run["gears"], len(run["jobs"])) == (1_000_000, 201)

# One type has a run of every length from 1 to 5,000, which gives the most splits to choose from.
with signed_in_to_server() as cookie, ThreadPoolExecutor(8) as pool:
    list(pool.map(lambda number: add_shaper(cookie, number), range(CUTTERS)))
    chart = timed("wear/report", cookie, type_name="Shaper")["chart"]
    assert len(chart["points"]) == CUTTERS * RUNS_EACH
    groups = [(it["shortest"], it["longest"], it["runs"]) for it in chart["bands"]]
    assert groups == [(1, 1666, 1666), (1667, 3333, 1667), (3334, 5000, 1667)], groups
    assert timed("wear/cheapest_runs", cookie, type_name="Shaper") is None

    # A swap chooses among all 500 of them. They tie until their numbers, and H-500 comes first.
    ids = {it["number"]: it["id"] for it in call("cabinet/list", cookie)["cutters"]}
    dull = ids["H-999"]
    job = take(cookie, dull)
    swapped = timed("floor/swap", cookie, id=dull, job_id=job, gears=1_000_000, note="n" * 300)
    assert swapped == {"id": ids["H-500"], "number": "H-500"}, swapped

    # A new number is compared with all 1,000, and so is one that an edit gives.
    details = call("history/of_cutter", cookie, id=dull)["details"]
    longest = details | {"number": "W\u200b" * 12, "type_name": "W\u200b" * 30}
    added = timed("register/add", cookie, details=longest)
    assert call("history/of_cutter", cookie, id=added)["details"]["number"] == "W" * 12
    change = {"was": details, "now": details | {"number": "W" * 24, "minimum_thickness": 12}}
    agreed = {"thickness": 11, "minimum": 12}
    timed("register/update", cookie, id=dull, change=change, agreed=agreed)
    run = call("history/of_cutter", cookie, id=dull)["runs"][0]
    change = {"was": run["grinding"], "now": run["grinding"] | {"ground": 0.2}}
    timed("corrections/correct_run", cookie, id=dull, run_id=run["id"], change=change)
    assert call("history/of_cutter", cookie, id=dull)["cutter"]["thickness"] == 11.1
