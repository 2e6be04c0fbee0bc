#!/usr/bin/env python3
"""Opens data that was saved before invisible characters were dropped, and goes on working with it.

old_data/twins.tar.gz is that release's data folder, with the three cutters in SAVED.
"""
import subprocess
from pathlib import Path

from support.server import call, signed_in_to_server

SAVED = ["H-1", "H-1\u200b", "H-2\u200b"]


def ids_by_number(cookie):
    return {it["number"]: it["id"] for it in call("cabinet/list", cookie)["cutters"]}


def is_taken(name, cookie, **arguments):
    try:
        call(name, cookie, **arguments)
    except AssertionError as refusal:
        return "Another cutter already has that number." in str(refusal)
    return False


subprocess.run(["tar", "-xzf", Path(__file__).parent / "old_data/twins.tar.gz"], check=True)
with signed_in_to_server() as cookie:
    ids = ids_by_number(cookie)
    assert sorted(ids) == SAVED, ids
    for cutter in ids.values():
        call("floor/take_out", cookie, id=cutter)
        job = call("history/of_cutter", cookie, id=cutter)["cutter"]["loan"]["job_id"]
        call("floor/hand_in", cookie, id=cutter, job_id=job, gears=100, note="")
        left = call("toolroom/sharpen", cookie, id=cutter, run_id=job, ground=0.5, was_damaged=False)
        assert left == 11.5, left

    old = ids["H-2\u200b"]
    details = call("history/of_cutter", cookie, id=old)["details"]
    assert is_taken("register/add", cookie, details=details | {"number": "H-2"})
    call("register/update", cookie, id=old, change={"was": details, "now": details})

with signed_in_to_server() as cookie:
    assert sorted(ids_by_number(cookie)) == ["H-1", "H-1\u200b", "H-2"]
