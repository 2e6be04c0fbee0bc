#!/usr/bin/env python3
"""Opens data that was saved before a run could have several jobs, and goes on working with it.

old_data/ has that release's data folder, and its replies for the wear chart and for two cutters'
screens. H-1 is out and has a corrected run, and H-2 is waiting with a corrected count. A pace
depends on the date, so src/upgrade.tests checks that.
"""
import json
import subprocess
from pathlib import Path

from support.server import call, signed_in_to_server

GIVEN = Path(__file__).parent / "old_data"
OLD = json.loads((GIVEN / "replies.json").read_text())
out, waiting = (screen["cutter"] for screen in OLD["screens"])


def screen_of(cookie, cutter):
    return call("history/of_cutter", cookie, id=cutter["id"])


def jobs_in(run):
    return [(job["operator"], job["gears"], job["note"]) for job in run["jobs"]]


def check_unchanged(was, now):
    for name in ["details", "gears_cut", "log"]:
        assert now[name] == was[name], name
    for name in ["status", "thickness", "sharpenings_left", "gears_left", "is_borrowed"]:
        assert now["cutter"][name] == was["cutter"][name], name
    assert len(now["runs"]) == len(was["runs"])
    for old, new in zip(was["runs"], now["runs"]):
        assert jobs_in(new) == [(old["operator"], old["figures"]["gears"], old["note"])]
        assert {"gears": new["gears"], **new["grinding"]} == old["figures"]
        assert (new["thickness"], new["sharpened_at"]) == (old["thickness"], old["sharpened_at"])


subprocess.run(["tar", "-xzf", GIVEN / "data.tar.gz"], check=True)
with signed_in_to_server() as cookie:
    assert call("wear/report", cookie, type_name="Hob") == OLD["wear"]
    for was in OLD["screens"]:
        check_unchanged(was, screen_of(cookie, was["cutter"]))

    call("floor/put_back_sharp", cookie, id=out["id"], job_id=out["run"]["id"], gears=30, note="")
    cutter, run = waiting["id"], waiting["run"]["id"]
    call("corrections/recount", cookie, id=cutter, job_id=run, change={"was": 80, "now": 85})
    call("toolroom/sharpen", cookie, id=cutter, run_id=run, ground=0.2, was_damaged=False)

with signed_in_to_server() as cookie:
    part_used = screen_of(cookie, out)["cutter"]
    assert (part_used["status"], part_used["gears_left"]) == ("ready", 1_650)
    sharpened = screen_of(cookie, waiting)
    assert (sharpened["cutter"]["status"], sharpened["cutter"]["thickness"]) == ("ready", 13.5)
    assert jobs_in(sharpened["runs"][-1]) == [("Toolroom lead", 85, "Chipped")]
