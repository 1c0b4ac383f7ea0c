#!/usr/bin/env python3
"""Has two strangers with the longest names hand a repair back and forth until their room is used up."""
from client import expect_refusal, joined, running_server, timed
from club import LARGEST_LETTER, PROBLEM, checker, id_of, signed_advice, started

LONGEST_TITLE = LARGEST_LETTER * 140
MOST_HANDOVERS = 19_998  # One of them has also started the repair.

with running_server() as leader:
    ann, cy, strangers = joined("ann"), checker(leader, "cy"), [joined("x"), joined("y")]
    ids = {name: id_of(leader, name) for name in ["ann", "x", "y"]}
    for name in "xy":
        leader.call("people/rename", id=ids[name], change={"was": name, "now": name + LARGEST_LETTER * 99})

    scarf = signed_advice(ann, ann, cy, problem={**PROBLEM, "title": LONGEST_TITLE})
    anns = started(ann, scarf)
    ann.call("repairs/end", id=anns, outcome="finished", note="Done.")
    repair_id = started(strangers[0], scarf)

    for number in range(MOST_HANDOVERS):
        strangers[number % 2].call("handovers/add", id=repair_id, seen=number, to_id=ids["yx"[number % 2]])
    expect_refusal(403, strangers[0], "handovers/add", id=repair_id, seen=MOST_HANDOVERS, to_id=ids["y"])

    assert len(timed(leader, "handovers/candidates", id=repair_id)) == 4
    timed(leader, "handovers/add", id=repair_id, seen=MOST_HANDOVERS, to_id=ids["ann"])
    timed(cy, "objections/raise", seen=scarf.seen, trade="wood", reason="Wrong glue.")
    assert [it["title"] for it in timed(ann, "desk/get")["repairs"]["shown"]] == [LONGEST_TITLE] * 2

    first, second = timed(ann, "aircraft/get", registration="D-1234")["repairs"]
    assert (first["repairer"], len(first["handovers"]), second["id"]) == ("ann", 1_000, anns)
    last = timed(ann, "aircraft/get", registration="D-1234", repair_id=repair_id, skipped=MOST_HANDOVERS)
    assert [it["to"] for it in last["repairs"][0]["handovers"]] == ["ann"]
    timed(ann, "repairs/end", id=repair_id, outcome="abandoned", note="Given up.")
