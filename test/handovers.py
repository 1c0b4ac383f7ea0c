#!/usr/bin/env python3
"""Has two strangers with the longest names hand a repair back and forth until their room is used up."""
import time

from client import LARGEST_LETTER, Refused, joined, running_server, wood_checker

PROBLEM = {"title": LARGEST_LETTER * 140, "glider": "Ka 8b", "description": "It split."}
CONTENT = {"text": "Scarf it.", "trades": ["wood"], "source": ""}
MOST_HANDOVERS = 19_998  # One of them has also started the repair.


def timed(member, name, **arguments):
    started = time.monotonic()
    result = member.call(name, **arguments)
    print(f"{name}: {(time.monotonic() - started) * 1000:.0f} ms")
    return result


with running_server() as leader:
    ann, cy, strangers = joined("ann"), wood_checker(leader, "cy"), [joined("x"), joined("y")]
    ids = {it["name"]: it["id"] for it in leader.call("people/list")}
    for name in "xy":
        leader.call("people/rename", id=ids[name], change={"was": name, "now": name + LARGEST_LETTER * 99})

    question_id = ann.call("questions/ask", problem=PROBLEM)
    advice_id = ann.call("advice/give", question_id=question_id, seen=PROBLEM, content=CONTENT)
    seen = {"advice_id": advice_id, "number": 1}
    cy.call("signatures/sign", seen=seen, trade="wood")
    anns = ann.call("repairs/start", seen=seen, registration="D-1234")
    ann.call("repairs/end", id=anns, outcome="finished", note="Done.")
    repair_id = strangers[0].call("repairs/start", seen=seen, registration="D-1234")

    for number in range(MOST_HANDOVERS):
        strangers[number % 2].call("handovers/add", id=repair_id, seen=number, to_id=ids["yx"[number % 2]])
    try:
        strangers[0].call("handovers/add", id=repair_id, seen=MOST_HANDOVERS, to_id=ids["y"])
    except Refused as refusal:
        assert refusal.status == 403
    else:
        raise SystemExit("A repair was handed over with no room.")

    assert len(timed(leader, "handovers/candidates", id=repair_id)) == 4
    timed(leader, "handovers/add", id=repair_id, seen=MOST_HANDOVERS, to_id=ids["ann"])
    timed(cy, "objections/raise", seen=seen, trade="wood", reason="Wrong glue.")
    assert [it["title"] for it in timed(ann, "desk/get")["repairs"]["shown"]] == [PROBLEM["title"]] * 2

    first, second = timed(ann, "aircraft/get", registration="D-1234")["repairs"]
    assert (first["repairer"], len(first["handovers"]), second["id"]) == ("ann", 1_000, anns)
    last = timed(ann, "aircraft/get", registration="D-1234", repair_id=repair_id, skipped=MOST_HANDOVERS)
    assert [it["to"] for it in last["repairs"][0]["handovers"]] == ["ann"]
    timed(ann, "repairs/end", id=repair_id, outcome="abandoned", note="Given up.")
