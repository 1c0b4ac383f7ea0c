#!/usr/bin/env python3
"""Has strangers fill a small server's memory, and then has a checker object to advice with many repairs."""
from client import LARGEST_LETTER, Refused, joined, running_server, wood_checker

PROBLEM = {"title": "Cracked rib", "glider": "Ka 8b", "description": "It split."}
CONTENT = {"text": "Scarf it.", "trades": ["wood"], "source": ""}


def fill(crowd):
    """Asks long questions until the server has no room for another."""
    for stranger in crowd:
        try:
            for _ in range(500):
                stranger.call("questions/ask", problem={**PROBLEM, "description": LARGEST_LETTER * 5_000})
        except Refused as refusal:
            if refusal.status == 507:
                return
            if refusal.status != 403:
                raise
    raise SystemExit("The server never filled up.")


with running_server(STET_MEMORY="128M") as leader:
    bo, ed = joined("bo"), wood_checker(leader, "ed")
    question_id = bo.call("questions/ask", problem=PROBLEM)
    advice_id = bo.call("advice/give", question_id=question_id, seen=PROBLEM, content=CONTENT)
    seen = {"advice_id": advice_id, "number": 1}
    ed.call("signatures/sign", seen=seen, trade="wood")
    for number in range(1_000):
        bo.call("repairs/start", seen=seen, registration=f"D-{number}")

    fill([joined(f"stranger{number}") for number in range(16)])

    # The store's reserve is only for small changes, so a long reason wouldn't fit.
    ed.call("objections/raise", seen=seen, trade="wood", reason="Wrong glue.")
    assert bo.call("thread/get", id=question_id)["cards"][0]["standing"] == "objected"
    assert bo.call("desk/get")["repairs"]["count"] == 1_000
