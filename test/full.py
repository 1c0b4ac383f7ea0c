#!/usr/bin/env python3
"""Has strangers fill a small server's memory, and then has a checker object to advice with any number of repairs."""
import os
import shutil

from client import PROBLEM, alarm_mails, checker, fill, joined, running_server, wait_for

CONTENT = {"text": "Scarf 1:15.", "trades": ["wood", "fabric"], "source": ""}


def object_when_full(leader, registrations):
    ann, bo, ed = joined("ann"), joined("bo"), checker(leader, "ed", "wood")
    question_id = ann.call("questions/ask", problem=PROBLEM)
    advice_id = bo.call("advice/give", question_id=question_id, seen=PROBLEM, content=CONTENT)
    seen = {"advice_id": advice_id, "number": 1}
    for name, trade in [("cy", "wood"), ("di", "fabric")]:
        checker(leader, name, trade).call("signatures/sign", seen=seen, trade=trade)
    for registration in registrations:
        ann.call("repairs/start", seen=seen, registration=registration)

    fill([joined(f"stranger{number}") for number in range(16)])

    # The store's reserve is only for small changes, so the longest reason wouldn't fit.
    ed.call("objections/raise", seen=seen, trade="wood", reason="x" * 440)
    assert ann.call("thread/get", id=question_id)["cards"][0]["standing"] == "objected"
    assert ann.call("desk/get")["repairs"]["count"] == len(registrations)


for count in [0, 1, 30, 1_000]:
    registrations = [f"D-{number}" for number in range(count)]
    with running_server(STET_MEMORY="128M") as leader:
        object_when_full(leader, registrations)

    # Some of the mail may have found room already. The rest goes once there's more.
    owed = {(name, it) for name in ["ann", "leader"] for it in registrations} - set(alarm_mails())
    with running_server(STET_MEMORY="1G"):
        wait_for(lambda: owed <= set(alarm_mails()))
    shutil.rmtree(os.environ.get("DATA", "data"))
