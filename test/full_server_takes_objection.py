#!/usr/bin/env python3
"""Has strangers fill a small server's memory, and then has a checker object to advice with any number of repairs."""
from client import alarm_mails, clear_data, running_server, wait_for
from club import CONTENT, checker, members, signed_advice, started
from floods import fill, strangers


def object_when_full(leader, registrations):
    ann, bo, cy, ed = members(leader)
    scarf = signed_advice(ann, bo, cy, {**CONTENT, "trades": ["wood", "fabric"]})
    checker(leader, "di", "fabric").call("signatures/sign", seen=scarf.seen, trade="fabric")
    for registration in registrations:
        started(ann, scarf, registration)

    fill(strangers())

    # The store's reserve is only for small changes, so the longest reason wouldn't fit.
    ed.call("objections/raise", seen=scarf.seen, trade="wood", reason="x" * 440)
    assert ann.call("thread/get", id=scarf.question_id)["cards"][0]["standing"] == "objected"
    assert ann.call("desk/get")["repairs"]["count"] == len(registrations)


for count in [0, 1, 30, 1_000]:
    registrations = [f"D-{number}" for number in range(count)]
    with running_server(STET_MEMORY="128M") as leader:
        object_when_full(leader, registrations)

    # Some of the mail may have found room already. The rest goes once there's more.
    owed = {(name, it) for name in ["ann", "leader"] for it in registrations} - set(alarm_mails())
    with running_server(STET_MEMORY="1G"):
        wait_for(lambda: owed <= set(alarm_mails()))
    clear_data()
