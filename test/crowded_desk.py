#!/usr/bin/env python3
"""Has members write all that they can of what For you reads, and then opens it."""
import json
import multiprocessing
import time

from client import LARGEST_LETTER, PROBLEM, advise_until_refused, joined, running_server, wood_checker

CONTENT = {"text": "Scarf 1:15.", "trades": ["wood"], "source": ""}
CROWD = 16


def at_once(work, arguments):
    with multiprocessing.get_context("fork").Pool(8) as pool:
        return pool.starmap(work, arguments)


def open_desk(member):
    """Gives what For you is sent and the header's count, which have to be small and come soon."""
    started = time.monotonic()
    desk, count = member.call("desk/get"), member.call("desk/job_count")
    seconds, size = time.monotonic() - started, len(json.dumps(desk, ensure_ascii=False).encode())
    print(f"For you: {count} waiting, {size} bytes, {seconds:.2f} s")
    assert seconds < 8 and size < 200_000
    return desk, count


def checked_advice():
    question_id = ann.call("questions/ask", problem=PROBLEM)
    advice_id = bo.call("advice/give", question_id=question_id, seen=PROBLEM, content=CONTENT)
    seen = {"advice_id": advice_id, "number": 1}
    cy.call("signatures/sign", seen=seen, trade="wood")
    return seen


def check_short_advice():
    crowd = [joined(f"adviser{number}") for number in range(CROWD)]
    waiting = sum(at_once(advise_until_refused, [(it, LARGEST_LETTER * 140) for it in crowd]))
    assert waiting == CROWD * 9_523
    seen = checked_advice()
    anns = ann.call("repairs/start", seen=seen, registration="D-1234")
    ed.call("objections/raise", seen=seen, trade="wood", reason="The scarf is short.")

    desk, count = open_desk(cy)
    assert [it["id"] for it in desk["repairs"]["shown"]] == [anns]
    assert len(desk["jobs"]) == 25 and count == 1 + waiting
    assert len(open_desk(crowd[0])[0]["questions"]) == 25


with running_server() as leader:
    ann, bo, cy, ed = joined("ann"), joined("bo"), wood_checker(leader, "cy"), wood_checker(leader, "ed")
    check_short_advice()
