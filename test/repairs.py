#!/usr/bin/env python3
"""Has a stranger start all the repairs that they can, with no mail set up, and then raises alarms."""
import time

from client import LARGEST_LETTER, Refused, joined, running_server, wood_checker

PROBLEM = {"title": "Cracked rib", "glider": "Ka 8b", "description": "It split."}
CONTENT = {"text": LARGEST_LETTER * 10_000, "trades": ["wood"], "source": LARGEST_LETTER * 200}
LONGEST_NOTE = LARGEST_LETTER * 2_000
MOST_REPAIRS = 10_000
EDITS = 1_000


def timed(member, name, **arguments):
    started = time.monotonic()
    result = member.call(name, **arguments)
    print(f"{name}: {(time.monotonic() - started) * 1000:.0f} ms")
    return result


def use_up_room(stranger):
    """Puts half of the repairs on Ann's aircraft, and each of the rest on one of its own."""
    for number in range(MOST_REPAIRS // 2):
        stranger.call("repairs/start", seen=seen, registration=f"X{number:011}")
        repair_id = stranger.call("repairs/start", seen=seen, registration="D-1234")
        stranger.call("repairs/end", id=repair_id, outcome="finished", note=LONGEST_NOTE)
    try:
        stranger.call("repairs/start", seen=seen, registration="D-1234")
    except Refused as refusal:
        assert refusal.status == 403
    else:
        raise SystemExit("A repair was started with no room.")


def edit_often():
    was = CONTENT
    for number in range(EDITS):
        now = {"text": f"Scarf 1:{number}.", "trades": ["wood"], "source": ""}
        bo.call("advice/revise", id=seen["advice_id"], change={"was": was, "now": now})
        was = now


def check_screens(alarm_count):
    """Returns the record of Ann's repair."""
    other_jobs = cy.call("desk/get")["jobs"]
    assert timed(cy, "desk/job_count") == MOST_REPAIRS + 1 + len(other_jobs)
    assert [it["id"] for it in timed(ann, "desk/get")["repairs"]["shown"]] == [anns]
    assert timed(leader, "desk/get")["repairs"]["count"] == MOST_REPAIRS + 1
    lists = timed(ann, "repair_lists/on_question", question_id=question_id)
    assert lists[0]["lines"]["count"] == MOST_REPAIRS + 1
    assert len(timed(ann, "aircraft/list")) == MOST_REPAIRS // 2 + 1
    assert timed(ann, "aircraft/get", registration="D-1234")["count"] == MOST_REPAIRS // 2 + 1
    [record] = timed(ann, "aircraft/get", registration="D-1234", repair_id=anns)["repairs"]
    assert record["content"] == CONTENT and len(record["entries"]) == alarm_count
    return record


# Joining needs mail.
with running_server() as leader:
    ann, bo, stranger, cy = joined("ann"), joined("bo"), joined("stranger"), wood_checker(leader, "cy")

with running_server(SMTP=None) as leader:
    question_id = ann.call("questions/ask", problem=PROBLEM)
    advice_id = bo.call("advice/give", question_id=question_id, seen=PROBLEM, content=CONTENT)
    seen = {"advice_id": advice_id, "number": 1}
    cy.call("signatures/sign", seen=seen, trade="wood")
    anns = ann.call("repairs/start", seen=seen, registration="D-1234")
    timed(ann, "repairs/end", id=anns, outcome="finished", note=LONGEST_NOTE)
    use_up_room(stranger)

    timed(cy, "objections/raise", seen=seen, trade="wood", reason=LONGEST_NOTE)
    check_screens(alarm_count=1)
    edit_often()
    latest_alarm = check_screens(alarm_count=1 + EDITS)["latest_alarm"]

    timed(cy, "clearances/clear", id=anns, seen=latest_alarm, trade="wood", note=LONGEST_NOTE)
    assert ann.call("desk/job_count") == 0

with open("server.log") as log:
    assert "mail can't be sent" in log.read()
