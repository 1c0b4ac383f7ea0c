#!/usr/bin/env python3
"""Has a stranger start all the repairs that they can, with no mail set up, and then raises alarms.

It needs the build that `--thorough` makes, since a development build prints its mail if none is set up."""
from client import expect_refusal, joined, running_server, timed
from club import CONTENT, LARGEST_LETTER, members, signed_advice, started
from floods import MOST_REPAIRS

LONGEST_CONTENT = {**CONTENT, "text": LARGEST_LETTER * 10_000, "source": LARGEST_LETTER * 200}
LONGEST_NOTE = LARGEST_LETTER * 2_000
EDITS = 1_000


def use_up_room(stranger):
    """Puts half of the repairs on Ann's aircraft, and each of the rest on one of its own."""
    for number in range(MOST_REPAIRS // 2):
        started(stranger, scarf, f"X{number:011}")
        repair_id = started(stranger, scarf)
        stranger.call("repairs/end", id=repair_id, outcome="finished", note=LONGEST_NOTE)
    expect_refusal(403, stranger, "repairs/start", seen=scarf.seen, registration="D-1234")


def edit_often():
    was = LONGEST_CONTENT
    for number in range(EDITS):
        now = {**CONTENT, "text": f"Scarf 1:{number}."}
        bo.call("advice/revise", id=scarf.id, change={"was": was, "now": now})
        was = now


def check_screens(alarm_count):
    """Returns the record of Ann's repair."""
    other_jobs = cy.call("desk/get")["jobs"]
    assert timed(cy, "desk/job_count") == MOST_REPAIRS + 1 + len(other_jobs)
    assert [it["id"] for it in timed(ann, "desk/get")["repairs"]["shown"]] == [anns]
    assert timed(leader, "desk/get")["repairs"]["count"] == MOST_REPAIRS + 1
    lists = timed(ann, "repair_lists/on_question", question_id=scarf.question_id)
    assert lists[0]["lines"]["count"] == MOST_REPAIRS + 1
    assert len(timed(ann, "aircraft/list")) == MOST_REPAIRS // 2 + 1
    assert timed(ann, "aircraft/get", registration="D-1234")["count"] == MOST_REPAIRS // 2 + 1
    [record] = timed(ann, "aircraft/get", registration="D-1234", repair_id=anns)["repairs"]
    assert record["content"] == LONGEST_CONTENT and len(record["entries"]) == alarm_count
    return record


# Joining needs mail.
with running_server() as leader:
    ann, bo, cy, _ = members(leader)
    stranger = joined("stranger")

with running_server(SMTP=None) as leader:
    scarf = signed_advice(ann, bo, cy, LONGEST_CONTENT)
    anns = started(ann, scarf)
    timed(ann, "repairs/end", id=anns, outcome="finished", note=LONGEST_NOTE)
    use_up_room(stranger)

    timed(cy, "objections/raise", seen=scarf.seen, trade="wood", reason=LONGEST_NOTE)
    check_screens(alarm_count=1)
    edit_often()
    latest_alarm = check_screens(alarm_count=1 + EDITS)["latest_alarm"]

    timed(cy, "clearances/clear", id=anns, seen=latest_alarm, trade="wood", note=LONGEST_NOTE)
    assert ann.call("desk/job_count") == 0

with open("server.log") as log:
    assert "mail can't be sent" in log.read()
