#!/usr/bin/env python3
"""Has strangers crowd a small server and fill its memory, and then has a checker open a question and object."""
import os
import shutil

from client import PROBLEM, advise_until_refused, fill, joined, running_server, wood_checker

CONTENT = {"text": "Scarf 1:15.", "trades": ["wood"], "source": ""}
REPAIRS_EACH = 10_000


def start_repairs(seen):
    for name in ["x", "y"]:
        stranger = joined(name)
        for number in range(REPAIRS_EACH):
            stranger.call("repairs/start", seen=seen, registration=f"{name}{number}")
    return 2 * REPAIRS_EACH


def give_advice(_seen):
    assert advise_until_refused(joined("x"), "Rib") >= 9_500
    return 0


def visit(member, question_id, repair_count):
    """Makes each call that the question's screen does, and gives the advice's standing."""
    member.call("account/me")
    member.call("desk/job_count")
    lists = member.call("repair_lists/on_question", question_id=question_id)
    assert sum(it["lines"]["count"] for it in lists) == repair_count
    [card] = member.call("thread/get", id=question_id)["cards"]
    assert card["may_object_in"] == ["wood"]
    return card["standing"]


for crowd_it in [start_repairs, give_advice]:
    with running_server(STET_MEMORY="128M") as leader:
        ann, bo, cy, ed = joined("ann"), joined("bo"), wood_checker(leader, "cy"), wood_checker(leader, "ed")
        crowd = [joined(f"stranger{number}") for number in range(16)]
        question_id = ann.call("questions/ask", problem=PROBLEM)
        advice_id = bo.call("advice/give", question_id=question_id, seen=PROBLEM, content=CONTENT)
        seen = {"advice_id": advice_id, "number": 1}
        cy.call("signatures/sign", seen=seen, trade="wood")
        ann.call("repairs/start", seen=seen, registration="D-1234")
        repair_count = 1 + crowd_it(seen)

        # A large request frees a little memory, which is then filled again.
        for _ in range(5):
            fill(crowd)
            assert visit(ed, question_id, repair_count) == "checked"

        fill(crowd)
        ed.call("objections/raise", seen=seen, trade="wood", reason="x" * 400)
        assert visit(ed, question_id, repair_count) == "objected"
    shutil.rmtree(os.environ.get("DATA", "data"))
