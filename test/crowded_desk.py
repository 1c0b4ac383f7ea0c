#!/usr/bin/env python3
"""Has 16 strangers use up their room on one-letter advice, and then opens For you."""
from client import LARGEST_LETTER, PROBLEM, advise_until_refused, at_once, joined, open_desk, running_server, wood_checker

CONTENT = {"text": "Scarf 1:15.", "trades": ["wood"], "source": ""}
CROWD = 16

with running_server() as leader:
    ann, bo, cy, ed = joined("ann"), joined("bo"), wood_checker(leader, "cy"), wood_checker(leader, "ed")
    crowd = [joined(f"stranger{number}") for number in range(CROWD)]
    waiting = sum(at_once(advise_until_refused, [(it, LARGEST_LETTER * 140) for it in crowd]))
    assert waiting == CROWD * 9_523

    question_id = ann.call("questions/ask", problem=PROBLEM)
    advice_id = bo.call("advice/give", question_id=question_id, seen=PROBLEM, content=CONTENT)
    seen = {"advice_id": advice_id, "number": 1}
    cy.call("signatures/sign", seen=seen, trade="wood")
    anns = ann.call("repairs/start", seen=seen, registration="D-1234")
    ed.call("objections/raise", seen=seen, trade="wood", reason="The scarf is short.")

    desk, count = open_desk(cy)
    assert [it["id"] for it in desk["repairs"]["shown"]] == [anns]
    assert len(desk["jobs"]) == 25 and count == 1 + waiting
    assert len(open_desk(crowd[0])[0]["questions"]) == 25
    assert open_desk(leader)[1] == 1
