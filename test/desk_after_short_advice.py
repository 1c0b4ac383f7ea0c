#!/usr/bin/env python3
"""Has 16 strangers use up their room on one-letter advice, and then opens For you."""
from client import running_server
from club import LARGEST_LETTER, members, signed_advice, started
from floods import CROWD, advise_until_refused, at_once, open_desk, strangers

with running_server() as leader:
    ann, bo, cy, ed = members(leader)
    crowd = strangers()
    waiting = sum(at_once(advise_until_refused, [(it, LARGEST_LETTER * 140) for it in crowd]))
    assert waiting == CROWD * 9_523

    scarf = signed_advice(ann, bo, cy)
    anns = started(ann, scarf)
    ed.call("objections/raise", seen=scarf.seen, trade="wood", reason="The scarf is short.")

    desk, count = open_desk(cy)
    assert [it["id"] for it in desk["repairs"]["shown"]] == [anns]
    assert len(desk["jobs"]) == 25 and count == 1 + waiting
    assert len(open_desk(crowd[0])[0]["questions"]) == 25
    assert open_desk(leader)[1] == 1
