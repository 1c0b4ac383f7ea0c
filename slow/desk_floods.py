#!/usr/bin/env python3
"""Has members pile up each kind of row that For you reads, and then opens it for each role.

Run it from an empty folder, with PROGRAM set to the built server and PORT to a free port."""
import pathlib
import shutil
import sys

sys.path.insert(0, str(pathlib.Path(__file__).resolve().parent.parent / "test"))
from client import (
    LARGEST_LETTER, PROBLEM, advise_until_refused, at_once, checker, joined, open_desk, running_server, wood_checker,
)

TRADES = ["wood", "fiberglass", "fabric", "cables", "metal", "canopy", "instruments"]
CONTENT = {"text": "Scarf 1:15.", "trades": ["wood"], "source": ""}
CROWD = 16


def strangers(count):
    return [joined(f"stranger{number}") for number in range(count)]


def give(author, question_id):
    advice_id = author.call("advice/give", question_id=question_id, seen=PROBLEM, content=CONTENT)
    return {"advice_id": advice_id, "number": 1}


def start_repairs(stranger, prefix, seen):
    for number in range(10_000):
        stranger.call("repairs/start", seen=seen, registration=f"{prefix}X{number}")


def object_often(seen, times, reason):
    for _ in range(times):
        ed.call("objections/raise", seen=seen, trade="wood", reason=reason)


def counts():
    """Gives the header's count for the asker, the author, a checker and the leader."""
    return [open_desk(it)[1] for it in [ann, bo, cy, leader]]


def every_trade_and_many_checkers():
    for number in range(40):
        checker(leader, f"checker{number}", TRADES[number % 6])
    count = sum(at_once(advise_until_refused, [(it, "Rib", TRADES) for it in strangers(CROWD)]))
    assert counts() == [0, 0, count, count]


def repairs_on_a_long_history():
    seen = give(bo, ann.call("questions/ask", problem=PROBLEM))
    cy.call("signatures/sign", seen=seen, trade="wood")
    at_once(start_repairs, [(it, number, seen) for number, it in enumerate(strangers(CROWD))])
    for _ in range(10_000):
        ed.call("signatures/sign", seen=seen, trade="wood")
        ed.call("signatures/take_back", id=seen["advice_id"], trade="wood")
    assert counts() == [0, 0, 0, 0]

    versions = [CONTENT, {**CONTENT, "trades": ["wood", "cables"]}]
    for n in range(9_000):
        bo.call("advice/revise", id=seen["advice_id"], change={"was": versions[n % 2], "now": versions[1 - n % 2]})
    object_often(seen, 300, "x")
    assert counts() == [0, 1, CROWD * 10_000, CROWD * 10_000]


def long_objections_on_one_question():
    question_id = ann.call("questions/ask", problem=PROBLEM)
    pieces = [give(author, question_id) for author in strangers(10) for _ in range(20)]
    at_once(object_often, [(seen, 70, LARGEST_LETTER * 2_000) for seen in pieces])
    assert counts() == [0, 0, 0, 0]


def objections_whose_checker_has_left():
    pieces = [give(bo, ann.call("questions/ask", problem=PROBLEM)) for _ in range(25)]
    at_once(object_often, [(seen, 400, "x") for seen in pieces])
    [eds] = [it["id"] for it in leader.call("people/list") if it["name"] == "ed"]
    leader.call("people/set_disabled", id=eds, is_disabled=True)
    assert counts() == [0, 25, 0, 25]


FLOODS = [
    every_trade_and_many_checkers,
    repairs_on_a_long_history,
    long_objections_on_one_question,
    objections_whose_checker_has_left,
]

for flood in FLOODS:
    if sys.argv[1:] and flood.__name__ not in sys.argv[1:]:
        continue
    print(flood.__name__)
    with running_server() as leader:
        ann, bo, cy, ed = joined("ann"), joined("bo"), wood_checker(leader, "cy"), wood_checker(leader, "ed")
        flood()
    shutil.rmtree("data")
