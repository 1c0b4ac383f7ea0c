#!/usr/bin/env python3
"""Has members pile up each kind of row that For you reads, and then opens it for each role.

Run it from an empty folder, with PROGRAM set to the built server and PORT to a free port."""
import pathlib
import sys

sys.path.insert(0, str(pathlib.Path(__file__).resolve().parent.parent / "test"))
from client import clear_data, running_server
from club import CONTENT, LARGEST_LETTER, advised, asked, checker, id_of, members, signed_advice
from floods import (
    CROWD, MOST_REPAIRS, advise_until_refused, at_once, edit_back_and_forth, object_often, open_desk,
    sign_and_take_back, start_most_repairs, strangers,
)

TRADES = ["wood", "fiberglass", "fabric", "cables", "metal", "canopy", "instruments"]


def counts():
    """Gives the header's count for the asker, the author, a checker and the leader."""
    return [open_desk(it)[1] for it in [ann, bo, cy, leader]]


def every_trade_and_many_checkers():
    for number in range(40):
        checker(leader, f"checker{number}", TRADES[number % 6])
    count = sum(at_once(advise_until_refused, [(it, "Rib", TRADES) for it in strangers()]))
    assert counts() == [0, 0, count, count]


def repairs_on_a_long_history():
    scarf = signed_advice(ann, bo, cy)
    at_once(start_most_repairs, [(it, scarf, f"{number}X") for number, it in enumerate(strangers())])
    sign_and_take_back(ed, scarf, 10_000)
    assert counts() == [0, 0, 0, 0]

    edit_back_and_forth(bo, scarf, [CONTENT, {**CONTENT, "trades": ["wood", "cables"]}], 9_000)
    object_often(ed, scarf, 300, "x")
    assert counts() == [0, 1, CROWD * MOST_REPAIRS, CROWD * MOST_REPAIRS]


def long_objections_on_one_question():
    question_id = asked(ann)
    pieces = [advised(author, question_id) for author in strangers(10) for _ in range(20)]
    at_once(object_often, [(ed, it, 70, LARGEST_LETTER * 2_000) for it in pieces])
    assert counts() == [0, 0, 0, 0]


def objections_whose_checker_has_left():
    pieces = [advised(bo, asked(ann)) for _ in range(25)]
    at_once(object_often, [(ed, it, 400, "x") for it in pieces])
    leader.call("people/set_disabled", id=id_of(leader, "ed"), is_disabled=True)
    assert counts() == [0, 25, 0, 25]


FLOODS = [
    every_trade_and_many_checkers,
    repairs_on_a_long_history,
    long_objections_on_one_question,
    objections_whose_checker_has_left,
]

for flood in FLOODS:
    if sys.argv[1:] and flood.__name__ not in sys.argv[1:]:
        continue
    print(flood.__name__)
    with running_server() as leader:
        ann, bo, cy, ed = members(leader)
        flood()
    clear_data()
