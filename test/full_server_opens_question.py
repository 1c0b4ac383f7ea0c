#!/usr/bin/env python3
"""Has strangers crowd a small server and fill its memory, and then has a checker open a question and object."""
from client import clear_data, joined, running_server
from club import members, signed_advice, started
from floods import MOST_REPAIRS, advise_until_refused, fill, start_most_repairs, strangers


def start_repairs(posted):
    for name in ["x", "y"]:
        start_most_repairs(joined(name), posted, name)
    return 2 * MOST_REPAIRS


def give_advice(_posted):
    assert advise_until_refused(joined("x"), "Rib") >= 9_500
    return 0


def visit(member, question_id, repair_count):
    """Makes each call that the question's screen does, and gives the advice's standing."""
    member.call("account/me")
    member.call("desk/job_count")
    lists = member.call("repair_lists/on_question", question_id=question_id)
    assert sum(it["lines"]["count"] for it in lists) == repair_count
    [card] = member.call("thread/get", id=question_id)["cards"]
    assert card["may_object_in"] == ["wood"]
    return card["standing"]


for crowd_it in [start_repairs, give_advice]:
    with running_server(STET_MEMORY="128M") as leader:
        ann, bo, cy, ed = members(leader)
        crowd = strangers()
        scarf = signed_advice(ann, bo, cy)
        started(ann, scarf)
        repair_count = 1 + crowd_it(scarf)

        # A large request frees a little memory, which is then filled again.
        for _ in range(5):
            fill(crowd)
            assert visit(ed, scarf.question_id, repair_count) == "checked"

        fill(crowd)
        ed.call("objections/raise", seen=scarf.seen, trade="wood", reason="x" * 400)
        assert visit(ed, scarf.question_id, repair_count) == "objected"
    clear_data()
