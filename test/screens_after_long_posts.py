#!/usr/bin/env python3
"""Has strangers write all that the built server lets them, and then reads every screen."""
import contextlib

from client import Refused, joined, running_server
from club import CONTENT, LARGEST_LETTER, advised, asked, checker
from floods import LONG_PROBLEM, edit_back_and_forth, sign_and_take_back, strangers

LONG_CONTENT = {**CONTENT, "text": LARGEST_LETTER * 10_000}


@contextlib.contextmanager
def until_refused():
    """Lets a flood end by being plainly refused. A failure of the server's doesn't count."""
    try:
        yield
    except Refused as refusal:
        if refusal.status != 403:
            raise


def check_screens():
    for reader in [ann, leader]:
        assert reader.call("board/list")["listings"]
        assert reader.call("board/list", search="scarf")["listings"]
        reader.call("desk/get")
        assert reader.call("thread/get", id=question_id)["cards"]


def flood_with_edits(author):
    posted = advised(author, question_id, LONG_CONTENT)
    with until_refused():
        edit_back_and_forth(author, posted, [LONG_CONTENT, {**LONG_CONTENT, "source": "The manual"}], 2_000)
    assert ann.call("history/entries", advice_id=posted.id)


def flood_with_signatures(signer):
    posted = advised(ann, question_id, LONG_CONTENT)
    sign_and_take_back(signer, posted, 2_000)
    assert ann.call("history/entries", advice_id=posted.id)


def flood_with_advice(author):
    with until_refused():
        for _ in range(3_000):
            advised(author, question_id, LONG_CONTENT)


def flood_with_questions(asker):
    with until_refused():
        for _ in range(600):
            asked(asker, LONG_PROBLEM)


with running_server() as leader:
    ann = joined("ann")
    question_id = asked(ann)
    crowd = strangers()

    # One stranger can't keep anyone else from answering.
    flood_with_advice(crowd[0])
    advised(leader, question_id)
    check_screens()

    flood_with_edits(crowd[1])
    flood_with_signatures(checker(leader, "checker"))
    for stranger in crowd:
        flood_with_advice(stranger)
        flood_with_questions(stranger)
    check_screens()
