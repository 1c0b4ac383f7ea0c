#!/usr/bin/env python3
"""Has strangers write all that the built server lets them, and then reads every screen."""
from client import LARGEST_LETTER, Refused, joined, running_server, wood_checker

PROBLEM = {"title": "Cracked rib", "glider": "Ka 8b", "description": "It split."}
LONG_PROBLEM = {**PROBLEM, "description": LARGEST_LETTER * 5_000}
CONTENT = {"text": "Scarf it.", "trades": ["wood"], "source": ""}
LONG_CONTENT = {**CONTENT, "text": LARGEST_LETTER * 10_000}

# Between them, they have to send more than one request's memory could hold.
CROWD = 16


def flood(times, send):
    """Sends until it's done, or is plainly refused. A failure of the server's doesn't count."""
    try:
        for number in range(times):
            send(number)
    except Refused as refusal:
        if refusal.status != 403:
            raise


def check_screens():
    for reader in [ann, leader]:
        assert reader.call("board/list")["listings"]
        assert reader.call("board/list", search="scarf")["listings"]
        reader.call("desk/get")
        assert reader.call("thread/get", id=question_id)["cards"]


def give(author, content):
    return author.call("advice/give", question_id=question_id, seen=PROBLEM, content=content)


def flood_with_edits(author):
    versions = [LONG_CONTENT, {**LONG_CONTENT, "source": "The manual"}]
    advice_id = give(author, versions[0])
    flood(2_000, lambda n: author.call(
        "advice/revise", id=advice_id, change={"was": versions[n % 2], "now": versions[1 - n % 2]}
    ))
    assert ann.call("history/entries", advice_id=advice_id)


def flood_with_signatures(checker):
    advice_id = give(ann, LONG_CONTENT)
    for _ in range(2_000):
        checker.call("signatures/sign", seen={"advice_id": advice_id, "number": 1}, trade="wood")
        checker.call("signatures/take_back", id=advice_id, trade="wood")
    assert ann.call("history/entries", advice_id=advice_id)


def flood_with_advice(author):
    flood(3_000, lambda _: give(author, LONG_CONTENT))


def flood_with_questions(asker):
    flood(600, lambda _: asker.call("questions/ask", problem=LONG_PROBLEM))


with running_server() as leader:
    ann = joined("ann")
    question_id = ann.call("questions/ask", problem=PROBLEM)
    crowd = [joined(f"stranger{number}") for number in range(CROWD)]

    # One stranger can't keep anyone else from answering.
    flood_with_advice(crowd[0])
    give(leader, CONTENT)
    check_screens()

    flood_with_edits(crowd[1])
    flood_with_signatures(wood_checker(leader, "checker"))
    for stranger in crowd:
        flood_with_advice(stranger)
        flood_with_questions(stranger)
    check_screens()
