#!/usr/bin/env python3
"""Sends the built server the largest inputs that it allows, and then ten years' worth of questions."""
import json

from client import expect_refusal, joined, running_server, timed
from club import CONTENT, LARGEST_LETTER, advised, asked, checker
from floods import object_often

MAX_PHOTO_BYTES = 15_000_000
QUESTIONS = 1_000
OBJECTIONS_EACH = 70


def ask_and_answer(problem, content):
    return advised(leader, asked(leader, problem), content, problem).question_id


def check_longest_texts():
    letter = LARGEST_LETTER
    problem = {"title": letter * 140, "glider": letter * 60, "description": letter * 5_000}
    content = {"text": letter * 10_000, "trades": ["wood"], "source": letter * 200}
    question_id = ask_and_answer(problem, content)

    # An edit sends both the old text and the new one.
    edited = {**content, "trades": ["wood", "fabric"]}
    advice_id = leader.call("thread/get", id=question_id)["cards"][0]["id"]
    leader.call("advice/revise", id=advice_id, change={"was": content, "now": edited})
    assert leader.call("thread/get", id=question_id)["cards"][0]["content"] == edited
    return question_id


def check_largest_photo(question_id):
    photo = b"\xff\xd8\xff\xda\x00\x02".ljust(MAX_PHOTO_BYTES - 2, b"\x07") + b"\xff\xd9"
    arguments = json.dumps({"question_id": question_id, "photo": 1}).encode()
    body = b"\r\n".join([
        b"--part", b'Content-Disposition: form-data; name="arguments"', b"", arguments,
        b"--part", b'Content-Disposition: form-data; name="photo"; filename="a.jpg"', b"", photo,
        b"--part--",
    ])
    leader.request("POST", "/_calls/photos/add", body, "multipart/form-data; boundary=part")
    photo_id = leader.call("thread/get", id=question_id)["photos"][0]["id"]
    assert leader.request("GET", f"/photos/{question_id}/{photo_id}") == photo


def check_full_board():
    for number in range(QUESTIONS):
        problem = {"title": f"Rib {number}", "glider": "Ka 8b", "description": "Gerissen. " * 100}
        ask_and_answer(problem, {"text": "Schäften. " * 200, "trades": ["wood", "fabric"]})

    assert timed(leader, "board/list")["tallies"][0]["count"] == QUESTIONS + 1
    assert len(timed(leader, "board/list", search="schaften rib 999")["listings"]) == 1

    # There are no checkers, so the leader is told about each piece of advice.
    assert timed(leader, "desk/job_count") == QUESTIONS + 1


def check_longest_name():
    name = "\N{MUSICAL SYMBOL EIGHTH NOTE}" * 100  # Each is three letters when names are compared.
    leader.call("people/invite", name=name, email="first@example.com", role="member")
    expect_refusal(400, leader, "people/invite", name=name, email="second@example.com", role="member")


def check_most_warnings():
    """Has a checker go past their room with objections, to an author who has all 20 answers."""
    bo, cy = joined("bo"), checker(leader, "cy")
    question_id, content = asked(bo), {**CONTENT, "text": LARGEST_LETTER * 10_000}
    opposed = [advised(bo, question_id, content) for _ in range(19)]
    for posted in opposed:
        object_often(cy, posted, OBJECTIONS_EACH, LARGEST_LETTER * 2_000)
    last = advised(bo, question_id, content)

    for card in timed(leader, "thread/get", id=question_id)["cards"]:
        assert card["warns_of"] == [it.id for it in opposed if it.id != card["id"]]
        assert len(card["objections"]) == (0 if card["id"] == last.id else OBJECTIONS_EACH)
    jobs = cy.call("desk/get")["jobs"]
    assert [job["advice_id"] for job in jobs if job["duty"] == "compare"] == [last.id]


with running_server() as leader:
    check_largest_photo(check_longest_texts())
    check_full_board()
    check_longest_name()
    check_most_warnings()
