"""Ways for members to pile up rows, and what For you has to do once they have."""
import json
import multiprocessing
import time

from client import Refused, joined
from club import CONTENT, LARGEST_LETTER, PROBLEM, advised, asked, started

# Between them, this many can send more than one request's memory could hold.
CROWD = 16

LONG_PROBLEM = {**PROBLEM, "description": LARGEST_LETTER * 5_000}

# This many use up one member's room.
MOST_REPAIRS = 10_000


def strangers(count=CROWD):
    return [joined(f"stranger{number}") for number in range(count)]


def at_once(work, arguments):
    with multiprocessing.get_context("fork").Pool(8) as pool:
        return pool.starmap(work, arguments)


def fill(crowd):
    """Asks long questions until the server has no room for another."""
    for stranger in crowd:
        try:
            for _ in range(500):
                asked(stranger, LONG_PROBLEM)
        except Refused as refusal:
            if refusal.status == 507:
                return
            if refusal.status != 403:
                raise
    raise SystemExit("The server never filled up.")


def advise_until_refused(stranger, title, trades=("wood",)):
    """Uses up their room on one-letter advice to questions of their own, and gives the count of pieces."""
    problem, content, count = {**PROBLEM, "title": title}, {**CONTENT, "text": "x", "trades": trades}, 0
    try:
        while True:
            question_id = asked(stranger, problem)
            for _ in range(20):
                advised(stranger, question_id, content, problem)
                count += 1
    except Refused as refusal:
        assert refusal.status == 403
        return count


def start_most_repairs(stranger, posted, prefix):
    """Uses up their room on repairs, each to an aircraft of its own."""
    for number in range(MOST_REPAIRS):
        started(stranger, posted, f"{prefix}{number}")


def edit_back_and_forth(author, posted, versions, times):
    """The advice has to read as the first of the two versions."""
    for number in range(times):
        change = {"was": versions[number % 2], "now": versions[1 - number % 2]}
        author.call("advice/revise", id=posted.id, change=change)


def sign_and_take_back(signer, posted, times):
    for _ in range(times):
        signer.call("signatures/sign", seen=posted.seen, trade="wood")
        signer.call("signatures/take_back", id=posted.id, trade="wood")


def object_often(objector, posted, times, reason):
    for _ in range(times):
        objector.call("objections/raise", seen=posted.seen, trade="wood", reason=reason)


def open_desk(member):
    """Gives what For you is sent and the header's count, which have to be small and come soon."""
    began = time.monotonic()
    desk, count = member.call("desk/get"), member.call("desk/job_count")
    seconds, size = time.monotonic() - began, len(json.dumps(desk, ensure_ascii=False).encode())
    print(f"For you: {count} waiting, {size} bytes, {seconds:.2f} s")
    assert seconds < 8 and size < 200_000
    return desk, count
