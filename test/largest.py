#!/usr/bin/env python3
"""Sends the built server the largest inputs that it allows, and then ten years' worth of questions."""
import http.client
import json
import os
import subprocess
import time
import uuid

PORT = int(os.environ["PORT"])
LEADER = {"email": "leader@example.com", "password": "a-long-password"}
MAX_PHOTO_BYTES = 15_000_000
QUESTIONS = 1_000
cookie = ""


def request(method, path, body=None, content_type="application/json"):
    global cookie
    connection = http.client.HTTPConnection("127.0.0.1", PORT, timeout=60)
    headers = {"content-type": content_type, "cookie": cookie, "idempotency-key": str(uuid.uuid4())}
    connection.request(method, path, body, headers)
    reply = connection.getresponse()
    cookie = reply.getheader("set-cookie", cookie).split(";")[0]
    content = reply.read()
    connection.close()
    assert reply.status == 200, (path, reply.status, content[:300])
    return content


def call(name, **arguments):
    return json.loads(request("POST", f"/_calls/{name}", json.dumps(arguments)))


def ask_and_answer(problem, content):
    question_id = call("questions/ask", problem=problem)
    call("advice/give", question_id=question_id, seen=problem, content=content)
    return question_id


def check_longest_texts():
    letter = "\N{SMALL AIRPLANE}"  # This takes four bytes.
    problem = {"title": letter * 140, "glider": letter * 60, "description": letter * 5_000}
    content = {"text": letter * 10_000, "trades": ["wood"], "source": letter * 200}
    question_id = ask_and_answer(problem, content)

    # An edit sends both the old text and the new one.
    edited = {**content, "trades": ["wood", "fabric"]}
    advice_id = call("thread/get", id=question_id)["cards"][0]["id"]
    call("advice/revise", id=advice_id, change={"was": content, "now": edited})
    assert call("thread/get", id=question_id)["cards"][0]["content"] == edited
    return question_id


def check_largest_photo(question_id):
    photo = b"\xff\xd8\xff\xda\x00\x02".ljust(MAX_PHOTO_BYTES - 2, b"\x07") + b"\xff\xd9"
    arguments = json.dumps({"question_id": question_id, "photo": 1}).encode()
    body = b"\r\n".join([
        b"--part", b'Content-Disposition: form-data; name="arguments"', b"", arguments,
        b"--part", b'Content-Disposition: form-data; name="photo"; filename="a.jpg"', b"", photo,
        b"--part--",
    ])
    request("POST", "/_calls/photos/add", body, "multipart/form-data; boundary=part")
    photo_id = call("thread/get", id=question_id)["photos"][0]["id"]
    assert request("GET", f"/photos/{question_id}/{photo_id}") == photo


def timed(name, **arguments):
    started = time.monotonic()
    result = call(name, **arguments)
    print(f"{name} {arguments}: {(time.monotonic() - started) * 1000:.0f} ms")
    return result


def check_full_board():
    for number in range(QUESTIONS):
        problem = {"title": f"Rib {number}", "glider": "Ka 8b", "description": "Gerissen. " * 100}
        ask_and_answer(problem, {"text": "Schäften. " * 200, "trades": ["wood", "fabric"]})

    assert timed("board/list")["tallies"][0]["count"] == QUESTIONS + 1
    assert len(timed("board/list", search="schaften rib 999")["listings"]) == 1

    # There are no checkers, so the leader is told about each piece of advice.
    assert timed("desk/job_count") == QUESTIONS + 1


def wait_until_ready():
    for _ in range(300):
        try:
            return request("GET", "/healthz")
        except OSError:
            time.sleep(0.1)
    raise SystemExit("The server didn't start.")


settings = {"ADMIN_EMAIL": LEADER["email"], "ADMIN_PASSWORD": LEADER["password"]}
with open("server.log", "w") as log:
    server = subprocess.Popen([os.environ["PROGRAM"]], env={**os.environ, **settings}, stderr=log)
try:
    wait_until_ready()
    call("account/sign_in", **LEADER)
    check_largest_photo(check_longest_texts())
    check_full_board()
finally:
    server.terminate()
    server.wait()
