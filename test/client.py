"""Starts the built server for a script, and calls it as the page would."""
import contextlib
import http.client
import json
import multiprocessing
import os
import re
import subprocess
import time
import uuid

PORT = int(os.environ["PORT"])
LEADER = {"email": "leader@example.com", "password": "a-long-password"}
LARGEST_LETTER = "\N{SMALL AIRPLANE}"  # This takes four bytes.
PROBLEM = {"title": "Cracked rib", "glider": "Ka 8b", "description": "It split."}


class Refused(Exception):
    def __init__(self, path, status, content):
        super().__init__(path, status, content[:300])
        self.status = status


class Client:
    """One person's browser."""

    def __init__(self):
        self.cookie = ""

    def request(self, method, path, body=None, content_type="application/json"):
        connection = http.client.HTTPConnection("127.0.0.1", PORT, timeout=60)
        key = str(uuid.uuid4())
        headers = {"content-type": content_type, "cookie": self.cookie, "idempotency-key": key}
        connection.request(method, path, body, headers)
        reply = connection.getresponse()
        self.cookie = reply.getheader("set-cookie", self.cookie).split(";")[0]
        content = reply.read()
        connection.close()
        if reply.status != 200:
            raise Refused(path, reply.status, content)
        return content

    def call(self, export, /, **arguments):
        return json.loads(self.request("POST", f"/_calls/{export}", json.dumps(arguments)))


def joined(name):
    """Gives a new member, whose code to join is read from the server's log."""
    member = Client()
    account = {"name": name, "email": f"{name}@example.com", "password": "a-long-password"}
    member.call("account/join", **account, code=None)
    for _ in range(300):
        with open("server.log") as log:
            mail = re.search(rf'to "{account["email"]}".*? mail:   (\S+)', log.read(), re.DOTALL)
        if mail:
            member.call("account/join", **account, code=mail[1])
            return member
        time.sleep(0.1)
    raise SystemExit("No code was mailed.")


def wood_checker(leader, name):
    return checker(leader, name, "wood")


def checker(leader, name, trade):
    """Gives a new member, whom the leader has qualified for the trade."""
    member = joined(name)
    person_id = next(it["id"] for it in leader.call("people/list") if it["name"] == name)
    qualified = {"was": None, "now": {"last_day": None, "basis": ""}}
    leader.call("qualifications/set", person_id=person_id, trade=trade, change=qualified)
    return member


def fill(crowd):
    """Asks long questions until the server has no room for another."""
    for stranger in crowd:
        try:
            for _ in range(500):
                stranger.call("questions/ask", problem={**PROBLEM, "description": LARGEST_LETTER * 5_000})
        except Refused as refusal:
            if refusal.status == 507:
                return
            if refusal.status != 403:
                raise
    raise SystemExit("The server never filled up.")


def advise_until_refused(stranger, title, trades=("wood",)):
    """Uses up their room on one-letter advice to questions of their own, and gives the count of pieces."""
    problem, count = {**PROBLEM, "title": title}, 0
    content = {"text": "x", "trades": trades, "source": ""}
    try:
        while True:
            question_id = stranger.call("questions/ask", problem=problem)
            for _ in range(20):
                stranger.call("advice/give", question_id=question_id, seen=problem, content=content)
                count += 1
    except Refused as refusal:
        assert refusal.status == 403
        return count


def at_once(work, arguments):
    with multiprocessing.get_context("fork").Pool(8) as pool:
        return pool.starmap(work, arguments)


def open_desk(member):
    """Gives what For you is sent and the header's count, which have to be small and come soon."""
    started = time.monotonic()
    desk, count = member.call("desk/get"), member.call("desk/job_count")
    seconds, size = time.monotonic() - started, len(json.dumps(desk, ensure_ascii=False).encode())
    print(f"For you: {count} waiting, {size} bytes, {seconds:.2f} s")
    assert seconds < 8 and size < 200_000
    return desk, count


def alarm_mails():
    """Gives the mailbox and the registration of each mail about a doubt in the server's log."""
    with open("server.log") as log:
        return re.findall(r'to "(\w+)@example.com"[^\n]*A repair on (\S+) is in doubt', log.read())


def wait_for(is_done):
    for _ in range(600):
        if is_done():
            return
        time.sleep(0.1)
    raise SystemExit("It didn't happen within a minute.")


def wait_until_ready():
    for _ in range(300):
        try:
            return Client().request("GET", "/healthz")
        except OSError:
            time.sleep(0.1)
    raise SystemExit("The server didn't start.")


@contextlib.contextmanager
def running_server(**settings):
    """Gives the first leader, who is signed in. A setting of None is left unset."""
    usual = {"ADMIN_EMAIL": LEADER["email"], "ADMIN_PASSWORD": LEADER["password"], "SMTP": "log"}
    settings = {name: value for name, value in (usual | settings).items() if value is not None}
    with open("server.log", "w") as log:
        server = subprocess.Popen([os.environ["PROGRAM"]], env={**os.environ, **settings}, stderr=log)
    try:
        wait_until_ready()
        leader = Client()
        leader.call("account/sign_in", **LEADER)
        yield leader
    finally:
        server.terminate()
        server.wait()
