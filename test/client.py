"""Starts the built server for a script, and calls it as the page would."""
import contextlib
import http.client
import json
import os
import re
import shutil
import subprocess
import time
import uuid

PORT = int(os.environ["PORT"])
PASSWORD = "a-long-password"
DATA = "data"


class Refused(Exception):
    def __init__(self, path, status, content):
        super().__init__(path, status, content[:300])
        self.status = status


class Client:
    """One person's browser."""

    def __init__(self):
        self.cookie = ""

    def request(self, method, path, body=None, content_type="application/json"):
        connection = http.client.HTTPConnection("127.0.0.1", PORT, timeout=60)
        key = str(uuid.uuid4())
        headers = {"content-type": content_type, "cookie": self.cookie, "idempotency-key": key}
        connection.request(method, path, body, headers)
        reply = connection.getresponse()
        self.cookie = reply.getheader("set-cookie", self.cookie).split(";")[0]
        content = reply.read()
        connection.close()
        if reply.status != 200:
            raise Refused(path, reply.status, content)
        return content

    def call(self, export, /, **arguments):
        return json.loads(self.request("POST", f"/_calls/{export}", json.dumps(arguments)))


def joined(name):
    """Gives a new member, whose code to join is read from the server's log."""
    member = Client()
    account = {"name": name, "email": f"{name}@example.com", "password": PASSWORD}
    member.call("account/join", **account, code=None)
    for _ in range(300):
        with open("server.log") as log:
            mail = re.search(rf'to "{account["email"]}".*? mail:   (\S+)', log.read(), re.DOTALL)
        if mail:
            member.call("account/join", **account, code=mail[1])
            return member
        time.sleep(0.1)
    raise SystemExit("No code was mailed.")


def signed_in(name):
    member = Client()
    member.call("account/sign_in", email=f"{name}@example.com", password=PASSWORD)
    return member


def timed(member, export, /, **arguments):
    """Makes a call, and prints how long it took."""
    started = time.monotonic()
    result = member.call(export, **arguments)
    print(f"{export}: {(time.monotonic() - started) * 1000:.0f} ms")
    return result


def expect_refusal(status, member, export, /, **arguments):
    try:
        member.call(export, **arguments)
    except Refused as refusal:
        assert refusal.status == status, refusal
    else:
        raise SystemExit(f"{export} should have been refused.")


def alarm_mails():
    """Gives the mailbox and the registration of each mail about a doubt in the server's log."""
    with open("server.log") as log:
        return re.findall(r'to "(\w+)@example.com"[^\n]*A repair on (\S+) is in doubt', log.read())


def wait_for(is_done):
    for _ in range(600):
        if is_done():
            return
        time.sleep(0.1)
    raise SystemExit("It didn't happen within a minute.")


def wait_until_ready():
    for _ in range(300):
        try:
            return Client().request("GET", "/healthz")
        except OSError:
            time.sleep(0.1)
    raise SystemExit("The server didn't start.")


def clear_data():
    """Has the next server start empty. Otherwise it goes on with what the last one saved."""
    shutil.rmtree(DATA, ignore_errors=True)


@contextlib.contextmanager
def running_server(**settings):
    """Gives the first leader, who is signed in. A setting of None is left unset."""
    usual = {"ADMIN_EMAIL": "leader@example.com", "ADMIN_PASSWORD": PASSWORD, "DATA": DATA, "SMTP": "log"}
    settings = {name: value for name, value in (usual | settings).items() if value is not None}
    with open("server.log", "w") as log:
        server = subprocess.Popen([os.environ["PROGRAM"]], env={**os.environ, **settings}, stderr=log)
    try:
        wait_until_ready()
        yield signed_in("leader")
    finally:
        server.terminate()
        server.wait()
