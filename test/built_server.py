"""Starts the built server for a script, and calls it as the page would."""
import contextlib
import json
import os
import re
import subprocess
import time
import urllib.error
import urllib.request
import uuid

URL = os.environ["URL"]
PASSWORD = "a-long-password"
LOG = "server.log"
opener = urllib.request.build_opener(urllib.request.ProxyHandler({}))


class Refused(Exception):
    def __init__(self, status, body):
        super().__init__(status, body)
        self.status = status


class Client:
    cookie = ""

    def call(self, name, /, **arguments):
        headers = {
            "content-type": "application/json",
            "origin": URL,
            "cookie": self.cookie,
            "idempotency-key": str(uuid.uuid4()),
        }
        request = urllib.request.Request(f"{URL}/_calls/{name}", json.dumps(arguments).encode(), headers)
        try:
            with opener.open(request, timeout=30) as reply:
                if cookies := reply.headers.get_all("set-cookie"):
                    self.cookie = "; ".join(each.split(";")[0] for each in cookies)
                return json.loads(reply.read() or "null")
        except urllib.error.HTTPError as error:
            raise Refused(error.code, error.read().decode()) from None


def admin():
    client = Client()
    client.call("account/sign_in", email="admin@example.com", password=PASSWORD)
    return client


def invited(name, shown_as=None, role="author"):
    client, email = Client(), f"{name}@example.com"
    admin().call("people/invite", name=shown_as or name, email=email, role=role)
    code = wait_for("the invitation", lambda: mailed_code(email))
    client.call("reset/set_password", code=code, password=PASSWORD)
    client.call("account/sign_in", email=email, password=PASSWORD)
    return client


def mailed_code(email):
    with open(LOG) as log:
        found = re.search(rf'to "{email}".*?/reset#(\w+)"', log.read(), re.DOTALL)
    return found and found[1]


def is_serving():
    try:
        opener.open(f"{URL}/healthz", timeout=5).close()
        return True
    except OSError:
        return False


def wait_for(what, attempt):
    for _ in range(300):
        if result := attempt():
            return result
        time.sleep(0.1)
    raise SystemExit(f"gave up waiting for {what}")


@contextlib.contextmanager
def running(**settings):
    settings |= {"ADMIN_EMAIL": "admin@example.com", "ADMIN_PASSWORD": PASSWORD, "SMTP": "log"}
    with open(LOG, "w") as log:
        server = subprocess.Popen([os.environ["PROGRAM"]], env=os.environ | settings, stderr=log)
    try:
        wait_for("the server to start", is_serving)
        yield
    finally:
        server.terminate()
        server.wait()
