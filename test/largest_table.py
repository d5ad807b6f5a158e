#!/usr/bin/env python3
"""Gives the built server the hardest table that it accepts, and checks its counts and its speed.

Ninety-nine thin rules slice the households along all three axes, which leaves 34 * 34 * 34 gaps.
"""
import json
import os
import subprocess
import time
import urllib.request
import uuid

URL = os.environ["URL"]
SLICES = 33
opener = urllib.request.build_opener(urllib.request.ProxyHandler({}))
cookie = ""


def call(name, **arguments):
    global cookie
    headers = {
        "content-type": "application/json",
        "origin": URL,
        "cookie": cookie,
        "idempotency-key": str(uuid.uuid4()),
    }
    request = urllib.request.Request(f"{URL}/_calls/{name}", json.dumps(arguments).encode(), headers)
    with opener.open(request, timeout=30) as reply:
        if cookies := reply.headers.get_all("set-cookie"):
            cookie = "; ".join(each.split(";")[0] for each in cookies)
        return json.loads(reply.read() or "null")


def wait_for_server():
    for _ in range(300):
        try:
            return opener.open(f"{URL}/healthz", timeout=5).close()
        except OSError:
            time.sleep(0.1)
    raise SystemExit("the server didn't start")


def check():
    wait_for_server()
    call("account/sign_in", email="admin@example.com", password="a-long-password")
    table = call("drafting/start", details={"title": "Sliced", "ranges": {}})
    slowest = 0
    for rate, axis in enumerate(["dependents", "age", "income"], start=1):
        for i in range(SLICES):
            at = f"{2 * i + 1}.00" if axis == "income" else 2 * i + 1
            terms = {"ranges": {axis: {"from": at, "to": at}}, "outcome": {"rate": str(rate)}}
            began = time.monotonic()
            call("drafting/add_rule", id=table, terms=terms)
            slowest = max(slowest, time.monotonic() - began)

    found = call("tables/list")[0]["problems"]
    print(f"{found}, and the slowest edit took {slowest:.2f} s")
    assert found == f"{(SLICES + 1) ** 3:,} gaps, {3 * SLICES**2:,} conflicts"
    assert slowest < 5


settings = {"ADMIN_EMAIL": "admin@example.com", "ADMIN_PASSWORD": "a-long-password"}
server = subprocess.Popen([os.environ["PROGRAM"]], env=os.environ | settings, stderr=subprocess.DEVNULL)
try:
    check()
finally:
    server.terminate()
    server.wait()
