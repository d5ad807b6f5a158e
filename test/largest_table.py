#!/usr/bin/env python3
"""Gives the built server a table that's hard to search, and checks its counts and its speed.

Ninety-nine thin rules slice the households along all three axes, which leaves 34 * 34 * 34 gaps.
"""
import time

import built_server

SLICES = 33

with built_server.running():
    author = built_server.admin()
    table = author.call("drafting/start", details={"title": "Sliced", "ranges": {}})
    slowest = 0
    for rate, axis in enumerate(["dependents", "age", "income"], start=1):
        for i in range(SLICES):
            at = f"{2 * i + 1}.00" if axis == "income" else 2 * i + 1
            terms = {"ranges": {axis: {"from": at, "to": at}}, "outcome": {"rate": str(rate)}}
            began = time.monotonic()
            author.call("drafting/add_rule", id=table, terms=terms)
            slowest = max(slowest, time.monotonic() - began)

    found = author.call("tables/list")[0]["problems"]
    print(f"{found}, and the slowest edit took {slowest:.2f} s")
    assert found == f"{(SLICES + 1) ** 3:,} gaps, {3 * SLICES**2:,} conflicts"
    assert slowest < 5
