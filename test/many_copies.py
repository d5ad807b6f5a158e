#!/usr/bin/env python3
"""Has the built server copy a table of 100 rules and 200 tests until two people have 500 tables each."""
import time

import built_server
from built_server import Refused


def timed(client, name, /, **arguments):
    began = time.monotonic()
    return client.call(name, **arguments), time.monotonic() - began


with built_server.running():
    author, reviewer = built_server.invited("ann"), built_server.admin()
    table = author.call("drafting/start", details={"title": "Levy", "purpose": "p" * 500, "ranges": {}})
    # With longer names, the day's allowance would run out before the 500th table.
    for age in range(100):
        terms = {"label": "n" * 60, "ranges": {"age": {"from": age, "to": age}}, "outcome": {"rate": "1"}}
        author.call("drafting/add_rule", id=table, terms=terms)
    for dollars in range(200):
        household = {"income": str(dollars), "age": 40, "dependents": 0}
        expectation = household | {"expected": {"outcome": {"rate": "1"}}, "reason": "r" * 300}
        reviewer.call("testing/add", id=table, expectation=expectation)

    made, slowest = [], 0
    for maker, room in [(author, 499), (reviewer, 500)]:
        for _ in range(room):
            copy, took = timed(maker, "copies/make", id=table, title="t" * 100)
            made.append(copy)
            slowest = max(slowest, took)
        try:
            maker.call("copies/make", id=table, title="One too many")
            raise SystemExit("someone has 501 tables")
        except Refused as refusal:
            assert "more than 500 tables" in str(refusal)

    sheet, took = timed(reviewer, "tables/one", id=table)
    print(f"the slowest copy took {slowest:.3f} s, and opening the original {took:.3f} s")
    assert [each["id"] for each in sheet["copies"]] == made[::-1]
    assert [each["id"] for each in author.call("tables/one", id=table)["copies"]] == made[:499][::-1]
    assert reviewer.call("tables/one", id=made[-1])["content"]["rules"] == sheet["content"]["rules"]
    assert slowest < 2 and took < 2
