#!/usr/bin/env python3
"""Has the built server approve the tables of 100 rules whose cliffs are the most work to count."""
import time

import built_server


def between(low, high):
    return {"from": low, "to": high}


def crossed_strips():
    """Fifty bands of age meet fifty bands of dependents, and each pair is a cliff."""
    for i in range(50):
        ages = between(3 * i, 3 * i + 2 if i < 49 else 150)
        bracket = {"base": "5", "rate": "10", "threshold": str(i)}
        yield {"income": {"to": "9999.99"}, "age": ages}, {"bracket": bracket}
        yield {"income": {"from": "10000"}, "dependents": between(2 * i, 2 * i + 1)}, {"tax": str(5000 + i)}


def nested_boxes():
    """Each rule ends at its own income, age and dependents, and they all agree."""
    outcome = {"bracket": {"base": "5", "rate": "10"}}
    yield {}, outcome
    for i in range(99):
        ages, dependents = between(i // 2, 150 - i // 2), between(i % 49, 99 - i % 49)
        yield {"income": {"to": str(10 * i)}, "age": ages, "dependents": dependents}, outcome


with built_server.running():
    author, reviewer = built_server.invited("ann"), built_server.admin()
    for rules, summary in [
        (crossed_strips, "approved the table, with 2,500 cliffs"),
        (nested_boxes, "approved the table"),
    ]:
        table = author.call("drafting/start", details={"title": "Levy", "ranges": {}})
        for ranges, outcome in rules():
            author.call("drafting/add_rule", id=table, terms={"ranges": ranges, "outcome": outcome})

        sheet = reviewer.call("tables/one", id=table)
        began = time.monotonic()
        reviewer.call("approvals/approve", seen={key: sheet[key] for key in ["id", "revision", "entries"]})
        took = time.monotonic() - began
        print(f"{rules.__name__}: approving took {took:.3f} s")
        assert reviewer.call("history/page", id=table)["events"][0]["summary"] == summary
        assert took < 2
