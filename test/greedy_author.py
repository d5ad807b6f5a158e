#!/usr/bin/env python3
"""Has greedy authors save all they can on a small server, and then has others do a hard day's work.

Each edit keeps the table's rules in its history, so a call of 85 bytes can save 100,000.
"""
import built_server
from built_server import Refused


def terms(label, rate=1):
    return {"label": label, "ranges": {}, "outcome": {"rate": str(rate)}}


def full_table(author, label):
    table = author.call("drafting/start", details={"title": "Levy", "ranges": {}})
    for _ in range(100):
        author.call("drafting/add_rule", id=table, terms=terms(label))
    return table


def save_until_refused(glutton):
    table = full_table(glutton, "\N{MONEY BAG}" * 80)
    for revision in range(101, 10_000):
        seen = {"id": table, "revision": revision}
        try:
            glutton.call("history/restore", seen=seen, number=1 if revision % 2 else 101)
        except Refused as refusal:
            print(f"the greedy author was stopped at revision {revision}: {refusal}")
            return refusal.status
    raise SystemExit("the greedy author was never stopped")


def copy_until_refused(glutton):
    table = full_table(glutton, "\N{MONEY BAG}" * 80)
    for made in range(499):
        try:
            glutton.call("copies/make", id=table, title="Levy")
        except Refused as refusal:
            print(f"the greedy author was stopped at {made} copies: {refusal}")
            assert "after midnight UTC" in str(refusal)
            return
    raise SystemExit("the greedy author's copies didn't count toward his day")


def start_tables_until_refused(glutton):
    for started in range(2_000):
        try:
            glutton.call("drafting/start_example")
        except Refused as refusal:
            print(f"the greedy author was stopped at {started} tables: {refusal}")
            return
    raise SystemExit("one account put 2,000 tables on every reviewer's list, and wasn't stopped")


def work_for_a_day(author, reviewer):
    """The largest table, with names and reasons at their longest, is edited 800 times more."""
    label = "n" * 80
    table = full_table(author, label)
    for turn in range(800):
        was, now = terms(label, 1 + turn % 2), terms(label, 2 - turn % 2)
        author.call("drafting/change_rule", id=table, number=1, terms={"was": was, "now": now})

    for dollars in range(200):
        household = {"income": str(dollars), "age": 40, "dependents": 0}
        expectation = household | {"expected": {"outcome": {"rate": "1"}}, "reason": "r" * 300}
        reviewer.call("testing/add", id=table, expectation=expectation)

    sheet = reviewer.call("tables/one", id=table)
    reviewer.call("approvals/approve", seen={key: sheet[key] for key in ["id", "revision", "entries"]})


with built_server.running(STET_MEMORY="256M"):
    glutton, author = built_server.invited("mal"), built_server.invited("ann")
    start_tables_until_refused(built_server.invited("max"))
    copy_until_refused(built_server.invited("mo"))
    status = save_until_refused(glutton)
    work_for_a_day(author, built_server.admin())
    assert status == 400, "it should be his own limit that stops him, and not the server's"
