#!/usr/bin/env python3
"""Types awkward text into every name, title, purpose and reason, and measures each screen.

Only a browser knows where a character is drawn. The app's own words have to run from left to right,
and each typed text has to stay in its place among them, running in its own direction.
"""
import itertools
import os

import browser
import built_server

# Each is typed between § and ¶, which have no direction of their own. True means right to left.
TEXTS = [
    ("x\u202ey", False),  # an override
    ("x\u2069\u2069\u202b\u202ey\u2067", False),  # ways out of an isolate
    ("4 סעיף a) (المادة ٤", True),
    ("\u2069المادة\u202e ٤", True),
    ("א\u2029\u202eב\nג 4", True),  # the ends of paragraphs
]

# Gives each character that's drawn, with its block, its line and its place on that line.
MEASURE = """(() => {
  const walker = document.createTreeWalker(document.body, NodeFilter.SHOW_TEXT);
  const range = new Range(), blocks = new Map(), found = [];
  while (walker.nextNode()) {
    const node = walker.currentNode;
    let block = node.parentElement;
    while (["inline", "contents"].includes(getComputedStyle(block).display)) block = block.parentElement;
    if (!blocks.has(block)) blocks.set(block, blocks.size);
    for (let i = 0; i < node.length; i++) {
      range.setStart(node, i);
      range.setEnd(node, i + 1);
      const box = [...range.getClientRects()].find(it => it.width > 0.5);
      if (box && node.data[i].trim()) found.push([blocks.get(block), box.top, box.bottom, box.left + box.width / 2, node.data[i]]);
    }
  }
  return found;
})()"""


def lines_on(tab):
    """Returns the screen's lines, each as a list of (character, x, whether it was typed)."""
    lines, last_block, last_bottom, is_typed = [], None, 0, False
    for block, top, bottom, x, character in tab.run(MEASURE):
        if block != last_block or (top + bottom) / 2 > last_bottom:
            lines.append([])
        is_typed = character == "§" or (is_typed and block == last_block)
        lines[-1].append((character, x, is_typed))
        is_typed, last_block, last_bottom = is_typed and character != "¶", block, bottom
    return lines


def reads_properly(line, is_backwards):
    places = []
    for is_typed, group in itertools.groupby(line, key=lambda it: it[2]):
        characters, xs, _ = zip(*group)
        places += sorted(xs) if is_typed else xs
        if is_typed and is_backwards is not None and (characters[0], characters[-1]) == ("§", "¶"):
            if (xs[-1], xs[0]) != ((min(xs), max(xs)) if is_backwards else (max(xs), min(xs))):
                return False
    return places == sorted(places)


def screens(tab, text):
    """Brings up each screen and question that shows typed text, and gives its name."""
    author = built_server.invited("ann", shown_as=text)
    reviewer = built_server.invited("rita", shown_as=text, role="admin")
    details = {"title": text, "purpose": text, "ranges": {}}
    rule = {"label": text, "ranges": {}, "outcome": {"rate": "27.5"}}
    test = {"income": "100", "age": 30, "dependents": 0, "expected": {"owes": "27.50"}, "reason": text}
    original = author.call("drafting/start", details=details)
    table = author.call("copies/make", id=original, title=text)
    draft = author.call("copies/make", id=table, title=text)
    for _ in range(4):
        author.call("drafting/add_rule", id=table, terms=rule)
    reviewer.call("testing/add", id=table, expectation=test)

    tab.visit(reviewer, f"/tables/{table}?part=tests")
    yield from questions(tab, ".standing button", '[aria-label="Remove T1"]')
    sheet = reviewer.call("tables/one", id=table)
    reviewer.call("approvals/approve", seen={key: sheet[key] for key in ["id", "revision", "entries"]})
    tab.wait_for(".standing.approved")
    yield from questions(tab, ".standing button", '[aria-label="Remove T1"]', '[aria-label="Edit T1"]')

    tab.visit(author, f"/tables/{draft}")
    yield from questions(tab, "main header button:nth-last-child(2)")
    tab.visit(author, f"/tables/{table}")
    yield from questions(tab, '[aria-label="Remove R1"]')

    # R1 is renamed while its form is open. R2's ages change, R3 stays, R4 goes, and R5 and T2 are new.
    renamed = rule | {"label": text.replace("¶", " 5¶")}
    tab.click('[aria-label="Edit R1"]', until="dialog[open] input")
    tab.type("dialog[open] input", "Mine")
    author.call("drafting/change_rule", id=table, number=1, terms={"was": rule, "now": renamed})
    tab.wait_for(".standing.ready")
    tab.click("dialog[open] .primary", until=".field-error button")
    yield "a form's question"

    narrowed = rule | {"ranges": {"age": {"from": 18}}}
    author.call("drafting/change_rule", id=table, number=2, terms={"was": rule, "now": narrowed})
    author.call("drafting/remove_rule", id=table, seen=sheet["content"]["rules"][3])
    author.call("drafting/add_rule", id=table, terms=rule)
    reviewer.call("testing/add", id=table, expectation=test | {"expected": {"owes": "1"}})
    tab.visit(reviewer, f"/tables/{table}?part=changes")
    tab.wait_for(".objection")
    tab.click(".redline [type=checkbox]", until=".redline:not(:has(.prose-unfold))")
    yield "the redline, and a failing test"
    tab.click("[role=tab]:last-child", until=".history ins")
    yield "the history"
    tab.click('nav [href="/people"]', until=".list li")
    yield "people"
    tab.click('nav [href="/"]', until="tbody a")
    tab.click('[aria-label="Filter by Author"]', until=":popover-open input")
    yield "the list of tables"
    tab.click(":popover-open input", until=":popover-open input:checked")
    yield "the list of one author's tables"


def questions(tab, *buttons):
    for button in buttons:
        tab.click(button, until="dialog[open] h2")
        yield button
        tab.close_dialog()


if not browser.CHROMIUM:
    with open(os.environ["SKIP_FILE"], "w") as reason:
        reason.write("Chromium isn't installed.")
    raise SystemExit

faults = {}
with browser.tab() as tab:
    for number, (text, is_backwards) in enumerate(TEXTS):
        with built_server.running(DATA=f"data-{number}"):
            for screen in screens(tab, f"§{text}¶"):
                lines = lines_on(tab)
                assert any(is_typed for line in lines for _, _, is_typed in line), screen
                for line in lines:
                    words = "".join(character for character, _, _ in line)

                    # Where an override is kept or spelled out, its own text may run either way.
                    is_kept = "\u202e" in text and (screen == "a form's question" or "<U+" in words)
                    if not reads_properly(line, None if is_kept else is_backwards):
                        faults.setdefault((text, words), screen)

for (text, line), screen in faults.items():
    print(f"{screen}, with {ascii(text)}: {ascii(line)}")
assert not faults, f"{len(faults)} lines are drawn out of order"
