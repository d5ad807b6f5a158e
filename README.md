# Tax Rule Gap Finder

An author drafts a table of tax rules, each giving an outcome for a range of income, age and dependents. The app confronts her with an invented household for each gap and conflict, shows it on a map, and offers amendments that settle it. A legal reviewer sets test households, and approves the table once nothing is left. Each table has a history to go back through, and a redline of what has changed since its last approval.

    ADMIN_EMAIL=you@example.com ADMIN_PASSWORD=a-long-password stet run --watch

Open http://127.0.0.1:8081, sign in, and press "Practice on an example". Anyone can create an account, with a code that `stet run` prints in place of mailing it, and starts as an author. An admin makes reviewers on the People screen, and can demote or disable any other admin. The server starts with no settings too, but then nobody can review. It needs Node 22.15 or later to run like this, and its tests also need Chromium and Python 3.

NOTES.md has the rules, and the questions that the brief left open.

## What's proved
`stet prove` shows these for every input. The ones about saved tables hold for every mutation, and rest on Stet's store working as documented.

- The finder's gaps hold exactly the households in the declared ranges that no rule covers, to the cent. Its conflicts hold exactly those that two rules treat differently.
- Each household that it picks to confront the author with really has that problem. If it picks none, the table is complete and passes its tests.
- An approved table gives every household in its ranges exactly one outcome, and passes all of its tests. The check for that refuses no table that qualifies and isn't yet approved.
- Only a reviewer gives or withdraws an approval. She gives it in her own name, and never to her own table.
- Any edit makes a new revision and cancels the approval, and a call to approve only approves the revision that it names. That the page names the one that the reviewer saw is only tested.
- Only its author changes a table's title, ranges and rules. Only a reviewer who didn't write it changes its tests.
- A table that has ever been approved is never deleted.
- Every change to a table adds an entry to its history, and no entry is changed, or removed before its table is. What an entry says is only tested.
- Stretching a rule over a gap neither gives it to nor takes it from anyone in the declared ranges who already has a rule. A rule that gives way loses, within those ranges, just the households that the other covers. Applying either amendment to the table is only tested.
- Apart from the store's own rules, one function can look inside a saved table or its history, and it does so only for the author or a reviewer. That each query asks it about the real caller, and that another author can't tell that a table exists, are only tested.

## What's only tested
`stet test --scripts` covers all that the page draws, including the map, the counts and which rules a conflict names. It also covers reading typed amounts, the download, accounts, stale screens, lost replies, crashes, and an edit that races an approval. test/largest_table.py gives the built server a table of 99 rules with 39,304 gaps.

## Where things are
- share/ is the tax logic, which both sides run. Start at region.stet and finder.stet.
- src/ is the server. state.stet has what's saved, table_rules.stet what every change has to respect, and access.stet who may do what.
- site/src/ is the page. Start at table_screen.stet.
- After changing a saved type, run `stet accept`.

The page uses Stet's data table, redline, dialogs, tabs and toasts. It leaves extra/zoomable, since the map is a grid of buttons whose labels have to stay in view as it scrolls, and the range slider, which can't pick one cent. The history lists each entry's few lines itself, since extra/diff_view would put a toolbar on every one.

## Putting it online
Stet's pages are experimental, and `stet doc KNOWN.pages` lists their known bugs.

For a hosting service, run `stet release --verify --target x86_64-linux-gnu` and then `stet deploy docker`, which adds a Dockerfile and out/backup. Ship everything in out/, and give it these settings. `stet doc DEPLOY BACKUPS` has the rest.
- HOST=0.0.0.0 serves other machines, and PORT is 8080 by default. HOSTS lists the names that people call it by, separated by commas, such as notes.example.com or a router's nas.lan or nas.fritz.box. The server refuses any other, apart from an address or a local name such as localhost.
- STET_BEHIND_PROXY=https says that a proxy in front of it handles TLS. With no proxy, as on a local network, set it to `none`. Passwords and cookies then travel unencrypted.
- DATA is the folder that it saves in, which has to be on a disk that lasts. After the first start, set DATA_THERE=1, so that it won't start empty if that disk is missing. Back it up with `out/backup --from FOLDER --to NEW_FOLDER`, and never with cp.
- ADMIN_EMAIL and ADMIN_PASSWORD add an admin. Use an address that's yours, since its mail can reset the password. If no admin can sign in, a new address adds another.
- SMTP is the mail relay's HOST:PORT, and SMTP_LOGIN is user:password@HOST if it needs a login. MAIL_FROM is the sender's address, and SITE_URL is where a mail's links lead.
