# Tax Rule Gap Finder

An author drafts a table of tax rules, each giving an outcome, such as a rate or a bracket, for a range of income, age and dependents. The app confronts her with an invented household for each gap and conflict, shows it on a map, and offers amendments that settle it. It says what each household owes or receives, and shows each cliff, where one more cent of income moves that by more than a cent. A legal reviewer sets test households, by outcome or by amount, and approves the table once nothing is left. Each table has a history to go back through, and a redline of what has changed since its latest approval that was never withdrawn. Anyone who can open a table can copy it, as for next year, and the two headings then link to each other for whoever may open both.

## Getting started
People join only by an admin's invitation, so start the server with an admin. It needs Node 22.15 or later to run like this, and its tests also need Chromium and Python 3.

    ADMIN_EMAIL=you@example.com ADMIN_PASSWORD=a-long-password stet run --watch

1. Open http://127.0.0.1:8081, and sign in with that address and password.
2. On the People screen, invite one person as an author and another as a reviewer. `stet run` prints each invitation's link in place of mailing it.
3. Open the author's link in a private window, set a password, and sign in. Press "Practice on an example", settle its gaps and conflicts, and step through its cliffs.
4. Do the same with the reviewer's link, in another browser or once the author has signed out. She sees the author's table, and can set tests for it and approve it.

A server that starts with no admin prints how to add one. An admin can demote or disable any other admin, which withdraws each invitation of hers that hasn't been accepted. Accounts that have joined stay. **So do invitations sent before the app saved who sent them,** unless they've been sent again since, so delete any on the People screen that you can't vouch for.

**People are told apart only by their accounts.** So an admin can still invite herself under a second address, and approve a table that she wrote there. Accounts that people once made for themselves still work too, so look through the People screen, and disable any that you can't vouch for.

NOTES.md has the rules.

## What's proved
`stet prove` shows these for every input, of calls that don't panic. They're about what the app works out, saves and sends. **What the page then shows is only tested:** its cards, counts, map, headings and redline, their wording, and which buttons it offers and what they send.

**Findings**
- Each household in the declared ranges that has no rule is in exactly one gap, to the cent, and a gap holds nobody else. How the gaps are cut into boxes is only tested, including that a lone box is one gap, and that the rules' order changes nothing.
- Each pair of rules that disagree about someone has exactly one conflict. It names those two rules, and holds just the households in the declared ranges that both cover.
- Every test that fails is listed, and no other.
- The counts of gaps, conflicts and failing tests match what was found. They're all zero exactly when the table is complete and passes its tests.

**Amendments.** These speak only of households in the declared ranges. That the card asks about the household that it shows is only tested.
- Stretching a rule moves one of its boundaries across the gap, and gives its outcome to the household that it was offered for. It starts no conflict, and changes nothing for anyone who had a rule. It may leave others in the gap uncovered.
- Every stretch is found that would cover that household, by moving one boundary of one rule across her gap, and would take in nobody who has a rule.
- A rule that gives way to another loses just the households that the other covers. That opens no gap or conflict.
- The server saves just the amendment that it's sent.

**Amounts and cliffs**
- At every income, an amount is worked out exactly and rounded once to the nearest cent, with half a cent going up. It never overflows.
- Only a credit pays anyone, no rate takes more than the income, and a bracket never comes to less than its base.
- A test by amount passes exactly when its household is within the declared ranges, has one outcome, and that comes to the amount that's saved in the test.
- Every cliff that's found is real, and none is left out. There's one for each lower income, outcome below and outcome above.
- A cliff's household is the youngest there, and among those the one with the fewest dependents. The largest jump comes first, and ties go by income, age and dependents.

**Forms.** That a form's fields are the right way round is only tested, and so is that a blank base or threshold is zero.
- A typed amount is read as just the dollars and cents that it spells, or is refused. Each amount that a form shows reads back the same.
- A range includes both of its ends.
- Opening a rule's outcome or a test's expectation, and saving it untouched, changes no figure.

**Saved tables.** These hold for every change, even by code that's added later, and rest on Stet's store working as documented.
- An approved table gives every household in its ranges exactly one outcome, and passes all of its tests, by outcome and by amount.
- Only a reviewer gives or withdraws an approval. She gives it in her own name, and never to a table that the same account started. A copy counts as its maker's, whoever wrote its rules.
- Any edit makes a new revision and cancels the approval.
- What's kept as last approved changes only when an approval is given, and is then what was approved.
- When an edit cancels an approval, its reviewer, revision and wording are kept for the redline. An approval that was withdrawn never takes their place. A table from before these were kept gets them from its history, and finding the right approval there is only tested.
- Only its author changes a table's title, ranges and rules. Only a reviewer who didn't write it changes its tests.
- A table that has ever been approved, or that has tests, is never deleted.
- Starting a table adds one entry to its history, and so does each edit, approval and withdrawal. Nothing else does. No entry is changed, or removed before its table is.
- An entry has who made the change, when, whether it cancelled an approval, and the revision, ranges and rules that it left. Its words are only tested, including its removed and added lines, its count of cliffs, and what a copy was made from.
- No two of a table's rules, or of its tests, share a number. A removed number returns only by going back to the rules of an entry in that table's history.
- A copy starts at revision 1, with the purpose, ranges, rules and numbering that its original then has, and with no tests or approval. Only someone who may see the original makes one, and which table it came from never changes.
- No change touches both a copy and the table that it was made from.
- No edit leaves a table with over 100 rules or 200 tests, and nobody starts a table while she has 500.
- Once someone has added an estimated 20 MB to the histories in a day, she starts and edits nothing more. That this keeps an author from filling the server is only tested. Approvals and withdrawals have no limit, so a reviewer can fill it.
- Each edit saves the right numbers of conflicts and failing tests for the list of tables, and its counts are all zero exactly when the table is ready.

**Approving, deleting, copying and going back.** That other edits and withdrawals aren't wrongly refused is only tested.
- An approval goes through exactly when a reviewer other than the author asks, the table is ready and not yet approved, and there has been no edit, approval or withdrawal since the version that she names.
- A deletion goes through exactly when the author names the current revision of a table that was never approved and has no tests.
- A copy is made exactly when the person may see the table, and it and she are within the limits above. It has the title that she sent and treats every household as the original does. No other table changes.
- Going back saves just the ranges and rules of the entry that was chosen, and leaves the title, the purpose and the tests.

**What each person is sent**
- The list of tables has just those that she may see. What it says of each one, such as "Ready for approval" or "Approved", is only tested.
- A table's screen gets its saved content and revision, and whether it's approved. The names of its author and its approver are only tested.
- For the redline, it gets the approval in force, or else the last that an edit cancelled, or else word that there's none.
- It gets the table's original and its direct copies, with their current titles and authors, leaving out just those that were deleted or that she may not see. The newest copy is first, given that the store's ids rise with time.
- Only its author and the reviewers can read a saved table or its history.
- When an author opens a table or its history, she gets the same reply or refusal whether or not someone else's table is there. Those replies and her list of tables are also the same whether or not that table is linked to an original, so the link can't tell her that hers was copied. The proofs leave a hidden table's history in place. That no other call gives a table or a copy away is only tested, and nothing is claimed of how long a reply takes.

**Accounts**
- The compiler checks that only an admin's invitation and the server's settings add an account. That rests on package.stet's list of the library's other ways to add one.

## What's checked as it runs
- The store also tests the rules under "Saved tables" after each change, and saves nothing if one is broken. The exception is the one about the counts for the list of tables, which is only proved.
- That only an admin sets someone else's name is checked there too, and isn't proved.
- So is that each open invitation is in the name of whoever last sent it, and that she's still an active admin. That inviting someone saves its sender is only tested.
- A new build tests the saved rows before it starts, for sound approvals, for the numbering, and that each entry has its table. The other rules are about changes, and say nothing of rows that an earlier build saved.

## What's only tested
`stet test --scripts` covers all that the page draws, including the map, the wording of ranges and the redline. It also covers reading rates, the download, accounts, stale screens, forms that are open during a change, lost replies, crashes, an edit that races an approval, a delete that races a new test, and a copy that races an edit or a delete. That adding, changing or removing a rule or a test does what was asked is tested against a plain model, in src/revisions.tests. share/cliffs.tests compares the cliffs with asking each household. src/invitations.tests compares invitations with a plain model too, and races one with its sender's removal. site/src/marking.tests draws tables for the redline to compare. src/earlier_builds.tests opens the folders in test/, which earlier builds saved. test/reading_order.py measures where Chromium draws each character, with overrides, Hebrew and Arabic in every text. src/fitting.tests checks what fits on a screen. test/largest_table.py gives the built server a table of 99 rules with 39,304 gaps, test/many_cliffs.py one of 100 rules with 2,500 cliffs, test/many_copies.py copies one of 100 rules 999 times, and test/greedy_author.py has authors try to fill it.

## Where things are
- share/ is the tax logic, which both sides run. Start at region.stet and finder.stet, and for what a household owes, at amounts.stet and cliffs.stet.
- src/ is the server. state.stet and its parts in state/ have what's saved and what every change has to respect, access.stet who may do what, and allowance.stet how much one person may save. redline.stet finds the approval that a redline starts from, and copies.stet copies a table and finds its original and its copies. privacy.stet is only a proof.
- site/src/ is the page. Start at table_screen.stet. marking.stet says what the redline marks, and typed.stet keeps typed text from turning the words around it. site/catalogs/en.json rewords one of Stet's messages for the same reason.
- After changing a saved type, run `stet accept`.

The page uses Stet's data table, redline, dialogs, tabs and toasts. It pairs the redline's lines itself, by number, since extra/prose_diff would guess. It leaves extra/zoomable, since the map is a grid of buttons whose labels have to stay in view as it scrolls, and the range slider, which can't pick one cent. The history lists each entry's few lines itself, since extra/diff_view would put a toolbar on every one. A heading's copies are a plain list of links, since it has one column and a fixed order.

## Putting it online
Stet's pages are experimental, and `stet doc KNOWN.pages` lists their known bugs.

For a hosting service, run `stet release --verify --target x86_64-linux-gnu` and then `stet deploy docker`, which adds a Dockerfile and out/backup. Ship everything in out/, and give it these settings. `stet doc DEPLOY BACKUPS` has the rest.
- HOST=0.0.0.0 serves other machines, and PORT is 8080 by default. HOSTS lists the names that people call it by, separated by commas, such as notes.example.com or a router's nas.lan or nas.fritz.box. The server refuses any other, apart from an address or a local name such as localhost.
- STET_BEHIND_PROXY=https says that a proxy in front of it handles TLS. With no proxy, as on a local network, set it to `none`. Passwords and cookies then travel unencrypted.
- DATA is the folder that it saves in, which has to be on a disk that lasts. After the first start, set DATA_THERE=1, so that it won't start empty if that disk is missing. Back it up with `out/backup --from FOLDER --to NEW_FOLDER`, and never with cp.
- ADMIN_EMAIL and ADMIN_PASSWORD add an admin. Use an address that's yours, since its mail can reset the password. If no admin can sign in, a new address adds another.
- SMTP is the mail relay's HOST:PORT, and SMTP_LOGIN is user:password@HOST if it needs a login. MAIL_FROM is the sender's address, and SITE_URL is where a mail's links lead. Invitations go by mail, so nobody can be invited without these.
