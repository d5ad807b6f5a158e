# Tax Rule Gap Finder

This is a web app for people who draft tax rules, and for the legal reviewers who approve them. It finds the households that a draft forgets or contradicts itself about.

An author writes a table of rules. Each rule gives an outcome, such as a rate or an exemption, to a range of income, age and number of dependents. The app shows her an invented household for each *gap*, where no rule applies, and for each *conflict*, where two rules disagree. She amends the table until every household has exactly one outcome, to the cent. The app also points out each *cliff*, where one more cent of income changes what a household owes by more than a cent. A cliff may be intended, so she can leave it.

A reviewer then sets test households, with the outcomes or amounts that she expects, and approves the table once they pass. Any edit cancels the approval, and a *redline* shows her what has changed. Each table keeps a history, and can be copied to start next year's.

## From starting the server to an approved table
You need Stet, and Node 22.15 or later. People join only by an admin's invitation, so start the server with an admin. Run this in the project's folder, where it will save its data in data/.

    ADMIN_EMAIL=you@example.com ADMIN_PASSWORD=a-long-password stet run

**Invite an author.**
1. When the terminal says `ready 8080`, open http://127.0.0.1:8080, and sign in with that address and password.
2. Press "People". Enter the name Ann and the email ann@example.com, leave her role as author, and press "Invite". The terminal prints her link, which begins `http://127.0.0.1:8080/reset#`, in place of mailing it.
3. Open that link in a private window, enter a password, and press "Set password". Press "Sign in with it", and sign in as ann@example.com.

**Settle a table, as Ann.**

4. Press "Practice on an example". The table has 2 gaps, 1 conflict, 0 failing tests and 3 cliffs.
5. The card shows someone aged 65 who earns $25,000.01, and whom no rule covers. Press "Stretch R6", so that the seniors' flat charge starts at 65.
6. The next household earns exactly $60,000.00, and falls between two rates. Press "Stretch R3".
7. The last earns $15,000.00, and has 2 dependents. It receives $1,200.00 under R2, and owes $1,800.00 under R3. Press "Let R2 prevail". The table now says "Ready for approval", and the card shows the largest of its 5 cliffs, a jump of $15,600.00.

**Test it and approve it, in the first window.** An admin is also a reviewer.

8. Press "Tables", and then "Household income levy (example)".
9. Under the map, enter an income of 60,000 and an age of 30, and press "Try it". The card says "Owes $7,200.00".
10. Press "Make this household a test". Under "Expect", choose "That it owes". Enter 7,200, and press "Save test".
11. Press "Approve revision 5". You're told that the table passes 1 test, and has 5 cliffs, the largest $15,600.00. Press "Approve", and both windows say "Approved by Admin".

To draft a table of your own, press "New table". NOTES.md has the rest of the rules.

## Warnings and limits
**Accounts**
- **People are told apart only by their accounts.** So an admin can invite herself under a second address, and approve a table that she wrote there.
- **Two accounts can have the same name,** and an approval and the history show nothing else about who acted. Every admin whom the server's settings add is named "Admin".
- **Disabling or demoting an admin doesn't remove everyone that she brought in.** Any other admin can do it, and it withdraws her open invitations. Accounts that have joined stay, and so do invitations sent before the app saved who sent them, unless they've been sent again since. Accounts that people once made for themselves still work too. So look through the People screen, and disable or delete any that you can't vouch for.

**Reviews**
- **A copy leaves its original's failing tests behind.** It starts with no tests, so it can be approved with the very rules that failed one.
- **One reviewer can remove another's failing test,** and then approve the table. The history records that, but the question before the approval doesn't mention it.
- **A reviewer can fill the server.** Each person may add only so much in a day, but approvals and withdrawals have no limit, and each saves the table's rules again.

**Downloads**
- **A table whose title has 80 Chinese characters doesn't download,** in Chromium on Linux, and the page shows no error. No other browser has been tried.

## What's proved
`stet prove` shows that these hold for every input, of calls that don't panic. They're about what the app works out, saves and sends. None is about what the page then draws.

**Findings**
- Each household in the declared ranges that has no rule is in exactly one gap, to the cent, and a gap holds nobody else.
- Each pair of rules that disagree about someone has exactly one conflict. It names those two rules, and holds just the households in the declared ranges that both cover.
- Every test that fails is listed, and no other.
- The counts of gaps, conflicts and failing tests match what was found. They're all zero exactly when the table is complete and passes its tests.

**Amendments,** for the households in the declared ranges
- Stretching a rule moves one of its boundaries across the gap, and gives its outcome to the household that it was offered for. It starts no conflict, and changes nothing for anyone who had a rule. It may leave others in the gap uncovered.
- Every stretch is found that would cover that household, by moving one boundary of one rule across her gap, and would take in nobody who has a rule.
- A rule that gives way to another loses just the households that the other covers. That opens no gap or conflict.
- The server saves just the amendment that it's sent.

**Amounts and cliffs**
- At every income, an amount is worked out exactly and rounded once to the nearest cent, with half a cent going up. It never overflows.
- Only a credit pays anyone, no rate takes more than the income, and a bracket never comes to less than its base.
- A test by amount passes exactly when its household is within the declared ranges, has one outcome, and that comes to the amount that's saved in the test.
- Every cliff that's found is real, and none is left out. There's one for each lower income, outcome below and outcome above.
- A cliff's household is the youngest there, and among those the one with the fewest dependents. The largest jump comes first, and ties go by income, age and dependents.

**Typed figures**
- A typed amount is read as just the dollars and cents that it spells, or is refused. Each amount that the app writes out reads back the same.
- A range includes both of its ends.
- Turning a rule's outcome or a test's expectation into a form's values, and back, changes no figure.

**Saved tables.** These hold for every change, even by code that's added later, and rest on Stet's store working as documented.
- An approved table gives every household in its ranges exactly one outcome, and passes all of its tests, by outcome and by amount.
- Only a reviewer gives or withdraws an approval. She gives it in her own name, and never to a table that the same account started. A copy counts as its maker's, whoever wrote its rules.
- Any edit makes a new revision and cancels the approval.
- What's kept as last approved changes only when an approval is given, and is then what was approved.
- When an edit cancels an approval, its reviewer, revision and wording are kept for the redline. Once a table keeps that record, an approval that was withdrawn never takes its place.
- Only its author changes a table's title, ranges and rules. Only a reviewer who didn't write it changes its tests.
- A table that has ever been approved, or that has tests, is never deleted.
- Starting a table adds one entry to its history, and so does each edit, approval and withdrawal. Nothing else does. No entry is changed, or removed before its table is.
- An entry has who made the change, when, whether it cancelled an approval, and the revision, ranges and rules that it left.
- No two of a table's rules, or of its tests, share a number. A removed number returns only by going back to the rules of an entry in that table's history.
- A copy starts at revision 1, with the purpose, ranges, rules and numbering that its original then has, and with no tests or approval. Only someone who may see the original makes one, and which table it came from never changes.
- No change touches both a copy and the table that it was made from.
- No edit leaves a table with over 100 rules or 200 tests, and nobody starts a table while she has 500.
- Once someone has added an estimated 20 MB to the histories in a day, she starts and edits nothing more.
- Each edit saves the right numbers of conflicts and failing tests for the list of tables, and its counts are all zero exactly when the table is ready.

**Approving, deleting, copying and going back**
- An approval goes through exactly when a reviewer other than the author asks, the table is ready and not yet approved, and there has been no edit, approval or withdrawal since the version that she names.
- A deletion goes through exactly when the author names the current revision of a table that was never approved and has no tests.
- A copy is made exactly when the person may see the table, and it and she are within the limits above. It has the title that she sent and treats every household as the original does. No other table changes.
- Going back saves just the ranges and rules of the entry that was chosen, and leaves the title, the purpose and the tests.

**What each person is sent**
- The list of tables has just those that she may see.
- A table's screen gets its saved content and revision, and whether it's approved.
- For the redline, it gets the approval in force. Without one, a table that keeps a record of cancelled approvals sends the last approval that an edit cancelled, or word that there's none.
- It gets the table's original and its direct copies, with their current titles and authors, leaving out just those that were deleted or that she may not see. The newest copy is first, given that the store's ids rise with time.
- Only its author and the reviewers can read a saved table or its history.
- When an author opens a table or its history, she gets the same reply or refusal whether or not someone else's table is there. Those replies and her list of tables are also the same whether or not that table is linked to an original, so the link can't tell her that hers was copied. These proofs leave a hidden table's history in place, and say nothing of how long a reply takes.

**Accounts**
- The compiler checks that only an admin's invitation and the server's settings add an account. That rests on package.stet's list of the library's other ways to add one.

## What's checked as it runs
- The store also tests the rules under "Saved tables" after each change, and saves nothing if one is broken. The exception is the one about the counts for the list of tables, which is only proved.
- It tests two more rules, which aren't proved. Only an admin sets someone else's name. An invitation's saved sender is whoever last sent it, and is still an active admin.
- A new build tests the saved rows before it starts, for sound approvals, for the numbering, and that each entry has its table. The other rules are about changes, and say nothing of rows that an earlier build saved.

## What's only tested
`stet test --scripts` runs the tests, which also need Chromium and Python 3. They cover these things, for which there's no proof.

- **The page.** All that it draws is only tested, including its cards, counts, map, headings and redline, their wording, and the download. So are which buttons it offers, what they send, and that a card's offers are for the household that it shows. Chromium measures what fits on a screen, and which way awkward text runs.
- **Forms.** Tests show that a form's fields are the right way round, that a rate is read rightly, that a blank base or threshold is zero, and that an open form outlasts a change from elsewhere.
- **The shape of the gaps.** Generated tables show that a lone box is one gap, and that the rules' order changes nothing.
- **Edits.** A plain model checks that adding, changing or removing a rule or a test does what was asked, and that edits and withdrawals aren't wrongly refused. Other tests try stale screens, lost replies, crashes, and races among edits, approvals, copies and deletions.
- **Words and names.** A history entry's words are only tested, including its removed and added lines, its count of cliffs, and what a copy was made from. So are the names of a table's author and approver, and what the list says of each table, such as "Ready for approval".
- **Accounts and privacy.** Tests cover signing in, and that inviting someone saves its sender, and they compare invitations with a plain model. They also look for any other call that gives a hidden table or copy away.
- **Earlier builds' data.** Tests open three folders that earlier builds saved. A table from before cancelled approvals were kept finds its redline's approval in its history, and that it finds the right one is only tested.
- **Size.** The scripts in test/ give the built server a table with 39,304 gaps, one with 2,500 cliffs, and 999 copies of one with 100 rules. Another shows that the daily limit keeps an author from filling the server.

## Where things are
- share/ has the tax logic, which both the server and the page run. Start at region.stet and finder.stet. For what a household owes, read amounts.stet and cliffs.stet.
- src/ is the server. state.stet lists what's saved, and its parts in state/ have each subject's types and the rules that every change has to respect. access.stet says who may do what, revisions.stet saves each change, and privacy.stet is only a proof.
- site/src/ is the page. Start at table_screen.stet. focus.stet picks the household on the card, marking.stet says what the redline marks, and typed.stet keeps typed text from turning the words around it. site/catalogs/en.json rewords one of Stet's messages for the same reason.
- The .tests files in src/ have a subject each, and share the helpers in src/helpers/. test/ has the scripts, and the data that earlier builds saved.
- AGENTS.md says what to keep in mind when you change the program.

The page uses Stet's data table, redline, dialogs, tabs and toasts. It pairs the redline's lines itself, by number, since extra/prose_diff would guess. It leaves extra/zoomable, since the map is a grid of buttons whose labels have to stay in view as it scrolls, and the range slider, which can't pick one cent. The history lists each entry's few lines itself, since extra/diff_view would put a toolbar on every one. A heading's copies are a plain list of links, since it has one column and a fixed order.

## Putting it online
Stet's pages are experimental, and `stet doc KNOWN.pages` lists their known bugs.

For a hosting service, run `stet release --verify --target x86_64-linux-gnu` and then `stet deploy docker`, which adds a Dockerfile and out/backup. Ship everything in out/, and give it these settings. `stet doc DEPLOY BACKUPS` has the rest.
- HOST=0.0.0.0 serves other machines, and PORT is 8080 by default. HOSTS lists the names that people call it by, separated by commas, such as notes.example.com or a router's nas.lan or nas.fritz.box. The server refuses any other, apart from an address or a local name such as localhost.
- STET_BEHIND_PROXY=https says that a proxy in front of it handles TLS. With no proxy, as on a local network, set it to `none`. Passwords and cookies then travel unencrypted.
- DATA is the folder that it saves in, which has to be on a disk that lasts. After the first start, set DATA_THERE=1, so that it won't start empty if that disk is missing. Back it up with `out/backup --from FOLDER --to NEW_FOLDER`, and never with cp.
- ADMIN_EMAIL and ADMIN_PASSWORD add an admin. Use an address that's yours, since its mail can reset the password. A server that starts with no admin prints how to add one. If no admin can sign in, a new address adds another.
- SMTP is the mail relay's HOST:PORT, and SMTP_LOGIN is user:password@HOST if it needs a login. MAIL_FROM is the sender's address, and SITE_URL is where a mail's links lead. Invitations go by mail, so nobody can be invited without these.
