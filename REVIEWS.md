# Reviews

## 2027-01-09, at 733925a
I found four small bugs. None loses data, gives a wrong amount, or lets a wrong approval through.

### Bugs, worst first
**1. A picked household's card offers a stretch that doesn't cover it.**
- Input: press "Practice on an example", and try $60,000.00, age 65, no dependents. The card has Mei Okafor, "No rule covers this household", and one offer: "Stretch R3. It would cover income $15,000.00 to $60,000.00. Tax at 12%". Press it.
- Right: Mei is then taxed at 12%, or else the offer isn't made as if it were for her. The card shows one household, and the offer gives an outcome with no word that it's someone else's. NOTES.md ties a stretch to the gap's first household, but here that one, aged 18, is nowhere on the card.
- Seen: "The table has been amended", and revision 2 changes the outcome for ages 18 to 64. Mei still has no rule.
- Likewise, with R1 (over $30,000.00, age 18 to 64, 10%) and R2 (over $30,000.00, age 65 and up, exempt) in a table for adults, $20,000.00 at age 70 is offered only "Stretch R1. It would cover any income. Tax at 10%". "Stretch R2", which would cover her, isn't offered.

**2. A picked household's card offers to rewrite the wrong rules.**
- Input: in a table for adults, R1 is 10% for everyone. Three more rules end at $20,000.00: R2 is 5%, R3 is 5% for ages 18 to 25, and R4 is exempt from age 65. Try $10,000.00, age 70, no dependents.
- Right: the card says that R1, R2 and R4 disagree about this household, so those are the ones to offer.
- Seen: "Rewrite R1", "Rewrite R2" and "Rewrite R3". R3 doesn't apply to this household, and R4 has no button.

**3. One character in a rule's name turns its figures backwards in the history.**
- Input: name a rule "x", then U+202E (right-to-left override), then "y", and open History. Mine was a tax of $11,700.00 plus 27.5%.
- Right: a name can't change how the rest of the line reads, since the history is the reviewer's record. The redline gets this right, and shows `<U+202E>`.
- Seen: the rest of the line is mirrored, as in "%5.72 sulp 00.007,11$ fo xaT".

**4. A table with a long title in Chinese or Japanese doesn't download.**
- Input: title a table with 80 or 100 copies of "税", which the form allows, and press "Download".
- Right: a file is saved, as it is for a title of 100 Cyrillic letters.
- Seen: no file is saved, and the page logs no error. That was in headless Chromium on Linux, the only browser here.

### For the owner to decide
I tried each of these on the built server. They look deliberate, but could hurt someone.
- **A copy leaves a reviewer's failing test behind.** Rita's test failed Ann's "Levy", and Sam was refused its approval. Ann copied it under the same title, and Sam approved the copy, with the same rules. He's told that it has no tests, and its heading links to the original, but nothing says that the original fails one. Should it?
- **A reviewer can approve rules that she wrote,** once another reviewer has copied her table unchanged. This is NOTES.md's second open question.
- **An admin can approve her own table** from a second account that she invites, as README.md warns.
- **A reviewer can fill the server.** The 20 MB a day doesn't stop approvals or withdrawals, and each saves all of the rules again. Approving and withdrawing a table of 100 long-named rules 1,500 times took 6 seconds, and grew the data folder from 26 MB to over 280 MB. That table can never be deleted.

### Tried, and found right
- **The page's arithmetic,** in Chromium against a separate model, on 120 random tables, half of them copies. They had boundaries at $0.00, $0.01 and the largest income. I compared whether there's a gap, the counts of conflicts and cliffs, and each cliff's household, amounts and order.
- **Typed figures:** about 40 odd rates, ages and amounts. None was rounded or misread.
- **Stale screens:** an edit while the question to approve is open, with the tab hidden, offline or signed out. Going back from a copy to its original with a question or a form open. Two tabs changing one rule.
- **Repeats and races:** double presses, a slow reply to a copy, and 200 races of two approvals, an edit and a copy.
- **Strangers:** another author and a visitor reading, copying and editing a table, and inviting an address that has an account.
- **Size:** the table with 39,304 gaps opens in 0.4 s, and its form takes 0.1 s a key. A table with 15,000 edits is deleted in 0.04 s. A heading with 20 copies fits a phone.
- **Storage:** 408 tables were the same after a restart, and the server refuses to start on a journal that's cut short.
- **Text:** formulas, quotes and slashes in a download, and changes of spacing alone in the redline.

## 2027-01-09, second review, at 635d7d7
I looked where the review above didn't, on the built server and in Chromium, and found two more bugs. Neither loses data, gives a wrong amount, or lets a wrong approval through. The code hasn't changed, so the four above are still open.

### Bugs, worst first
**1. The redline shows a rule or a test that nobody touched as rewritten.**
- Input: a table for incomes up to $60,000.00 has R1, 10% up to $15,000.00, and R2, 20% from $15,000.01 to $60,000.00. A reviewer approves it. Its author removes R1, and adds R3, 5% up to $15,000.00. Open "Since last approval".
- Right: R2 is unmarked, since README.md has the redline show "what has changed". All that has happened is that the lowest band went from 10% to 5%.
- Seen: R2 is struck out on one line and inserted on the other, so it reads as if one rate doubled, and another fell from 20% to 5%:
  - ~~R1~~ **R2**: Tax at ~~10~~ **20**% for income ~~$0.00~~ **$15,000.01** to ~~$15,000.00~~ **$60,000.00**, …
  - ~~R2~~ **R3**: Tax at ~~20~~ **5**% for income ~~$15,000.01~~ **$0.00** to ~~$60,000.00~~ **$15,000.00**, …
- Tests do the same. In the ticket's "Levy 2027", approve with T1 ($10,000.00 owes $1,200.00) and T2 ($40,000.00 owes $7,300.00), each at age 30 with no dependents. Remove T1, and add T3 ($100,000.00 owes $22,700.00). T1 is shown as rewritten into T2, and T2 into T3.

**2. One box-shaped gap is counted as several, depending on the order of the rules.**
- Input: in a table for adults, add three rules, each for 0 to 2 dependents: 10% for ages 18 to 64, then exempt from age 65 up to $30,000.00, then 5% from age 65 for $30,000.01 and up.
- Right: 1 gap, of any income, age 18 and up, and 3 or more dependents. NOTES.md says that a gap is a box, that it's an irregular one that counts as several, and that the rules' order means nothing.
- Seen: 2 gaps, one for ages 18 to 64 and one from 65, and "Write a rule for this gap" fills in only the first. Add the 10% rule last, and the same table has 1 gap.
- I also took one rule out of each of 3,608 random complete tables, which leaves exactly one box. The list of tables gave 43 of them 2 or 3 gaps.

### For the owner to decide
I tried each of these. They may be deliberate, but could hurt someone.
- **A disabled admin can come back through an invitation that she sent.** Eve invited a second address as an admin, and was then disabled. The link still worked, and gave her an admin's account. The People screen lists the invitation, but not who sent it.
- **Two accounts can have the same name,** and the banner and the history show nothing else. With two reviewers named "sam", nobody can tell there which one approved a table. Every admin whom the settings add is "Admin", and no screen renames someone who has joined.
- **One reviewer can remove another's failing test, and approve,** as NOTES.md allows. The question then tells him only that the table "has no test households". On a table that was never approved, just the history shows the test.
- **An author isn't warned of an approval that comes in while she's being asked** "Remove R1?" or "Go back to…?". She confirms, and it's cancelled. Had it come before she pressed, the question would have said so.
- **A conflict's card can seem to say that everyone owes the same.** With 10% for all and an exemption up to $20,000.00, it has "Owes $0.00" under both rules, and then "The same goes for everyone with income $0.00 to $20,000.00". At the top of that range, one rule comes to $2,000.00.

### Tried, and found right
- **The map,** against a separate model, on 80 random tables at two widths: each tile's outcome, rules and place under its heading, for each band of dependents.
- **The redline hides nothing.** On 25 tables with random edits, three of them with 99 rules and 200 tests, its two sides matched the history's lines.
- **Accounts:** 200 races of two admins demoting each other, inviting again, odd addresses, a disabled person's link, a changed password, and demotion or signing out with a table open.
- **Mail:** invitations outlast a relay that's down and a crash, and a refused address doesn't hold up the others.
- **Storage:** five kills during copies lost none that was confirmed. A write that fails is refused and leaves the approval. A second server on the same folder won't start.
- **Forms:** slow, refused and lost saves, two reviewers changing one test, switching an outcome's kind, double-clicking an offer, emoji and line breaks saved untouched, and German, Arabic and Hindi locales.
- **Lists:** paging and sorting 51 rules, going back from the history's oldest page, and searching the tables.

I couldn't try backups or the Dockerfile, since `stet deploy docker` needs a tool that isn't installed here.
