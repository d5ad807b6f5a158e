# Notes

## Rules that always hold
1. A table is complete only when every household within its declared ranges has exactly one outcome, to the cent.
2. Everyone in a gap really has no rule, and everyone in a conflict is treated differently by the two rules that it names. No gap, conflict or failing test is left out.
3. No table is approved while it has a gap, a conflict or a failing test, whether that's by outcome or by amount.
4. Only a reviewer approves a table, in her own name, and never a table that she wrote. A copy counts as its maker's, so she may approve someone else's copy of her table.
5. Any edit cancels an approval. A change to a test household is an edit.
6. A reviewer approves just the revision that she saw. If an edit, another approval or a withdrawal gets in first, her approval is refused.
7. Only its author changes a table's title, ranges and rules, and a table never changes its author.
8. Only a reviewer changes a table's test households, and never those of her own table. Nothing that an author does removes a reviewer's test, so a table that has any can't be deleted.
9. Only its author and the reviewers can see a table, or tell that it exists. So a heading names only the original and the copies that its reader may open, and an author isn't told of a reviewer's copy.
10. Every change to a table is in its history, in the name of whoever made it. Nobody can rewrite that, or add to it without changing the table.
11. A table that has ever been approved is never deleted, even if every approval was withdrawn.
12. The redline starts from the latest approval that was never withdrawn, or isn't drawn. An approval that an edit cancelled still counts. The redline marks every change to a title, purpose, range, rule or test, and no rule or test that didn't change.
13. A table has up to 100 rules and 200 test households. A number is never given to a second rule or test, though going back brings a removed rule back under its own.
14. Once someone has added 20 MB to the histories in a day, she can't start, copy or edit a table until midnight UTC. That's about 1,000 edits of the largest table. Approving, withdrawing and deleting have no limit.
15. Nobody starts or copies a table while she has 500.
16. Nobody gets an account without an invitation, apart from an admin whom the server's settings add.
17. Every amount that's shown or tested is exact to the cent, at every income. It's worked out exactly and rounded once, with half a cent going up.
18. Every cliff that's shown is real, and none is left out. A cliff is two households within the declared ranges, of the same age and dependents and one cent apart, who each have exactly one outcome, and whose amounts differ by more than one cent. A credit counts as a negative amount.
19. A copy starts out treating every household just as its original did.
20. Making or editing a copy never changes the original's rules, tests, revision or approval, and editing the original never changes the copy's.
21. An invitation ends when its sender stops being an active admin. One from before senders were saved has no sender.
22. Whatever a household's card offers is for that household, including the rules to rewrite.
23. Nothing typed in a name, a title, a purpose or a reason changes how the words and figures around it read, on any screen, whenever it was saved.

## Who may do what
| | Author | Reviewer | Admin |
|-|-|-|-|
| Start a table, and edit or delete her own | yes | yes | yes |
| Copy her own table | yes | yes | yes |
| See or copy other people's tables | no | yes | yes |
| Set tests for someone else's table, approve it, or withdraw its approval | no | yes | yes |
| Invite people, give roles and disable accounts | no | no | yes |

A visitor sees only the sign-in form, which tells a newcomer to ask an admin. Those who once joined by themselves keep their accounts.

## Other rules
- An outcome is an exemption, a rate on the whole income, a fixed tax, a credit or a bracket. A rate, a fixed tax and a credit are above zero, so "nothing to pay" has one spelling.
- A bracket is a base, plus a rate on the income over a threshold. At or under the threshold, a household owes just the base. The base and the threshold may be zero or blank. With both at zero it's saved as the plain rate, in a rule or in a test.
- A bracket is always worded with all three figures, even one that's zero. Stretching a rule, or having it give way, never changes them.
- Rules with the same outcome may overlap. No rule outranks another, so their order means nothing.
- Two outcomes are the same when their kind and all of their figures are. A tax of 10% and a fixed tax of $1,000.00 differ, even for a household that earns $10,000.00.
- Both ends of a range are included. An end that's left blank has no limit.
- Incomes are from $0.00 to $999,999,999,999.99, ages are whole years from 0 to 150, and a household has up to 99 dependents. The top of each counts as "no limit".
- A fraction of a cent that's typed is refused, and never rounded.
- The card of a household with one outcome says what it owes or receives, and a conflict's card says that for each rule. An exemption owes $0.00.
- A test expects an outcome, or that the household owes an amount, which may be $0.00, or receives one above zero. A test by amount passes when the household is within the declared ranges, has exactly one outcome, and that comes to just this amount. So it fails in a conflict, even where the amounts agree.
- A test may expect a household to owe up to $1,999,999,999,999.98, which is the most that any rule can come to.
- What a rule says outside the table's declared ranges is ignored.
- A test household outside the declared ranges fails, so narrowing a table can't silence a test.
- Any reviewer but the table's author may change or remove any of its tests, since reviewers cover for each other and the history shows it.
- An author who tries to delete a table with test households is told that a reviewer must remove them first.
- A table with no test households may be approved, after a warning.
- An invitation belongs to whoever sent it last, and giving the invitee another role doesn't change that. Disabling or demoting an admin withdraws those of hers that haven't been accepted, even expired ones, as "Delete" does. Enabling or promoting her doesn't bring them back.
- An approval stands after its reviewer is demoted or disabled.
- The redline names the revision and the reviewer that it starts from. Its tab says so instead if every approval was withdrawn, or if an earlier build didn't keep that revision's wording.
- The redline compares a rule or a test only with the one that had its number, and lists them by number. One that's removed is struck out whole, a new one is inserted whole, and a changed one marks the words that changed. Nothing is shown as moved. Who set a test isn't part of it, and a name of only spaces counts as none.
- Typed text is saved as it is, and reads in the direction of its first letter. Unicode's overrides, embeddings and isolates in it aren't shown or obeyed, though the redline spells out one that was added or removed, as <U+202E>. A form and the download's cells have the text as it was typed.
- A purpose's lines are shown as typed, in the heading, the redline and the history.
- Saving a form as it was isn't an edit, and leaves an approval in place.
- An open form stays open through any change from elsewhere, unless its table, rule or test is removed.
- Going back to an earlier revision restores its ranges and rules as a new revision, and a removed rule returns under its old number. The title, the purpose and the tests stay as they are.
- A conflict is counted once for each pair of rules. A gap is a box of households. A box that has no other uncovered household next to it is one gap, and an irregular shape counts as several. How that's cut depends only on who has no rule.
- The list of tables keeps the count of gaps that an earlier build saved, until the table's next edit.
- A cliff is counted once for each lower income, outcome below and outcome above. It's shown by its youngest household, and among those the one with the fewest dependents. Its card names the rules that apply to that household on each side.
- The card brings up cliffs after the gaps, conflicts and failing tests. The largest jump comes first, up or down, and ties go by the lowest income, then age, then dependents. The map marks the cliff that's on the card.
- A cliff doesn't make a table incomplete or stop an approval, and the list of tables doesn't count it. Before a reviewer approves, she's told how many there are and the size of the largest. Her entry in the history says how many, if there are any.
- A stretch is offered wherever moving one boundary of one rule across a gap would cover the household on the card, and take in nobody who has a rule. The rule needn't touch the gap. Unless she was typed in or picked on the map, she's the gap's first, with its lowest income, age and dependents.
- The download is exact to the cent, but Excel shows an income of $100,000,000.00 or more rounded, and saves it that way.
- The map isn't drawn if it would have over 2,500 cells. The findings, cliffs included, still cover every household.
- A copy is a new table at revision 1, by whoever made it. It has the original's purpose, declared ranges and rules as they stand when it's made, even if they changed while its form was open. New rules are numbered on from where the original had got to.
- A copy has no tests, approval or redline, and its first test is T1. Its first entry names the original's title and revision as they were then. Being copied adds nothing to the original's history.
- A copy's heading links to its original, and an original's lists its direct copies, newest first, with their authors. Both show today's titles. A list of over five shows the newest five until the reader asks for all.
- A deleted table drops out of those headings, and its copies stay, with no original. It looks the same to someone who may no longer open the original, such as a reviewer who has been demoted.
- A column of the map that holds every age is headed "Any age".
