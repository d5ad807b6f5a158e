# Notes

## Rules that always hold
1. A table is complete only when every household within its declared ranges has exactly one outcome, to the cent.
2. Everyone in a gap really has no rule, and everyone in a conflict is treated differently by the two rules that it names. No gap, conflict or failing test is left out.
3. Every cliff that's shown is real, and none is left out. A cliff is two households within the declared ranges, of the same age and dependents and one cent apart, who each have exactly one outcome, and whose amounts differ by more than one cent. A credit counts as a negative amount.
4. Every amount that's shown or tested is exact to the cent, at every income. It's worked out exactly and rounded once, with half a cent going up.
5. Whatever a household's card offers is for that household, including the rules to rewrite. A stretch is offered wherever moving one boundary of one rule across her gap would cover her, and take in nobody who has a rule, even if the rule doesn't touch the gap.
6. No table is approved while it has a gap, a conflict or a failing test, whether that's by outcome or by amount.
7. Only a reviewer approves a table, in her own name, and never a table that she wrote. A copy counts as its maker's, so she may approve someone else's copy of her table.
8. Any edit cancels an approval. A change to a test household is an edit, and saving a form as it was isn't.
9. A reviewer approves just the revision that she saw. If an edit, another approval or a withdrawal gets in first, her approval is refused.
10. Only its author changes a table's title, ranges and rules, and a table never changes its author.
11. Only a reviewer changes a table's test households, and never those of her own table. Nothing that an author does removes a reviewer's test, so if she tries to delete a table that has any, she's told that a reviewer must remove them first.
12. Only its author and the reviewers can see a table, or tell that it exists. So a heading names only the original and the copies that its reader may open, and an author isn't told of a reviewer's copy.
13. Every change to a table is in its history, in the name of whoever made it. Nobody can rewrite that, or add to it without changing the table.
14. A table that has ever been approved is never deleted, even if every approval was withdrawn.
15. The redline starts from the latest approval that was never withdrawn, even one that an edit cancelled, or else it isn't drawn. It marks every change to a title, purpose, range, rule or test, and no rule or test that didn't change.
16. A copy starts out treating every household just as its original did. Making or editing it never changes the original's rules, tests, revision, approval or history, and editing the original never changes the copy's.
17. A table has up to 100 rules and 200 test households. A number is never given to a second rule or test, though going back brings a removed rule back under its own.
18. Nobody starts or copies a table while she has 500. Once someone has added 20 MB to the histories in a day, which is about 1,000 edits of the largest table, she can't start, copy or edit a table until midnight UTC. Approving, withdrawing and deleting have no limit.
19. Nobody gets an account without an invitation, apart from an admin whom the server's settings add. An invitation belongs to whoever sent it last, whatever role the invitee is later given. When she stops being an active admin, it's deleted for good, even if it has expired.
20. Nothing typed in a name, a title, a purpose or a reason changes how the words and figures around it read, on any screen, whenever it was saved.

## Who may do what
| | Author | Reviewer | Admin |
|-|-|-|-|
| Start a table, and edit, copy or delete her own | yes | yes | yes |
| See or copy other people's tables | no | yes | yes |
| Set tests for someone else's table, approve it, or withdraw its approval | no | yes | yes |
| Invite people, give roles and disable accounts | no | no | yes |

A visitor sees only the sign-in form, which tells a newcomer to ask an admin.

## Other rules
Those that README.md gives aren't repeated here.

**Ranges and outcomes**
- Incomes are from $0.00 to $999,999,999,999.99, ages are whole years from 0 to 150, and a household has up to 99 dependents. An end of a range that's left blank has no limit, and nor does one at the top of its axis.
- A fraction of a cent that's typed is refused, and never rounded.
- An outcome is an exemption, a rate on the whole income, a fixed tax, a credit or a bracket. A rate, a fixed tax and a credit are above zero, so "nothing to pay" has one spelling.
- A bracket is a base, plus a rate on any income over a threshold, and is always worded with all three figures. The base and the threshold may be zero or blank. With both at zero it's saved as the plain rate, in a rule or in a test.
- Two outcomes are the same when their kind and all of their figures are. A tax of 10% and a fixed tax of $1,000.00 differ, even for a household that earns $10,000.00.
- No rule outranks another, so their order means nothing, and rules with the same outcome may overlap. What a rule says outside the table's declared ranges is ignored.

**Findings**
- A gap is a box of households. A box that has no other uncovered household next to it is one gap, and an irregular shape counts as several. How that's cut depends only on who has no rule, though the list of tables has an earlier build's count until the table's next edit.
- A gap's card shows its first household, with the lowest income, age and dependents, unless one was typed in or picked on the map. Stretching a rule, or having it give way, never changes its outcome's figures.
- The card of a household with one outcome says what it owes or receives, and a conflict's card says that for each rule. An exemption owes $0.00.
- The card brings up cliffs after the gaps, conflicts and failing tests. It names the rules that apply on each side of a cliff, and the map marks that cliff.
- A cliff doesn't make a table incomplete or stop an approval, and the list of tables doesn't count it. Before a reviewer approves, she's told how many there are and the size of the largest. Her entry in the history says how many, if there are any.
- The map isn't drawn if it would have over 2,500 cells. A column that holds every age is headed "Any age".

**Tests and approvals**
- A test expects an outcome, or that the household owes from $0.00 to $1,999,999,999,999.98, which is the most that any rule can come to, or that it receives an amount above zero.
- A test of either kind fails if its household is in a gap, in a conflict or outside the declared ranges, so narrowing a table can't silence it.
- Any reviewer but the table's author may change or remove any of its tests, since reviewers cover for each other and the history shows it.
- A table with no test households may be approved, after a warning. An approval stands after its reviewer is demoted or disabled.

**The redline and copies**
- The redline's tab names the revision and the reviewer that it starts from, or says that every approval was withdrawn, or that an earlier build didn't keep that revision's wording. Rules and tests are listed by number, and each is compared only with the one that had its number. One that's removed is struck out whole, a new one is inserted whole, a changed one marks the words that changed, and nothing is shown as moved. Who set a test isn't part of it, and a name of only spaces counts as none.
- A copy is of its original as that stands when it's made, even if it changed while the form was open. It has no redline, its first test is T1, and its first entry names the original's title and revision as they were then.
- A copy's heading links to its original, and an original's to its direct copies. A list of over five shows the newest five until the reader asks for all. Deleting an original leaves its copies.

**Forms, typed text and the download**
- An open form stays open through any change from elsewhere, unless its table, rule or test is removed.
- Typed text reads in the direction of its first letter, and a purpose keeps its lines in the heading, the redline and the history. Unicode's overrides, embeddings and isolates aren't shown or obeyed, though the redline spells out one that was added or removed, as <U+202E>. The text is saved as it was typed, and a form and the download's cells have it that way.
- The download is exact to the cent, but Excel shows an income of $100,000,000.00 or more rounded, and saves it that way.
