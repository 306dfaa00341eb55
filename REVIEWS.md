# Reviews

## 2027-01-08, after size limits (0aca766)
I found one bug, in what a result shows. I found none in who can enter, who wins or what's saved.

### Bug: a Hebrew or Arabic name makes a result show the piece's size backward
- **Input.** Members called "Ann Reed", "שרה לוי" and "فريد حداد" each enter a card that's 85 wide and 55 high. The operator starts the draw. Look at "Out of the hat" on the job's screen, in a browser or a screenshot. The page's text is in the right order, so reading that back shows nothing wrong.
- **Right answer.** Each row shows the name, `85 × 55` and `1 slip`. These are ordinary names, every entry comes out as it was entered (rule 7), and the order of the sides says which way the grain runs.
- **What it did.** Only Ann's row is right. From left to right, the other two read `1 · 55 × 85 · NAME slip`, so the sides are swapped and the count is parted from "slip". A name that ends in a direction mark, "Bo" and U+202E, is accepted too. Its row reads `Bopils 1 · 55 × 58 ·`, which is a size that nobody entered. The drawing and "For the plate" are right in all three cases.

### For the owner to decide
I saw each of these. They look deliberate, but could hurt someone.
1. **A piece that came before the limit can still take the whole corner** (the first question in NOTES.md). Ann enters 190 × 400 and Bo 54 × 84, and the operator then sets 105 × 180. Ann won and Bo had "No room", on a result that says "Size limit 105 × 180 mm". Ann's saved entry never says that it's over. The operator can also clear the limit, enter a poster of her own and put the limit back, and a member's poster is then refused.
2. **That piece's owner can't correct its title** (the second question). The change is refused with the limit's message, and the piece is drawn under the old title.
3. **A correction to the sheet can be dropped with no message left.** The operator changes the spare width from 200 to 150, and the title. Before she saves, a member enters and then withdraws. The field goes back to 200, the notice about the entry comes and goes, and **Save** saves just the title. The wrong width is fixed by the next entry.
4. **An ink's name can't have a comma or a semicolon,** though the field and NOTES.md say that any name will do. "Pantone 185, coated" becomes the two inks "Pantone 185" and "coated", and a member can enter a piece in just "coated". She does see both before she posts, and the same splitting lets her type a list.
5. **A member can take a name that looks just like another's** (README.md says so). Beside "anna", both "Аnna" with a Cyrillic А and "a", U+202E, "ann", U+202C were accepted. Results show only names, so nobody could tell who won.

### What else I tried, and found right
- **The built server, with 300 members.** A visitor and a member calling the operator's routes, a repeated entry, and looking for a sealed piece in others' replies. Three draws sent at once with 29 entries gave one draw, with just those who got in. Nothing changed after `kill -9` and a restart.
- **Limits.** 162 pieces at the edges of a limit and of the corner. Odd numbers in the form, and the largest runs and dates. 250 random visits to **Correct**, with typing, clearing, reloading, Back and someone else's changes: each of the 176 saves had the limit that its fields showed.
- **Draws.** Six of 300 pieces, with thin strips and corners up to 2,998 × 3,000, took at most 0.05 s each. A separate check could part all their winners, and agreed with every slip. I followed one cutting list by hand.
- **The page.** Back after posting, a lost reply and a reload, withdrawing and entering again over an old draft, a limit set while the draw was being confirmed, and an offline change that the draw overtook.
- **People.** Deleting a sample member, and an operator inviting again someone who was invited as an admin, are both refused.
