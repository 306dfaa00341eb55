# Reviews

## 2027-01-08, after size limits (0aca766)
I found one bug, in what a result shows. I found none in who can enter, who wins or what's saved.

### Bug: a Hebrew or Arabic name makes a result show the piece's size backward
- **Input.** Members called "Ann Reed", "שרה לוי" and "فريد حداد" each enter a card that's 85 wide and 55 high. The operator starts the draw. Look at "Out of the hat" on the job's screen, in a browser or a screenshot. The page's text is in the right order, so reading that back shows nothing wrong.
- **Right answer.** Each row shows the name, `85 × 55` and `1 slip`. These are ordinary names, every entry comes out as it was entered (rule 7), and the order of the sides says which way the grain runs.
- **What it did.** Only Ann's row is right. From left to right, the other two read `1 · 55 × 85 · NAME slip`, so the sides are swapped and the count is parted from "slip". A name that ends in a direction mark, "Bo" and U+202E, is accepted too. Its row reads `Bopils 1 · 55 × 58 ·`, which is a size that nobody entered. The drawing and "For the plate" are right in all three cases.

### For the owner to decide
I saw each of these. They look deliberate, but could hurt someone.
1. **A piece that came before the limit can still take the whole corner** (the first question in NOTES.md). Ann enters 190 × 400 and Bo 54 × 84, and the operator then sets 105 × 180. Ann won and Bo had "No room", on a result that says "Size limit 105 × 180 mm". Ann's saved entry never says that it's over. The operator can also clear the limit, enter a poster of her own and put the limit back, and a member's poster is then refused.
2. **That piece's owner can't correct its title** (the second question). The change is refused with the limit's message, and the piece is drawn under the old title.
3. **A correction to the sheet can be dropped with no message left.** The operator changes the spare width from 200 to 150, and the title. Before she saves, a member enters and then withdraws. The field goes back to 200, the notice about the entry comes and goes, and **Save** saves just the title. The wrong width is fixed by the next entry.
4. **An ink's name can't have a comma or a semicolon,** though the field and NOTES.md say that any name will do. "Pantone 185, coated" becomes the two inks "Pantone 185" and "coated", and a member can enter a piece in just "coated". She does see both before she posts, and the same splitting lets her type a list.
5. **A member can take a name that looks just like another's** (README.md says so). Beside "anna", both "Аnna" with a Cyrillic А and "a", U+202E, "ann", U+202C were accepted. Results show only names, so nobody could tell who won.

### What else I tried, and found right
- **The built server, with 300 members.** A visitor and a member calling the operator's routes, a repeated entry, and looking for a sealed piece in others' replies. Three draws sent at once with 29 entries gave one draw, with just those who got in. Nothing changed after `kill -9` and a restart.
- **Limits.** 162 pieces at the edges of a limit and of the corner. Odd numbers in the form, and the largest runs and dates. 250 random visits to **Correct**, with typing, clearing, reloading, Back and someone else's changes: each of the 176 saves had the limit that its fields showed.
- **Draws.** Six of 300 pieces, with thin strips and corners up to 2,998 × 3,000, took at most 0.05 s each. A separate check could part all their winners, and agreed with every slip. I followed one cutting list by hand.
- **The page.** Back after posting, a lost reply and a reload, withdrawing and entering again over an old draft, a limit set while the draw was being confirmed, and an offline change that the draw overtook.
- **People.** Deleting a sample member, and an operator inviting again someone who was invited as an admin, are both refused.

## 2027-01-08, a second look (08c849c)
I looked where the review above didn't, using the built server and Chromium. I found two small bugs, both in how a result is shown. I found none in who can enter, who wins or what's saved.

### Bug: on paper, "For the plate" spells its "Lies" column one or two letters to a line
- **Input.** Load the samples, open "Bread and Bylaws" at /jobs/2, and print it from Chromium on upright A4, with the default margins.
- **Right answer.** The column reads "Upright" or "On its side", as it does on the screen. The operator needs it to make the plate, and the page has styles for printing.
- **What it did.** It printed `U / pr / ig / ht` and `O / n / it / s / si / d / e` down the page, under the heading `Li / e / s`. The last row broke across two pages, so page 3 starts with a row that has only `d / e`. Jobs 1 (on Letter) and 4 have the same column. Landscape is right, and so are the other columns and the cutting list.

### Bug: in a long cutting list, the keyboard starts at cut 47
- **Input.** A sheet of 1,000 × 700, with a cover of 400 × 670 at (15, 15), a spare corner of 560 × 670 at (425, 15) and a bleed of 3. Sixty members each win with a card of 85 × 55, which takes 132 cuts. Open the result in a window of 1280 × 900 or 390 × 800, and press Tab until a cut is picked.
- **Right answer.** Cut 1, since the list says "Make the cuts in this order". A list of 30 cuts does start there.
- **What it did.** It picked and drew cut 47, and went on to 48. The earlier cuts can still be reached by Shift+Tab or by scrolling.

### For the owner to decide
1. **Inviting a second person at the same address replaces the first, with no warning.** An operator invites "Eve Smith" and then "Tom Smith" at one household address, before Eve has accepted. Both succeed, and People then lists only Tom. It's how an invitation is sent again, so it looks deliberate.
2. **"Your luck" can leave out the newest result.** It lists the five jobs that were posted last, and not those that were drawn last. Bo enters six jobs, and the one that was posted first is drawn last. That win isn't in his list, though it's on the job's screen and in the book.

### What else I tried, and found right
- **Results as they're shown.** I drew 120 random sheets, with the cover on each side, both grains and bleeds of 0, 3 and 10. All 1,434 rows for the plate had the entered size, with no overlap. All 3,893 cuts matched a separate program written from NOTES.md, in order, words and distances. A list of 132 cuts prints whole.
- **Odds.** In 1,500 draws among four members, whoever had the most slips won 652 times, where 676 ± 19 was expected. Every count of slips was right.
- **A shared computer.** Signing out with a second tab open, Back after that, and another member signing in over an ended session. None showed the first member's piece or typing.
- **Accounts.** Used links, disabled invitees, deleting someone who has accepted, a changed password, and two admins demoting each other at once, 40 times. A restart doesn't bring back a demoted admin, or promote a member whose address is in ADMIN_EMAIL.
- **Forms.** One piece changed on two devices, a half-filled job while another is posted, repeated presses of **Post it** on a slow network, an ink typed without Enter, and four languages and time zones.
- **Screens.** Jumping between two results by the history, bad addresses, nine open tabs, dark mode, an operator demoted while she looks, and People with 1,101 members.
- **The data.** A second server on the same folder, and a journal cut in half. Both refuse to start, and say why.
