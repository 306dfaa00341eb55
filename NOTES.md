# Notes

The numbered rules must always hold. The bullets are the other rules that a user would notice.

## Who may do what
This must always hold too.
- A **visitor** sees only the way to sign in. Nobody joins without an invitation.
- A **member** sees every job, their own entries, everyone's slips, and every entry of a finished draw, including those that were skipped. They enter, change and withdraw their own piece.
- An **operator** is a member who also posts, corrects and calls off jobs, starts draws, invites and disables members, and loads the samples. She may enter a piece herself.
- An **admin** is an operator who also gives out roles.

## Jobs
- Measurements are whole millimeters, up to 3,000, from the sheet's top left corner.
- The cover's rectangle includes its own bleed and marks. The spare corner has to be at least 1 mm clear of it, with room for the smallest piece.
- A job has from one to eight inks. A comma or semicolon that's typed among them separates two inks. Any other name will do, and the common ones are drawn in their color.
- A job can't be given a plate date that has passed. The server doesn't know the shop's time zone, so it goes by the last one on Earth.
- A job that's called off has no draw, and its entries stay sealed for good. If the count of entries has changed since the operator looked, her first try at calling it off is stopped.

## Entries
1. I have at most one piece in a draw, and nobody else can enter, change or withdraw it.
2. My piece is accepted only if it fits the empty spare corner with its bleed, and needs no ink that the job doesn't use.
3. Until the draw, nobody else can see my piece, and nobody else is told that I've entered. An operator is told only how many have, and members see no count.
4. While anyone is entered, the job's paper, inks and measurements don't change, and its run can be lengthened but never shortened. Nobody wins fewer copies than the run that they were shown when they entered.
5. Once a job is drawn or called off, nobody can enter, change or withdraw a piece.

- A piece's size is its trimmed size, which is at least 10 mm each way. The grain runs along its height.
- The job sets the bleed, up to 10 mm, which is added on all four sides. Two bleeds may meet edge to edge.
- A new entry is stopped once if its screen has shown another sheet, or a longer run, than the job now has. That holds even if the screen has since refreshed itself. The typing stays, and can be sent again. A run that has grown stops nobody.

## Draws
6. Each draw happens once. Nobody can rerun it, change it or remove it, not even the operator.
7. Every entry comes out of the hat exactly once, as it was entered, even if its owner has been disabled.
8. Winners never overlap, bleed included. They stay in the spare corner, and never touch the cover.
9. My piece is printed at the size I gave, and is turned only if I allowed it and it has no place with the grain. A *place* is a gap where it and the earlier winners can be parted (15).
10. My piece is skipped only if there's no place for it beside the winners that came before it. It's marked "No clean cut" if it had a gap, lying in a way that I allowed, and otherwise "No room".
11. Draws are numbered from 1 in the order that they're held, with no gap or repeat.

- A draw needs at least one entry. A job with none can wait, or be called off.
- The plate date doesn't close the entries. The operator may start the draw before or after it, and is warned if she's early.
- A winner is never moved to make room for a later one, but no cut is fixed before the draw ends.

## Slips
12. I have one slip, and one more for each draw that I've lost since I last won, whether by "No room" or "No clean cut". There's no cap, and a draw that I sit out or a job that's called off changes nothing.

- Slips are counted when the draw starts, and not when the piece is entered.
- The Slips screen lists everyone, including those who are disabled or haven't yet accepted their invitation.

## Names and invitations
13. No change gives anyone a name that someone else already has, including a disabled, invited or sample member. Two names are the same if they differ only in capitals, spaces or invisible characters.
14. Nobody is given a name with nothing but spaces and invisible characters.

- A renaming, an invitation or a loading of the samples that would break those rules is refused whole, so nothing is saved or mailed.
- Anyone can change or respell their own name, and past draws then show the new one. The old one is free at once, as is that of a withdrawn invitation. A member whose saved name is already shared can respell it, but can't come back to it while anyone else has it.
- Inviting an address again, before its invitation is accepted, replaces that invitation and its name. The name may be the same as before.

## Cutting
15. The winners of every new draw can be *parted*: a straight cut from edge to edge, and then such cuts on each part, can leave each alone, crossing no winner or bleed. A cut may run where two bleeds meet.
16. Following a cutting list gives every winner at exactly its trimmed size, and never cuts the cover.

- Each listed cut runs along a trimmed edge of a winner on the part being cut. It may cross bleed, but never a finished piece.
- Cut 1 parts the cover from all the winners, along their trimmed edge nearest to it, and is a down cut if one will do. That goes by where the winners lie, and not by the spare corner.
- Every later part gets its leftmost possible down cut, or else its highest across cut. The left or upper part is finished first. A part with no winner, or that's exactly one finished piece, is left alone.
- A draw from before cuts were checked gets a list if those rules can finish it, even if its bleeds can't be parted. Otherwise it has no rows, and says why.

## Size limits
17. No new or changed piece is accepted that's over its job's size limit, and the limit never stops one that's within it, even if the limit has just changed. A piece is *within* it if its shorter trimmed side is no more than the limit's shorter side, and its longer no more than the limit's longer. Grain, bleed and turning make no difference.
18. An operator can set, change or clear a limit for as long as the job is open, whatever has been entered. A piece that's over a later limit stays in the draw and can win, whoever owns it. Its owner can keep it, bring it within the limit or withdraw it.

- A limit has two sides, each from 10 to 3,000 mm, and may be larger than the spare corner. A new job's form starts with none, and emptying both sides clears it. With none, a piece may fill the whole corner.
- A job's limit is shown beside its run and bleed, and in the entry form, shorter side first. A job with none says nothing of limits to members.

## Screens
19. A size is always shown with its sides in the right order, whatever anyone or anything is called.

- A name, title, paper or ink reads in the direction of its first letter, and leaves the words and figures around it in their order. A list of them runs from left to right. Each is saved just as it was typed.
- "For the plate" calls a piece "Upright" if its height runs down the sheet, and otherwise "On its side".
- "For the guillotine" appears whenever "For the plate" does, and can't be sorted. Neither scrolls sideways on a phone or a tablet. Picking a row shows its part and its cut on a drawing that stays in view. Tab picks every cut in order, from cut 1, however long the list is.
- On A4 and Letter, either way up, all nine columns of "For the plate" fit within the margins, with no ordinary word or figure split. No row of a table breaks across pages.
- "Your luck" lists my five latest draws, the latest first. Under them come the called-off jobs among the five that were posted last, of those that I entered and that have ended. The one posted last comes first.
- A half-filled job or piece comes back after a reload. It's kept on that device until it's sent or canceled, or its owner signs out.

## Corrections
20. If an entry undoes something that I typed in a correction, the form tells me.

- An entry undoes a correction's unsaved changes to the paper, shade, inks and measurements. The message stays beside **Save** for as long as the form is open, even if the entry is withdrawn. It comes back with the half-filled correction, until that's saved or canceled. If a correction that still has such changes comes back while someone is entered, it has the message too, but none of it is put back, and its text is listed to copy.
- Until the draw, an operator can correct whatever rule 4 doesn't fix, including the title, note and plate date. Entrants aren't told. A correction that breaks rule 4 is refused whole.

## The samples
- The samples can be loaded only before any job is posted. Sample members have no accounts.
- The samples count. A real member can enter a sample job, and earn or spend slips there.
