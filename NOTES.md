# Notes

## Open questions for the owner
There are none.

## Rules that always hold
Who may do what:
- A **visitor** sees only the way to sign in.
- A **member** sees every job, their own entries, every finished draw and everyone's slips. They enter, change and withdraw their own piece.
- An **operator** is a member who also posts, corrects and calls off jobs, sees how many have entered, starts draws, invites and disables members, and loads the samples.
- An **admin** is an operator who also gives out roles.

Entries:
1. I have at most one piece in a draw, and nobody else can enter, change or withdraw it.
2. My piece is accepted only if it fits the empty spare corner with its bleed, and needs no ink that the job doesn't use.
3. Until the draw, nobody else can see my piece, and nobody else is told that I've entered. An operator is told only how many have.
4. While anyone is entered, the job's paper, inks and measurements don't change, and its run can be lengthened but never shortened. Nobody wins fewer copies than the run that they were shown when they entered.
5. Once a job is drawn or called off, nobody can enter, change or withdraw a piece.

Draws:

6. Each draw happens once. Nobody can rerun it, change it or remove it, not even the operator.
7. Every entry comes out of the hat exactly once, as it was entered.
8. Winners never overlap, bleed included. They stay in the spare corner, and never touch the cover.
9. My piece is printed at the size I gave, and is turned only if I allowed it and it has no place with the grain. A *place* is a gap where it and the earlier winners can be parted (15).
10. My piece is skipped only if there's no place for it beside the winners that came before it. It's marked "No clean cut" if it had a gap, lying in a way that I allowed, and otherwise "No room".
11. I have one slip, and one more for each draw that I've lost since I last won.
12. Draws are numbered from 1 in the order that they're held, with no gap or repeat.

Names:

13. No change gives anyone a name that someone else already has, including a disabled, invited or sample member. Two names are the same if they differ only in capitals, spaces or invisible characters.
14. Nobody is given a name with nothing but spaces and invisible characters.

Cutting:

15. The winners of every new draw can be *parted*: a straight cut from edge to edge, and then such cuts on each part, can leave each alone, crossing no winner or bleed. A cut may run where two bleeds meet.
16. Following a cutting list gives every winner at exactly its trimmed size, and never cuts the cover.

Size limits:

17. No new or changed piece is accepted that's over its job's size limit, and the limit never stops one that's within it. A piece is *within* it if its shorter trimmed side is no more than the limit's shorter side, and its longer no more than the limit's longer. Grain, bleed and turning make no difference.
18. An operator can set, change or clear a limit for as long as the job is open. What has been entered makes no difference to that, and stays as it is.

Screens:

19. A size is always shown with its sides in the right order, whatever anyone or anything is called.
20. If an entry undoes something that I typed in a correction, the form tells me.

## Other rules that a user would notice
- Measurements are whole millimeters, up to 3,000, from the sheet's top left corner. A piece is at least 10 mm each way.
- A piece's size is its trimmed size. The job sets the bleed, up to 10 mm, which is added on all four sides. Two bleeds may meet edge to edge.
- A size limit is optional. It has two sides or none, each from 10 to 3,000 mm, and may be larger than the spare corner. It isn't one of the measurements that rule 4 fixes. A new job's form starts with none, and emptying both sides clears it.
- A job's limit is shown beside its run and bleed, and in the entry form, shorter side first. A job with none says nothing of limits to members.
- A piece's missing ink is named before the limit, and the limit before whether it fits. A change of limit never stops an entry that's within the new one, even at the first press.
- The cover's rectangle includes its own bleed and marks. The spare corner has to be at least 1 mm clear of it, with room for the smallest piece.
- The grain runs along a piece's height. "For the plate" calls a piece "Upright" if its height runs down the sheet, and otherwise "On its side".
- A winner takes the highest place, and then the leftmost. It's never moved to make room for a later one, but no cut is fixed before the draw ends.
- "No clean cut" is a loss like any other, and earns a slip.
- "For the guillotine" appears whenever "For the plate" does, and can't be sorted. Neither scrolls sideways on a phone or a tablet. Picking a row shows its part and its cut on a drawing that stays in view. Tab picks every cut in order, from cut 1, however long the list is.
- On A4 and Letter, either way up, all nine columns of "For the plate" fit within the margins, with no ordinary word or figure split. No row of a table breaks across pages.
- Each listed cut runs along a trimmed edge of a winner on the part being cut. It may cross bleed, but never a finished piece.
- Cut 1 parts the cover from all the winners, along their trimmed edge nearest to it, and is a down cut if one will do. That goes by where the winners lie, and not by the spare corner.
- Every later part gets its leftmost possible down cut, or else its highest across cut. The left or upper part is finished first. A part with no winner, or that's exactly one finished piece, is left alone.
- A draw from before cuts were checked keeps its places, results and slips. It gets a list if those rules can finish it, even if its bleeds can't be parted. Otherwise it has no rows, and says why.
- A draw needs at least one entry. A job with none can wait, or be called off.
- Slips are counted when the draw starts, and not when the piece is entered.
- After a draw, every member sees all of its entries, including those that were skipped.
- A job has from one to eight inks. Any name will do, and the common ones are drawn in their color.
- A job can't be given a plate date that has passed. The server doesn't know the shop's time zone, so it goes by the last one on Earth.
- With nobody entered, a job's run can be changed freely. A correction that breaks rule 4 is refused whole.
- An entry undoes a correction's unsaved changes to the paper, shade, inks and measurements. The form then says so beside **Save** for as long as it's open, even if the entry is withdrawn. It also says so when a half-filled correction comes back without such changes, until that's saved or canceled.
- If a half-filled correction with such changes comes back while someone is entered, none of it is put back, and its text is listed to copy.
- A new entry is stopped once if its screen has shown another sheet, or a longer run, than the job now has. That holds even if the screen has since refreshed itself. The typing stays, and can be sent again. A run that has grown stops nobody.
- A half-filled job or piece comes back after a reload. It's kept on that device until it's sent or canceled, or its owner signs out.
- If the count of entries has changed since the operator looked, her first try at calling the job off is stopped.
- A job that's called off has no draw. Nobody's slips change, and its entries stay sealed for good.
- Anyone can change or respell their own name, and past draws then show the new one. The old one is free at once, as is that of a withdrawn invitation.
- A name, title, paper or ink reads in the direction of its first letter, and leaves the words and figures around it in their order. A list of them runs from left to right. Each is saved just as it was typed.
- Renaming, inviting or loading the samples is refused whole if a name is taken, so nothing is saved or mailed. Someone can be invited again under their own name.
- An admin from the server's settings takes the first free of "Admin", "Admin 2", "Admin 3" and so on.
- Members whose saved names are already shared or invisible keep them. They can respell a shared one, but can't come back to it while anyone else has it.
- "Your luck" lists my five latest draws, the latest first. Under them come the called-off jobs among the five that were posted last, of those that I entered and that have ended. The one posted last comes first.
- The Slips screen lists everyone, including those who are disabled or haven't yet accepted their invitation.
- The samples can be loaded only before any job is posted. They stay for good. Sample members have no accounts.

The owner has settled these:
- Extra slips add up, with no cap. They wait for you if you sit a draw out, and a win spends them all.
- Unless the job has a size limit, a piece of any size that fits may enter, even one that fills the corner.
- A job's title, note and plate date can be corrected until the draw. Entrants aren't told.
- A disabled member's piece is still drawn.
- The samples count. A real member can enter a sample job, and earn or spend slips there.
- It doesn't matter that the timing of the live refresh can show that somebody has saved something.
- Before the draw, an operator sees only a count of the entries, so she may enter a piece herself. Members see no count.
- Only the draw closes the entries. The operator may start it before or after the plate date, and is warned if she's early.
- Operators invite members, as admins do. Nobody joins without an invitation.
- A piece that's over a later limit stays in the draw and can win, whoever owns it. Its owner can keep it, bring it within the limit or withdraw it, and can't change it otherwise.
- A comma or semicolon that's typed among the inks separates two inks.
- Look-alike names are accepted.
- Inviting an address again, before its invitation is accepted, replaces that invitation and its name.
