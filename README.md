# The Spare Corner Draw

A printing cooperative's lottery for the unused space on its press sheets. The operator posts a cover job, with a size limit if she likes, and each member enters one small piece, sealed. When she starts the draw, the winners land one by one on a drawing of the sheet, on every screen that has the job open. They land only where a guillotine can part them, and the result lists the cuts. Losing earns an extra slip, and past sheets are kept in a sample book.

SPEC.md is the brief. NOTES.md has the rules.

## Starting it

    ADMIN_EMAIL=you@example.com ADMIN_PASSWORD=choose-a-long-one stet run --watch

Open http://127.0.0.1:8081 and sign in with those. Post a job, or press **Load the samples** to look around. The samples can't be removed, so delete data/ before real use.

Members join by invitation, from the People screen. With no mail settings, the server prints each invitation's link. Operators invite and disable members. Admins also give out roles, and can demote or disable each other.

Nobody can take a name that differs from another's only in capitals, spaces or invisible characters. Other look-alikes aren't caught, such as a Cyrillic а for a Latin a, rn for m, or letters that a direction mark shows backward. Capitals follow Unicode's default rules, so the Turkish ı and İ count as letters of their own.

`stet prove --thorough` and `stet test --thorough --scripts` check it. The tests need Node 22.15 or later, and Chromium.

## What's proved
The numbers are those of the rules in NOTES.md.

These hold for every change that the server can save, including the samples. The store also checks each of them before it saves.
- Only an operator posts, changes or draws a job. A job that's been drawn or called off never changes again, and nor do its entries (5, 6).
- Only you can enter, change or withdraw your piece (1). The one exception is the sample members' pieces, which an operator loads into an empty app.
- A saved piece fits the empty spare corner with its bleed, and adds no ink (2). While anyone is entered, the sheet doesn't change and the run isn't shortened (4).
- A new or changed piece is within the size limit that its job has at that moment (17). A piece that was entered earlier may be over it.
- A draw has each of its job's entries once, as it was entered, and no others (7).
- Winners never overlap, bleed included. They stay in the spare corner and never touch the cover (8).
- Straight cuts from edge to edge can part the winners, crossing no winner or bleed (15). A *place* is a gap where that would hold of a piece and the earlier winners.
- A winner has the size that was entered. It's turned only if that was allowed, and it had no place with the grain (9). It takes the highest place, and then the leftmost.
- A piece is skipped only if there's no place for it, to the millimeter. It's saved as "No clean cut" if there was a gap that it was allowed to lie in, and otherwise as "No room" (10).
- Each draw takes the next number (11). In it you have one slip, and one more for each saved draw that you've lost since you last won (12).
- Nobody is given a name that someone else has, or an invisible one (13, 14). Which names count as the same, or as invisible, is only tested.

"Overlap", "stay in", "touch" and "cross" are proved to mean just what they do on paper, square millimeter by square millimeter. "Within" is proved to mean that a card of the limit's size could cover the trimmed piece, one way round or the other. A refusal is proved to name a missing ink first, then the limit, and then the fit. Its wording is only tested.

For every cutting list, including an earlier draw's (16):
- Each cut takes the sheet, or a part that an earlier cut left and that no other has taken. Every winner ends up as a part of exactly its own size, and no cut passes through a winner or the cover.
- A new draw always has a list.
- That's proved of the cuts that are worked out from the winners' trimmed edges. Taking off the bleed, the order of the cuts, and the words and distances in each row are only tested.

That the operator can't pick the order:
- A draw that she starts gets a new random seed from the system. The hat is given that seed and everyone's slips, and is emptied once. The entries land in just the order that they came out.
- That the hat really shuffles them, with odds that follow the slips, is only tested.

That entries stay secret (3):
- Until its draw, your entry makes no difference to what another member is told about the jobs, the book or the slips. Nor does it affect what happens when they enter, change or withdraw a piece, or change their name. That covers refusals too.
- The same goes for an operator, who may learn how many entries there are, but not whose, and for her posting, correcting or calling off a job. So trying size limits tells her nothing of a piece. Once there's a job, loading the samples is always refused.

That a winner gets the run that they entered for (4):
- The page sends a run with each new entry, and the entry is saved only if the job's run is at least that long. That it sends the longest run that it showed you is only tested.

That no entry is lost by accident:
- Entering, changing or withdrawing a piece leaves every other entry as it was, including your own in other jobs.
- Correcting a job, or its size limit, leaves every entry as it was (18).
- **Call off** works only if the page sends the job's current details, and its current count of entries.

That the server doesn't just refuse:
- An open job accepts any piece that fits, adds no ink and is within its size limit, and saves it as you gave it. You must have no piece there yet, and since you looked, the sheet mustn't have changed or the run been cut.
- While the job is open, you can change your piece into any such piece, unless it has changed since you looked.
- An operator's correction of just the size limit is saved, whatever has been entered (18). The job must be open, have valid measurements, and not have changed since she looked. That a new job or any other correction is saved as she gave it, limit included, is only tested.
- The lottery holds an operator's draw for any open job that has an entry.

## Where the proofs stop
- They cover calls that return, so they don't rule out a panic. They trust Stet's store, and that sign-in finds the right user.
- They're about what's saved and what's kept secret. That the replies and the screens show the saved jobs, results and slips correctly is only tested. On the page, only working out the cuts is proved.
- They don't cover speed, and a request gets only 10 seconds. A draw's speed is only tested. On a large sheet, 300 mixed pieces take under a tenth of a second, and 1,000 small ones under 2 seconds. The result for 60 opens in about a second, and for 1,000 in about 8, since every row is drawn.
- They're about the changes that this release makes. Of the rows that it starts with, only the draws' numbers are checked. So a name that was already shared, a run that was already cut, or a draw that can't be parted stays that way.
- The proofs of secrecy cover the exports that src/privacy.stet lists. Those leave out starting a draw, signing in, passwords, the People screen and the live refresh. They say nothing of how long a reply takes.

## What's checked or only tested
- That only an operator sets someone else's name is checked at each save.
- Entries are sealed, and the compiler checks that only the owner's lookup, the draw and the store's rules can open one. It also checks that only starting a draw and loading the samples can hold a draw.
- The routes, including any new one, are also tested for leaks, by comparing servers that differ only in an entry. That leaves out an operator's loading the samples, and her starting a draw while the entry's own job is open.
- The live refresh is tested: when someone enters, changes or withdraws a piece, another member's open screen is sent the same bytes as before, and no sooner or later, to a tenth of a second. That's on a simulated clock. A real server's next reply is slower after anyone saves anything: with 250 draws, about 15 ms in place of 1. The owner accepts that.
- That a valid withdrawal, renaming, invitation, or press of **Call off** or **Start the draw** gets through is tested.
- That a name, title, paper or ink leaves a size and the words around it in order (19) is tested, by where Chromium puts each letter. One gap is known. Where Stet itself quotes a field, as in "This changed to…", a text with a stray U+2066 to U+2069, or a paragraph separator, can still reorder the rest of that sentence, which has no size in it.
- That the form tells the operator when an entry has undone her typing (20) is tested for each field, with the form open, closed or reloaded.
- So are what "Your luck" lists, the keyboard's way through a long cutting list, and printing on A4 and Letter.
- So are the other screens, the accounts, races, lost replies, crashes and restarts, that an admin from the settings gets a free name, and that data with shared names, with unchecked cuts or from before size limits still opens.

Whoever runs the server can read its data, and an operator could invite a made-up member. Both are trusted not to.

## Finding your way
- share/ has what the page and the server both use: rectangles, sheets, size limits, whether a piece fits, what a guillotine can do, and the cutting list, which the page works out and nothing saves. reading_order.stet keeps a name from reordering its line.
- src/ is the server. state.stet has the data and lists its rules, and access.stet says who sees what. A draw is lottery.stet, which uses history.stet, hat.stet and landing.stet. That finds a place with room.stet and parting.stet, and asks packing.stet whether a skipped piece had a gap. names.stet gives out names, and privacy.stet has the proofs of secrecy. src/scenes/ tests the screens.
- site/src/ is the page, which starts in app.stet. site/catalogs/en.json only isolates what Stet's own sentences quote.
- test/ has scripts that drive the built server and Chromium, for what a scene can't see: where letters lie, and page breaks.

The page uses Stet's look, data_table, zoomable, combobox, dialog, toasts, tooltips, avatar and icons. It leaves out menus and shortcuts, since no screen has more than a few commands, and tabs, since each screen has its own address. A result's two tables draw all their rows, and not just those in view, so that the keyboard and a printer miss none. The order of a draw is a plain list, since it mustn't be sorted. The cutting list's drawing doesn't zoom, since a picked cut could then be out of its frame. There are no uploads: a draw needs only sizes and inks, and winners hand their artwork to the operator.

## Putting it online
Stet's pages are experimental, and `stet doc KNOWN.pages` lists their known bugs.

For a hosting service, run `stet release --verify --target x86_64-linux-gnu` and then `stet deploy docker`, which adds a Dockerfile and out/backup. Ship everything in out/, and give it these settings. `stet doc DEPLOY BACKUPS` has the rest.
- HOST=0.0.0.0 serves other machines, and PORT is 8080 by default. HOSTS lists the names that people call it by, separated by commas, such as notes.example.com or a router's nas.lan or nas.fritz.box. The server refuses any other, apart from an address or a local name such as localhost.
- STET_BEHIND_PROXY=https says that a proxy in front of it handles TLS. With no proxy, as on a local network, set it to `none`. Passwords and cookies then travel unencrypted.
- DATA is the folder that it saves in, which has to be on a disk that lasts. After the first start, set DATA_THERE=1, so that it won't start empty if that disk is missing. Back it up with `out/backup --from FOLDER --to NEW_FOLDER`, and never with cp. Take a backup before upgrading from a release that didn't check cuts, since that one won't start once a piece has had no clean cut. Likewise, a release from before size limits won't start once a job has had one.
- ADMIN_EMAIL and ADMIN_PASSWORD add an admin. Use an address that's yours, since its mail can reset the password. If no admin can sign in, a new address adds another. Each is called the first free of "Admin", "Admin 2" and so on.
- SMTP is the mail relay's HOST:PORT, and SMTP_LOGIN is user:password@HOST if it needs a login. MAIL_FROM is the sender's address, and SITE_URL is where a mail's links lead.
