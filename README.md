# The Spare Corner Draw

When a printing cooperative puts a book cover on its press, part of each sheet would be trimmed away. This web app gives that paper to the members by lottery, for their bookmarks and cards.

The press operator posts a job, which says where the sheet's spare corner is, and may limit the size of a piece. Each member can enter one small piece, which nobody else sees until the draw. When the operator starts the draw, the pieces come out of a hat one by one, on every screen that has the job open. Each lands in the spare corner if there's still a place that a guillotine could cut it out of, and is otherwise skipped. A member whose piece is skipped gets an extra slip in the hat next time. The result lists the cuts to make, and past sheets are kept in a sample book.

SPEC.md is the owner's brief, and NOTES.md has the rules.

## Holding your first draw
Start the server from the project's top folder. It saves its data in data/, and this example takes that to be empty.

    ADMIN_EMAIL=you@example.com ADMIN_PASSWORD=choose-a-long-one stet run

1. **Sign in.** Once the server says that it's listening, open http://127.0.0.1:8080, and sign in with that address and password. You're an admin, so you can do all that an operator can.
2. **Invite a member.** On **People**, give the name `Ann Reed` and the email `ann@example.com`, and press **Invite**. With no mail settings, the server prints her link in the terminal.
3. **Accept as Ann.** Open that link in a private window, so that you stay signed in as the admin. Choose a password, press **Set password** and **Sign in with it**, and sign in as `ann@example.com`.
4. **Post a job.** As the admin, go to **On the press** and press **Post a job**. Give the title `Salt Roads`, a run of `1500`, today as the plate date, and the paper `Munken Pure`. Type `Black` in **Inks**, and press Enter. Leave the measurements as they are, with a spare corner of 200 × 420 mm, and press **Post it**.
5. **Enter a piece.** As Ann, open **Salt Roads**. Give the title `Card`, press **Business card** for a size of 85 × 55, tick **Black**, and press **Put it in the hat**. The admin's screen now says "1 sealed entry".
6. **Start the draw.** As the admin, press **Start the draw** and then **Draw now**. The card lands on both screens, and Ann is told "You won 1,500 copies of Card."
7. **Read the result.** "For the plate" puts the card upright, 428 mm from the sheet's left edge and 18 mm from its top. Under it, "For the guillotine" lists these cuts, and the last of them finishes winner number 1.

| Cut | Take | Size | Direction | From left or top | From right or bottom | Finishes |
|-|-|-|-|-|-|-|
| 1 | The sheet | 640 × 450 | Down | 428 | 212 | |
| 2 | Right of cut 1 | 212 × 450 | Down | 85 | 127 | |
| 3 | Left of cut 2 | 85 × 450 | Across | 18 | 432 | |
| 4 | Below cut 3 | 85 × 432 | Across | 55 | 377 | 1 |

To see fuller sheets, start with no jobs and press **Load the samples**. Neither the samples nor a draw can be removed, so delete data/ before real use.

## What's proved
A proof covers every input, and `stet prove --thorough` checks them all. The numbers are those of the rules in NOTES.md.

These hold for every change that the server can save, including the samples. The store also checks each of them before it saves.
- Only an operator posts, changes or draws a job. A job that's been drawn or called off never changes again, and nor do its entries (5, 6).
- Only you can enter, change or withdraw your piece (1). The one exception is the sample members' pieces, which an operator loads into an empty app.
- A saved piece fits the empty spare corner with its bleed, and adds no ink (2). While anyone is entered, the sheet doesn't change and the run isn't shortened (4).
- A new or changed piece is within the size limit that its job has at that moment (17). A piece that was entered earlier may be over it.
- A draw has each of its job's entries once, as it was entered, and no others (7).
- Winners never overlap, bleed included. They stay in the spare corner and never touch the cover (8).
- Straight cuts from edge to edge can part the winners, crossing no winner or bleed (15). A *place* is a gap where that would hold of a piece and the earlier winners.
- A winner has the size that was entered. It's turned only if that was allowed, and it had no place with the grain (9). It takes the highest place, and then the leftmost.
- A piece is skipped only if there's no place for it, to the millimeter. It's saved as "No clean cut" if there was a gap that it was allowed to lie in, and otherwise as "No room" (10).
- Each draw takes the next number (11). In it you have one slip, and one more for each saved draw that you've lost since you last won (12).
- Nobody is given a name that someone else has, or an invisible one, going by the app's own way of comparing names (13, 14).

"Overlap", "stay in", "touch" and "cross" are proved to mean just what they do on paper, square millimeter by square millimeter. "Within" is proved to mean that a card of the limit's size could cover the trimmed piece, one way round or the other. A refusal is proved to name a missing ink first, then the limit, and then the fit.

These hold for the cuts that are worked out from the winners' trimmed edges, even for an earlier draw (16).
- Each cut takes the sheet, or a part that an earlier cut left and that no other has taken. Every winner ends up as a part of exactly its own size, and no cut passes through a winner or the cover.
- A new draw always has a list.

The operator can't pick the order, provided that the hat really shuffles.
- A draw that she starts gets a new random seed from the system. The hat is given that seed and everyone's slips, and is emptied once. The entries land in just the order that they came out.

Entries stay secret (3).
- Until its draw, your entry makes no difference to what another member is told about the jobs, the book or the slips. Nor does it affect what happens when they enter, change or withdraw a piece, or change their name. That covers refusals too.
- The same goes for an operator, who may learn how many entries there are, but not whose, and for her posting, correcting or calling off a job. So trying size limits tells her nothing of a piece. Once there's a job, loading the samples is always refused.
- Entries are sealed, and the compiler checks that only the owner's lookup, the draw and the store's rules can open one. It also checks that only starting a draw and loading the samples can hold a draw.

A winner gets the run that they entered for (4), provided that the page sends the run that it showed.
- The page sends a run with each new entry, and the entry is saved only if the job's run is at least that long.

No entry is lost by accident.
- Entering, changing or withdrawing a piece leaves every other entry as it was, including your own in other jobs.
- Correcting a job, or its size limit, leaves every entry as it was (18).
- **Call off** works only if the page sends the job's current details, and its current count of entries.

The server doesn't just refuse.
- An open job accepts any piece that fits, adds no ink and is within its size limit, and saves it as you gave it. You must have no piece there yet, and since you looked, the sheet mustn't have changed or the run been shortened.
- While the job is open, you can change your piece into any such piece, unless it has changed since you looked.
- An operator's correction of just the size limit is saved, whatever has been entered (18). The job must be open, have valid measurements, and not have changed since she looked.
- The lottery holds an operator's draw for any open job that has an entry.

### Where the proofs stop
- They cover calls that return, so they don't rule out a panic. They trust Stet's store, and that sign-in finds the right user.
- They're about what's saved and what's kept secret, and not about speed or what a screen shows. On the page, only working out the cuts is proved.
- They're about the changes that this release makes. Of the rows that it starts with, only the draws' numbers are checked. So a name that was already shared or invisible, a run that was already shortened, or a draw that can't be parted stays that way.
- The proofs of secrecy cover the exports that src/privacy.stet lists. Those leave out starting a draw, signing in, passwords, the People screen and the live refresh. They say nothing of how long a reply takes.

## What's only tested
`stet test --thorough --scripts` runs the tests, which need Node 22.15 or later, and Chromium. They check all of these, and no proof does.
- The hat really shuffles the entries, with odds that follow the slips.
- A cutting list takes off the bleed, has its cuts in the right order, and gives the right words and distances in each row.
- The replies and the screens show the saved jobs, results and slips correctly. That includes what "Your luck" lists, and the wording of each refusal.
- A new job is saved as the operator gave it, limit included, and so is a correction of anything but the limit.
- A valid withdrawal, renaming, invitation, or press of **Call off** or **Start the draw** gets through.
- The entry form sends the longest run that it showed you (4).
- The right names count as the same, or as invisible (13, 14), and an admin from the settings gets a free name.
- Only an operator sets someone else's name. The store also checks that at each save.
- No route leaks an entry, including any new route. The test compares servers that differ only in an entry. It leaves out an operator's loading the samples, and her starting a draw while the entry's own job is open.
- When someone enters, changes or withdraws a piece, another member's open screen is sent the same bytes as before, and no sooner or later, to a tenth of a second. That's on a simulated clock.
- A name, title, paper or ink leaves a size and the words around it in order (19). The test goes by where Chromium puts each letter.
- The form tells the operator when an entry has undone her typing (20), for each field, with the form open, closed or reloaded.
- The keyboard reaches every row of a long cutting list, and a result prints on A4 and Letter.
- The accounts and the other screens work, and the app copes with races, lost replies, crashes and restarts.
- Data with shared names, with unchecked cuts or from before size limits still opens.
- A draw ends within the 10 seconds that a request gets. On a large sheet, 300 mixed pieces take under a tenth of a second, and 1,000 small ones take under 2 seconds.

## Known limits
- Whoever runs the server can read its data, and an operator could invite a made-up member. Both are trusted not to. Admins can demote or disable each other.
- A real server's next reply is slower after anyone saves anything, so the live refresh can show that somebody has. With 250 draws, it takes about 15 ms in place of 1. The owner accepts that.
- A result for 60 winners opens in about a second, and one for 1,000 in about 8, since every row is drawn.
- Look-alike names are accepted, such as a Cyrillic а for a Latin a, rn for m, or letters that a direction mark shows backward. Capitals follow Unicode's default rules, so the Turkish ı and İ count as letters of their own.
- Where Stet itself quotes a field, as in "This changed to…", a text with a stray U+2066 to U+2069, or a paragraph separator, can still reorder the rest of that sentence, which has no size in it.
- A device remembers one undone correction for each job. So if two tabs correct a job at once, the later may hide the other's message when the form next opens.
- There are no uploads. A draw needs only sizes and inks, and winners hand their artwork to the operator.
- Stet's support for pages is experimental.

## Finding your way
- share/ has what the page and the server both use: rectangles, sheets, size limits, whether a piece fits, what became of it, what a guillotine can do, and the cutting list, which the page works out and nothing saves. reading_order.stet keeps a name from reordering its line.
- src/ is the server. state.stet has the data and lists its rules, which house_rules.stet spells out. access.stet says who sees what, privacy.stet has the proofs of secrecy, and names.stet gives out names.
- A draw is src/lottery.stet, which uses history.stet, hat.stet and landing.stet. That finds a place with room.stet and parting.stet, and asks gaps.stet whether a skipped piece had a gap. promises.stet says what a draw promises, promise_checks.stet checks that for the store, and harms.stet proves what it rules out.
- site/src/ is the page, which starts in app.stet. site/catalogs/en.json only isolates what Stet's own sentences quote.
- src/scenes/ tests the screens, and follows the example above in first_draw.tests. src/fixtures.tests has the jobs and the calls that the tests share.
- test/ has scripts that drive the built server and Chromium, for what a scene can't see: where letters lie, and page breaks.

While you edit, `stet run --watch` keeps the page up to date at http://127.0.0.1:8081. A printed link still has the port 8080, so change that to 8081.

The page uses Stet's look, data_table, zoomable, combobox, dialog, toasts, tooltips, avatar and icons. It leaves out menus and shortcuts, since no screen has more than a few commands, and tabs, since each screen has its own address. A result's two tables draw all their rows, and not just those in view, so that the keyboard and a printer miss none. The order of a draw is a plain list, since it mustn't be sorted. The cutting list's drawing doesn't zoom, since a picked cut could then be out of its frame.

## Putting it online
For a hosting service, run `stet release --verify --target x86_64-linux-gnu` and then `stet deploy docker`, which adds a Dockerfile and out/backup. Ship everything in out/, and give it these settings. `stet help deploy` lists the other ways to deploy it.
- HOST=0.0.0.0 serves other machines, and PORT is 8080 by default. HOSTS lists the names that people call it by, separated by commas, such as notes.example.com or a router's nas.lan or nas.fritz.box. The server refuses any other, apart from an address or a local name such as localhost.
- STET_BEHIND_PROXY=https says that a proxy in front of it handles TLS. With no proxy, as on a local network, set it to `none`. Passwords and cookies then travel unencrypted.
- DATA is the folder that it saves in, which has to be on a disk that lasts. After the first start, set DATA_THERE=1, so that it won't start empty if that disk is missing. Back it up with `out/backup --from FOLDER --to NEW_FOLDER`, and never with cp. Take a backup before upgrading from a release that didn't check cuts, since that one won't start once a piece has had no clean cut. Likewise, a release from before size limits won't start once a job has had one.
- ADMIN_EMAIL and ADMIN_PASSWORD add an admin. Use an address that's yours, since its mail can reset the password. If no admin can sign in, a new address adds another. Each is called the first free of "Admin", "Admin 2" and so on.
- SMTP is the mail relay's HOST:PORT, and SMTP_LOGIN is user:password@HOST if it needs a login. MAIL_FROM is the sender's address, and SITE_URL is where a mail's links lead.
