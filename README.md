# One Day of Traffic

Neighbors count cars, trucks and bicycles for a quarter of an hour at a time, and this app stitches their counts into a typical weekday for each direction of a street, with its holes showing. It gives the busiest fully counted hour, lists the slots that most need a volunteer, and shows a daily total only once there are no holes. Any neighbor can zoom in on some of the hours, and print or send just those. An organizer names the streets and sets unusual dates aside. Under "Edit street" they can also have people counted at the crossing, and enter the town's test for one, which the app then judges. NOTES.md has the rules, and REVIEWS.md has what reviewers have found.

    ADMIN_EMAIL=you@example.com ADMIN_PASSWORD=… stet run --watch

Then open http://127.0.0.1:8081, sign in as that organizer, and add a street. Anyone else can join with a code that's mailed to them, which `stet run` prints. It needs Node 22.15 or later.

    stet prove --thorough && stet test --thorough --scripts

Some tests of the tap counter, of layout and of printing need Chromium.

## What's proved
A *slot* is a quarter of an hour on the clock, and a *hole* is a slot with no figure. A *sheet* is what someone saves at one time, with a count for each direction that they watched. What's said here of a direction's counts and figures holds for the crossing's too.

For every change that the server can make (src/state.stet):
- Only an organizer can add, change or remove a street, which includes its crossing and its town's test, and only an organizer can set a date or a count aside or bring it back.
- Only its counter can save, correct or delete a count, and it never moves to another street, date, slot or direction.
- Once a street has saved counts, no single edit gives either direction the other's name. Two edits can still swap them, and so can new wording, such as "South" for "Northbound".
- A count can't be deleted while it's set aside, and a street can't be removed while it has counts.
- A street only has crossing counts while they're turned on, and its town's test never asks for more hours than it has.
- If a count is corrected while it or its date is set aside, it keeps its earlier numbers and note. Once it's brought back, a correction keeps nothing more, and deleting it erases them all.
- No account has more than 500 counts that were saved in the last 24 hours, and a count keeps the time that it was first saved. Counts from before that rule have no time, and are left out.
- A date or a count that's set aside keeps its reason until it's brought back.
- No count is saved unless its slot is found to have ended.
- Only you can take or drop your turn, unless its street is removed.

For the counts (src/counts.stet and src/set_aside.stet):
- A count is accepted exactly when its street exists, it has a direction or a crossing that's turned on, its slot has ended, it's at most 366 days old, its counter hasn't saved it before, and its whole sheet fits in their 500. It's saved just as it was sent, and nothing is saved for what wasn't watched.
- A correction adds an earlier version exactly when the count is set aside and something changes.
- A counter who has seen their count's latest numbers and note can correct it, unless that would need a fourth earlier version, or turn vehicles into people or people into vehicles.
- Correcting a count, deleting it, setting it aside or bringing it back changes nothing else about it, and no other count.
- An organizer can set aside any date that isn't already. Neither that nor bringing it back changes a count or another date.
- An organizer can set a count aside exactly when it isn't already, and its numbers and note are the ones that they saw. They can bring back a date or a count that's set aside exactly when it's as they saw it, reason and all.
- An organizer can set all of an account's counts aside exactly when it's disabled and they confirm how many that is, which the server tells them. A count that already has a reason of its own keeps it.
- They can undo that exactly when they confirm how many will come back, which is just that account's counts with that reason. Neither step changes anything else about a count or a date.
- A street's list has each of its counts once, and no others, with the saved numbers, note, earlier versions, date, slot, direction and counter's name. Those that are set aside are there too, marked with the reason. Only an organizer is also sent the id of each counter's account.

For the typical day that the server sends (src/typical_day.stet, src/composite.stet and share/):
- It's made from all of that street's saved counts and no others, with the street's own hours and every date that's set aside.
- In each slot and direction, and for each kind of vehicle or person, the figure is the average over dates of each date's average. It's never more than the highest count.
- A count changes nothing if it's from a weekend, or if it or its date is set aside. A slot is a hole exactly when it has no counts apart from those.
- A slot for both directions together is the sum of the two, or a hole if either is.
- A direction has a daily total exactly when it has no holes, and the street has one exactly when both directions do. Each total is the sum of its slots.
- There's a busiest hour whenever some hour is fully counted. It has no holes, its figure is the sum of its four slots, no fully counted hour is busier, and no earlier one is as busy.
- The day has figures for people exactly when the street counts them. A crossing count changes no figure or hole for vehicles, and a count of vehicles changes none for people. No slot's figure for vehicles has any people in it, nor the other way round.
- The workings behind a bar have that bar's figure, and each date's average. The list of streets has every street, with the same figures and holes as its own screen, for both directions together and for the crossing.

For a zoom, which the page cuts from that day (site/src/zoom.stet):
- It has the hours that were asked for if they're in order and within the street's, and otherwise all the street's hours.
- It has just those hours' slots, each with the figure or the hole that it has in the whole day.
- Its total and busiest hour are those of its own slots, by the rules above. So it has a total exactly when its hours have no hole.

For the town's test (share/towns_test.stet and src/composite.stet):
- The server sends a verdict exactly when the street has a test, and judges that test on the same slots that it sends for the charts.
- An hour passes exactly when it has no hole and its people and motor vehicles, rounded with halves going up, reach the test's. The list has the earliest that passes, then the earliest that doesn't overlap it, and so on, each with those figures and its children. No other choice of separate hours would find more.
- The verdict is "Met" exactly when enough are listed. Otherwise it's "Too early to say" if any slot has a hole, and it says how many do.
- The hours behind "Met" share no slot, and each of their slots has an ordinary weekday's count in both directions and at the crossing. "Not met" only appears once every slot has those.

For the volunteers (share/needs.stet, src/turns.stet and src/turn_access.stet):
- Given a typical day, the ranking has each slot with under three dates in either direction or at a crossing that's counted, just once, and no others. They're in the order that NOTES.md gives, so every hole comes first.
- A neighbor's list of turns names nobody else.
- When the server looks up who is coming, it never finds a disabled account's turn. It's only tested that the screens have just the turns that it finds, that no other turn is missing, and that an account's turns return when it's enabled.

### Where the proofs stop
- They begin at what the server is sent. That a sheet has what the volunteer tapped or typed, under the right date, slot and direction, is only tested.
- They end at what the server sends, and at the results of the ranking and the zoom. That the page shows those, and labels them with the right times, is only tested.
- What the page starts from is only tested too: the zoom that it reads from its address, the day and turns that it ranks, and the hour whose motor vehicles it puts beside the people's busiest.
- Averages are rounded down to 1/720,720 of a vehicle or a person, and totals, busiest hours and verdicts are proved of those figures. NOTES.md says what that means for a tie, and for a half.
- They go by accounts, and two accounts can have the same name.
- Finding whether a slot has ended, and today's date on a street, is only tested. So is finding out who has signed in.
- They take the word of Stet's libraries, such as the store, and say nothing of a request that panics.
- The rules for changes don't cover rows that were saved before the rule was added. When a new build starts on such rows, it does check that every count's street exists, that crossing counts are only where they're turned on, and that each test fits its street's hours.

## What's checked at run time
On every save, the store checks that nobody has two counts of the same street, slot, date and direction, and that only an organizer sets someone else's name. A count's type refuses one that has both vehicles and people, or the wrong one of them.

## What's only tested
Everything else. That includes how the page rounds, the tap counter, the order of a street's counts, which of them are marked as yours or as used, who saw how many in the workings, streets' names, which turns can be taken, and accounts. It also includes that a fair request to delete a count is accepted, that a refused sheet stays on the device, how many counts the page offers to bring back, and that email addresses are shown to organizers and never printed. So is what an entry in the list of needs says is lacking.

The layout is only tested, in Chromium. On ten sizes of phone from 320 by 480 up, tests check that the counter's keys are in full view, and that no other control comes to where a key was once the time runs out. At seven widths and for every length of day, they check that each hour's name begins at its first slot. That the keyboard counts wherever the focus is, is only tested too.

The page tells a street's time by rules that the server sends, and a test compares the two in every zone. package.stet forbids the page to call the functions of `locale` that would use the device's zones.

It's only tested that zooming changes nothing that's saved or that others see, that it leaves the town's test and the list of needs alone, and that a zoom's total is never called a daily one. So are the printout, and the number of empty slots on a street's card.

Tests read a count and some taps that were saved before people were counted. That a half-typed count survives an upgrade was only tried by hand.

- **Who can see what** is only tested, apart from the list of turns. Two tests play a scene twice, with a different email address or a different volunteer for a turn, and compare all that outsiders are sent. Another asks as a visitor for each thing that neighbors share, so add any new shared query to it, in src/access.tests.
- **Plain versions** check the code and its claims from another side. src/composite.tests works out drawn days in floating point, share/towns_test.tests judges drawn days in whole numbers, site/src/zoom.tests adds up drawn zooms, and src/routes.tests takes drawn steps on both the server and a plain list of counts.

## If someone spoils the counts
Nothing can tell whether a count is honest. The limit of 500 counts in 24 hours is for each account, and doesn't stop someone who joins many times.

An organizer sees each counter's email address under Counts, and can set a doubtful count aside there. To clear a flood, find that address under People, disable the account, and choose "Set aside or bring back counts" from its menu.

## Reading the code
- src/ is the server. Start with state.stet, which has the data and its rules, access.stet, which says who may see and do what, and composite.stet.
- share/ has the types and the arithmetic that the server and the page both use.
- site/ is the page, which starts in site/src/app.stet.

The charts are drawn by hand, since Stet has no part for charts. The zoom doesn't use extra/zoomable, which enlarges a picture and doesn't choose hours. "From" and "To" are selects and not widgets/range_slider, whose thumbs can meet and don't name their hours. A street's sections are links and not widgets/tabs, since each is a screen with an address of its own.

## Putting it online
Stet's pages are experimental, and `stet doc KNOWN.pages` lists their known bugs.

For a hosting service, run `stet release --verify --target x86_64-linux-gnu` and then `stet deploy docker`, which adds a Dockerfile and out/backup. Ship everything in out/, and give it these settings. `stet doc DEPLOY BACKUPS` has the rest.
- HOST=0.0.0.0 serves other machines, and PORT is 8080 by default. HOSTS lists the names that people call it by, separated by commas, such as notes.example.com or a router's nas.lan or nas.fritz.box. The server refuses any other, apart from an address or a local name such as localhost.
- STET_BEHIND_PROXY=https says that a proxy in front of it handles TLS. With no proxy, as on a local network, set it to `none`. Passwords and cookies then travel unencrypted.
- DATA is the folder that it saves in, which has to be on a disk that lasts. After the first start, set DATA_THERE=1, so that it won't start empty if that disk is missing. Back it up with `out/backup --from FOLDER --to NEW_FOLDER`, and never with cp.
- ADMIN_EMAIL and ADMIN_PASSWORD add the first organizer. Use an address that's yours, since its mail can reset the password. Organizers can make others, and can demote or disable each other. If none can sign in, a new address adds another.
- SMTP is the mail relay's HOST:PORT, and SMTP_LOGIN is user:password@HOST if it needs a login. MAIL_FROM is the sender's address, and SITE_URL is where a mail's links lead.
