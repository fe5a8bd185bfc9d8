# One Day of Traffic

This is a web app for residents who want a safer crossing, and need figures to ask for one. Nobody can stand at the curb all day, so neighbors take turns counting cars, trucks and bicycles for a quarter of an hour, which is called a *slot*. The app stitches their counts into a typical weekday for each direction of a street. A slot that nobody has counted shows as a *hole*, and there's no daily total until every hole is filled.

## Try it
You need Stet, and Node 22.15 or later. Start the server from this folder:

    ADMIN_EMAIL=olga@example.com ADMIN_PASSWORD=count-every-car stet run --watch

1. Open http://127.0.0.1:8081, and sign in with that email address and password. You're the first organizer.
2. Choose "Add a street", type Elm Street under "Street", and choose "Add street". Its day is all holes.
3. Choose "Enter a count". Set "Date" to Tuesday of last week, and untick "I counted Southbound". Fill in the time and the numbers from the first row below, and choose "Save count". Do the same for the other three rows.

   | Time | Cars | Trucks | Bicycles |
   |-|-|-|-|
   | 8:00–8:15 AM | 30 | 2 | 3 |
   | 8:15–8:30 AM | 45 | 3 | 4 |
   | 8:30–8:45 AM | 50 | 1 | 2 |
   | 8:45–9:00 AM | 35 | 2 | 3 |

4. Choose "Typical weekday". Northbound's busiest fully counted hour is **8:00–9:00 AM**, with **180 vehicles, about one every 20 seconds**. It has no total yet, since 44 of its 48 slots are still empty.

## Using it
Neighbors join with a code that's mailed to them, which `stet run` prints instead. A street's screen lists the slots that most need a volunteer, and lets them take a turn at one. At the curb, "Count now" opens a tap counter with a timer, and "Enter a count" is for one that was made on paper. Any neighbor can open a bar to see the counts behind it, zoom in on some of the hours, or print the day as a report.

An organizer names the streets and chooses their hours. Under "Unusual dates" they can set aside a date such as a parade day, whose counts stay visible but enter no figure. Under "Edit street" they can have people counted at the crossing, and enter the town's test for one, which the app then judges.

NOTES.md has the rules in full.

## What's proved, and what's only tested
This runs every proof and test. Some of the tests need Chromium.

    stet prove --thorough && stet test --thorough --scripts

### Proved
- **Who changes what.** Only an organizer can change a street, or set a date or a count aside or bring it back. Only its counter can save, correct or delete a count. Only you can take or drop your turn, unless its street is removed.
- **Saving.** New counts are accepted exactly when they keep the rules for saving, such as that their slot is found to have ended and that they fit in their counter's 500 for 24 hours. They're saved as they were sent, with nothing for a direction that wasn't watched, and never move to another street, date, slot or direction.
- **Setting aside.** A count that's set aside is still in its street's list, can't be deleted, and keeps whatever a correction replaces meanwhile. Setting a count aside or bringing it back changes nothing else about it.
- **Figures.** A slot's figure is the average over dates of each date's average, from that street's counts alone. Weekends and whatever is set aside change nothing, and a slot with no other counts is a hole. People and vehicles never enter each other's figures. A bar's workings and the list of streets have the same figures as the street's own day.
- **Totals and the busiest hour.** There's a total exactly when there's no hole, and it's the sum of the slots. The busiest hour is the earliest of the fully counted hours that have the most traffic. Both hold for a zoom too, whose slots have the figures that they have in the whole day.
- **The town's test.** The verdict is "Met" exactly when enough separate, fully counted hours pass. "Not met" never appears while any slot has a hole.
- **Volunteers.** The ranking of slots has just those with under three dates in a direction, or at a crossing that's counted, and every hole comes first. A neighbor's list of turns names nobody else.

The proofs begin at what the server is sent, and end at what it sends back, or at the results of the page's zoom and ranking. They're about figures that are rounded down to 1/720,720 of a vehicle or a person, and about accounts, two of which can have the same name. They take the word of Stet's libraries, and say nothing of a request that panics, or of whether rows that were saved before a rule was added keep it.

### Checked on every save
The store refuses a second count by the same person of the same street, slot, date and direction, and a count that has both vehicles and people. It also refuses a change to someone else's name, unless an organizer makes it.

### Only tested
Everything else is only tested, and these parts matter most:
- The page sends what was tapped or typed, under the right date, slot and direction, and keeps it on the device until it's saved.
- The screens, the printout and the spreadsheet show the right figures beside the right times, and a zoom's total is never called a daily one.
- The tap counter's keys fit on ten sizes of phone, and no other control comes to where a key was.
- The server finds who has signed in, what time it is on a street, and whether a slot has ended.
- Visitors see nothing of the project, and neighbors see no email addresses and can't tell who is coming to count.

Other tests compare the typical day, the verdict, the zoom and the server's answers with slow, plain versions, on random counts. Nothing has been tried on a real phone, or in any browser but Chromium.

## Known limits
- In high contrast, the charts have no bars or holes.
- Undo and Discard don't change a save that's waiting for a signal.
- The counter trusts the device's clock, and no other screen mentions unsaved taps.
- If a session ends during a count, the sign-in form takes the keys' place.
- Turns are compared by their clock times, even across time zones.
- A name in a right-to-left script scrambles who saw how many, in a bar's workings.
- Swapping a street's directions before its first saved count turns unsaved ones around.
- The busiest hour never runs past midnight.

## If someone spoils the counts
Nothing can tell whether a count is honest. The limit of 500 counts in 24 hours is for each account, and doesn't stop someone who joins many times.

An organizer sees each counter's email address under Counts, and can set a doubtful count aside there. To clear a flood, find that address under People, disable the account, and choose "Set aside or bring back counts" from its menu.

## Reading the code
- src/ is the server. Start with state.stet, which has the data and lists its rules, access.stet, which says who may see and do what, and composite.stet, which stitches the day. What's proved of that day is in composite/.
- share/ has the types and the arithmetic that the server and the page both use.
- site/ is the page, which starts in site/src/app.stet.
- A module's tests are beside it. src/scenes/ has the tests of the counter, the forms for counts and the screens of figures, with a file for each subject. Its fixtures.tests and tabs.tests have the helpers that tests share.

The charts are drawn by hand, since Stet has no part for charts. The zoom doesn't use extra/zoomable, which enlarges a picture and doesn't choose hours. "From" and "To" are selects and not widgets/range_slider, whose thumbs can meet and don't name their hours. A street's sections are links and not widgets/tabs, since each is a screen with an address of its own.

## Putting it online
Stet's pages are experimental, and `stet doc KNOWN.pages` lists their known bugs.

For a hosting service, run `stet release --verify --target x86_64-linux-gnu` and then `stet deploy docker`, which adds a Dockerfile and out/backup. Ship everything in out/, and give it these settings. `stet doc DEPLOY BACKUPS` has the rest.
- HOST=0.0.0.0 serves other machines, and PORT is 8080 by default. HOSTS lists the names that people call it by, separated by commas, such as notes.example.com or a router's nas.lan or nas.fritz.box. The server refuses any other, apart from an address or a local name such as localhost.
- STET_BEHIND_PROXY=https says that a proxy in front of it handles TLS. With no proxy, as on a local network, set it to `none`. Passwords and cookies then travel unencrypted.
- DATA is the folder that it saves in, which has to be on a disk that lasts. After the first start, set DATA_THERE=1, so that it won't start empty if that disk is missing. Back it up with `out/backup --from FOLDER --to NEW_FOLDER`, and never with cp.
- ADMIN_EMAIL and ADMIN_PASSWORD add the first organizer. Use an address that's yours, since its mail can reset the password. Organizers can make others, and can demote or disable each other. If none can sign in, a new address adds another.
- SMTP is the mail relay's HOST:PORT, and SMTP_LOGIN is user:password@HOST if it needs a login. MAIL_FROM is the sender's address, and SITE_URL is where a mail's links lead.
