# One Day of Traffic

Neighbors count cars, trucks and bicycles for a quarter of an hour at a time, and this app stitches their counts into a typical weekday for each direction of a street, with its holes showing. It gives the busiest fully counted hour, lists the slots that most need a volunteer, and shows a daily total only once there are no holes. An organizer names the streets and sets unusual dates aside. NOTES.md has the rules.

    ADMIN_EMAIL=you@example.com ADMIN_PASSWORD=… stet run --watch

Then open http://127.0.0.1:8081, sign in as that organizer, and add a street. Anyone else can join with a code that's mailed to them, which `stet run` prints. It needs Node 22.15 or later.

    stet prove --thorough && stet test --thorough --scripts

## What's proved
For every change that the server can make (src/state.stet):
- Only an organizer can add, change or remove a street, and only an organizer can set a date or a count aside or bring it back.
- Only its counter can save, correct or delete a count.
- A count that's set aside is never deleted, and nor is a street that has counts.
- No count is saved unless the street's clock says that its slot has ended. Reading that clock is only tested.

For the arithmetic (src/composite.stet and share/), whatever counts it's given:
- In a slot and direction, each date gives one observation, which is the average of its counts, and the slot's figure is the average of those. For each kind of vehicle, it's never more than the highest count. Picking out a slot's counts and passing on their numbers is only tested.
- A count that's set aside, or is from a date that's set aside or a weekend, changes nothing in the typical day.
- A direction has a daily total exactly when every slot in the chosen hours has an ordinary weekday's count, and the street has one exactly when both directions do.
- The search for the busiest hour gives one with no holes, and no fully counted hour is busier. Giving it the right slots, and adding the two directions together, is only tested.
- Given each slot's number of dates, the ranking of slots that need a volunteer has every hole, ahead of the rest.

## What's only tested
Everything else. That includes all that the page shows and how it rounds, that a street's own counts and hours are the ones stitched, who can see what, turns, and accounts. That nobody has two counts of the same slot, date and direction is checked by the store on every save.

Nothing can tell whether a count is honest, or stop one person from joining twice. An organizer can set a doubtful count aside, and disable an account.

## Reading the code
- src/ is the server. Start with state.stet, which has the data and its rules, access.stet, which says who may see and do what, and composite.stet.
- share/ has the types and the arithmetic that the server and the page both use.
- site/ is the page, which starts in site/src/app.stet.

The chart is drawn by hand, since Stet has no part for charts. A street's sections are links and not widgets/tabs, since each is a screen with an address of its own.

## Putting it online
Stet's pages are experimental, and `stet doc KNOWN.pages` lists their known bugs.

For a hosting service, run `stet release --verify --target x86_64-linux-gnu` and then `stet deploy docker`, which adds a Dockerfile and out/backup. Ship everything in out/, and give it these settings. `stet doc DEPLOY BACKUPS` has the rest.
- HOST=0.0.0.0 serves other machines, and PORT is 8080 by default. HOSTS lists the names that people call it by, separated by commas, such as notes.example.com or a router's nas.lan or nas.fritz.box. The server refuses any other, apart from an address or a local name such as localhost.
- STET_BEHIND_PROXY=https says that a proxy in front of it handles TLS. With no proxy, as on a local network, set it to `none`. Passwords and cookies then travel unencrypted.
- DATA is the folder that it saves in, which has to be on a disk that lasts. After the first start, set DATA_THERE=1, so that it won't start empty if that disk is missing. Back it up with `out/backup --from FOLDER --to NEW_FOLDER`, and never with cp.
- ADMIN_EMAIL and ADMIN_PASSWORD add the first organizer. Use an address that's yours, since its mail can reset the password. Organizers can make others, and can demote or disable each other. If none can sign in, a new address adds another.
- SMTP is the mail relay's HOST:PORT, and SMTP_LOGIN is user:password@HOST if it needs a login. MAIL_FROM is the sender's address, and SITE_URL is where a mail's links lead.
