# Notes

## Open questions about the spec
None.

## Rules that must always hold
A *slot* is a quarter of an hour on the clock, such as 8:00 to 8:15. A *count* is what one person saw in one slot, on one date, in one direction of one street, or at its crossing. A *crossing count* has adults and children, and every rule on counts holds for it, with the crossing in place of a direction. A *sheet* is the counts that someone saves at one time. *Motor vehicles* are cars and trucks in both directions.

### Who may see and do what
- A visitor who isn't signed in sees nothing of the project. Anyone can join, as a neighbor.
- A neighbor sees every street, every count with its counter's name, every date that's set aside, and each town's test with its hours and verdict.
- Only an organizer can add, change or remove a street, which includes its crossing and its town's test.
- Only an organizer can set aside a date, a single count or an account's counts, or bring them back.
- Only its counter can save, correct or delete a count, so not even an organizer can change what someone saw.
- Only you can take or drop your turn to count. Only you and the organizers can see that it's yours, and others see just that somebody is coming.
- While an account is disabled, its turns are shown to nobody, and have no effect on the list of slots that need a volunteer. They return if it's enabled.
- Only organizers see email addresses, invite people, disable them and give out roles. An address is never sent to a neighbor, printed or put in the spreadsheet.

### Counts
- Nobody has two counts of the same street, slot, date and direction.
- Nobody saves a count of a slot that hasn't ended.
- A direction or a crossing that wasn't watched is never saved as zero.
- Every time that's shown on a chart or saved with a count is the street's own, by the server's rules for its time zone, on any device whose clock is right.
- No account, not even an organizer's, has more than 500 counts that were saved in the last 24 hours, over all streets. One that's set aside is among them, but not one that's deleted or is from before the limit, and a correction adds none. A sheet that would go over is refused whole, and stays on the device.
- A saved count never moves to another street, date, slot or direction. So once a street has counts, no single edit gives either direction the other's name. Organizers are trusted with any other renaming, which keeps the counts.
- A street that has counts can't be removed.
- A street only has crossing counts while they're turned on. So they're refused while they're off, and can't be turned off while it has any, even ones that are set aside.
- A tap where one of the counter's keys is, or was as the time ran out, counts one for that key or does nothing. It never undoes, saves, discards or leaves the counter.

### Setting aside
- Counts that are set aside stay visible, and nobody can delete them.
- A date or a count that's set aside keeps its reason, through any correction, until it's brought back by an organizer who has seen that reason.
- A correction that changes a count while it's set aside, alone or by its date, keeps the numbers and note that it replaced, and no other correction does. A count keeps three such versions at most, and a correction that would need a fourth is refused. They never enter a figure. For as long as the count exists, every neighbor can read them in the list and the spreadsheet, oldest first and marked "Earlier".
- Setting an account's counts aside, or bringing them back, deletes nothing, changes no numbers, and touches nobody else's counts.

### The typical day
- People who count the same slot, date and direction are averaged as one observation. A slot's figure is the average of its observations, so each date weighs the same.
- A count that's set aside, or that was made on a weekend, changes no figure and fills no hole.
- A slot that nobody has counted is a hole, and never a zero. A count of zero isn't a hole.
- No daily total appears while any slot in the street's hours is empty. Each direction has its own once it has no holes, and the street's waits for both.
- The busiest hour has no holes, and no other fully counted hour is busier.
- Every hole is listed as needing a volunteer, ahead of every slot that has been counted.
- People never enter a vehicle figure, nor vehicles a figure for people, and neither fills the other's holes.
- Zooming changes no slot's figure, nothing that's saved, and nothing that anyone else sees.
- Zoomed hours have a total exactly when none of their slots is empty. It's never called a daily total, and if the rest of the day has holes, the card says that the day has none yet.

### The town's test
- "Met" rests only on fully counted hours that share no slot.
- "Not met" never appears while any slot has a hole, in the crossing or either direction.
- A test never asks for more hours than its street has.

## Other rules

### Streets and people
- No two streets have the same name, and nor do a street's two directions. People's names needn't differ.
- "Count people crossing" starts off. While it's off, nothing else on the street's screens or in its spreadsheet is about the crossing. Turning it off clears the town's test.

### Counting
- Counters are asked to count buses as trucks, and vans and motorcycles as cars. At the crossing, they're asked to include everyone who walks or wheels across, either way.
- A neighbor can watch the crossing alone, or with either or both directions, and it's left out unless they choose it. If it's turned off while they're counting, they can save their vehicles without it.
- A count has 0 to 2,000 of each kind of vehicle or person, and is at most 366 days old when it's saved.
- A slot is taken to have ended a minute early, in case a phone's clock is fast.
- When the clocks go back, the repeated hour has just one set of slots, and a count that isn't saved by then has to wait until its slot ends a second time. When they go forward, the skipped hour's slots count as ended.
- A count from a weekend, or from outside the street's hours, is saved and listed but isn't used. The second kind comes into use if the hours are widened.
- A correction changes only a count's numbers and note, and can't turn vehicles into people or people into vehicles.
- Where the crossing is counted, the list and the spreadsheet have Adults and Children after Bicycles. Cells that don't apply are empty, which includes a crossing count's Direction.
- Taps, and a half-entered count with the date and time that it was typed under, stay on the device until they're saved, discarded or canceled.

### The tap counter
- It always runs for 15 minutes, and once it's open it needs no signal. It starts at once in a slot's first three minutes, and otherwise waits for the next slot.
- Its keys and "Undo last tap" are in full view without scrolling, on phones from 320 by 480 up, upright or sideways. Under "Count now", a message, such as that the signal is lost, goes over the top bar.
- When the time runs out, the note and "Save count" appear under the timer, and "Undo last tap" and "Discard" stay where they were.
- The keyboard's keys count whenever the timer is running and no menu or dialog is open, wherever the focus is.

### Setting aside
- A date is set aside for every street, and can be before it comes. It needs a reason, which everyone sees.
- Once an account is disabled, an organizer can set all its counts aside with one reason. A count that's already set aside alone keeps its reason, and one that's only set aside by its date gets the new one. Enabling the account doesn't bring them back.
- An organizer can bring back, in one step, all of an account's counts that are set aside alone for one reason, however they got it and whether or not the account is disabled. For either step they're first told how many counts that is, and it's refused if the number has changed since.

### Figures
- Cars, trucks and bicycles are all vehicles, in totals and in the busiest hour.
- An hour is any four slots in a row, such as 7:45 to 8:45. Of two equally busy hours, the earlier is shown.
- Each slot's figure is rounded down to 1/720,720 of a vehicle or a person, which the owner has chosen to keep. Where that isn't exact, as with 17 dates, it can tip a tie to the later hour, and an hour of 19.5 can be shown and judged as 19. That can withhold a "Met", but never give one.
- People have their own chart, busiest hour and daily total, by the same rules as vehicles, and each says how many are children. Their busiest hour has its motor vehicles beside it, unless either direction has a hole in that hour. While the crossing has empty slots, the street's card in the list of streets says how many.
- On a chart, each hour that's named begins at its first slot. Where there isn't room to name them all, every second, fourth or eighth one is named, from the first that's shown.

### Zooming
- Any neighbor can zoom to whole hours within the street's, at least an hour apart. Choosing "From" or "To" at or past the other moves the other an hour away. A zoom to all the street's hours is the whole day.
- The charts, their scales, the cards of findings and the printout follow the zoom, and the printout says which hours it shows. The town's test and the slots that need a volunteer are always those of the whole day.
- The zoom is in the page's address, as in `?from=8&to=10`, on a 24-hour clock. If either hour is missing, or they make no sense or don't fit the street's hours, the whole day is shown.

### The town's test
- It asks for 1 to 10,000 people and 0 to 10,000 motor vehicles in the same hour, in one or more separate hours. An hour passes if it has no hole and both its figures reach the test's. They're compared as the whole numbers that are shown, with halves rounded up.
- The earliest hour that passes is listed, then the earliest that passes without overlapping it, and so on, even past the number that the test asks for. The verdict is "Met" if enough are listed, or else "Too early to say" while any slot has a hole, or else "Not met".

### Volunteers
- A slot is listed as needing a volunteer until it has three dates in each direction, and the crossing is a third direction where it's counted. The fewest dates in its thinnest direction come first, then the fewest turns taken, then the fewest dates in all, and then the earliest. An entry names its thinnest direction, or where the crossing is counted, each of the three that's short of dates.
- A turn can be taken in the next 14 days, for a time that the typical day would use. Several people can take the same one, but nobody has two with the same date and clock time. It goes when its count is saved or its street is removed, and nobody needs one to count.
