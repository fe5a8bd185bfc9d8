# Notes

## Open questions about the spec
- **Should a count also keep what it said last while it was set aside?** The owner's rule is that "whatever a count has said while it was set aside" stays readable, but the owner's cases keep less. A count that's mended from 900 to 90, brought back and then corrected to 91 shows only the 900, so the 90 is gone. For now the cases win. So once a count is brought back, its counter can replace its present numbers without a trace, or delete it.

## Rules that must always hold
A *slot* is a quarter of an hour on the clock, such as 8:00 to 8:15. A *count* is what one person saw in one slot, on one date, in one direction of one street.

### Who may see and do what
- A visitor who isn't signed in sees nothing of the project. Anyone can join, as a neighbor.
- A neighbor sees every street, every count with its counter's name, and every date that's set aside.
- Only an organizer can add, change or remove a street.
- Only an organizer can set aside a date, a single count or an account's counts, or bring them back.
- Nobody can save a count in someone else's name. Only its counter can correct or delete it, so not even an organizer can change what someone saw.
- Only you can take or drop your turn to count. Only you and the organizers can see that it's yours, since it says where you'll be. Others see just that somebody is coming.
- While an account is disabled, its turns are shown to nobody, and have no effect on the list of slots that need a volunteer. They aren't dropped, so they return if it's enabled.
- Only organizers see email addresses, invite people, disable them and give out roles. An address is never sent to a neighbor, and never printed.

### Counts
- Nobody has two counts of the same street, slot, date and direction.
- Nobody saves a count of a slot that hasn't ended.
- No account has more than 500 counts that were saved in the last 24 hours.
- A saved count never moves to another street, date, slot or direction. So once a street has counts, no edit gives either direction the other's name.
- Counts that are set aside stay visible, and nobody can delete them.
- A correction made while a count is set aside, alone or by its date, keeps the numbers and note that it replaced. Every neighbor can read those for as long as the count exists, and they never enter a figure.
- A date or a count that's set aside keeps its reason until it's brought back, by an organizer who has seen that reason.
- Setting an account's counts aside, or bringing them back, deletes nothing, changes no numbers, and touches nobody else's counts.
- A street that has counts can't be removed.

### The typical day
- People who count the same slot, date and direction are averaged as one observation.
- A slot's figure is the average of its observations, so each date weighs the same, however many people counted on it.
- A count that's set aside, or that was made on a weekend, changes no figure and fills no hole.
- A slot that nobody has counted is a hole, and never a zero. A count of zero isn't a hole.
- No daily total appears while any slot in the chosen hours is empty.
- The busiest hour has no holes, and no other fully counted hour is busier.
- Every hole is listed as needing a volunteer, ahead of every slot that has been counted.

## Other rules
- An organizer chooses each street's hours. Readers can't narrow them, since that would be a way to get a daily total out of a day with holes.
- Each direction has a total once it has no holes, and the street's total waits for both.
- There can be several organizers. The first can make others, so that the job can be handed on.
- People's names needn't differ. In a street's list of counts, an organizer sees each counter's email address, which isn't in the spreadsheet.
- Cars, trucks and bicycles are all vehicles, in totals and in the busiest hour.
- Counters are asked to count buses as trucks, and vans and motorcycles as cars.
- The busiest hour is any four slots in a row, such as 7:45 to 8:45, as in a traffic engineer's peak hour.
- Of two equally busy hours, the earlier is shown. Hours are compared by their slots' figures, which are rounded down to 1/720,720 of a vehicle, so the rounding can tip a tie to the later one.
- Times are those on the street's own clocks, wherever the reader is.
- No two streets have the same name, and nor do a street's two directions. Renaming a direction keeps its counts.
- Organizers are trusted to rename a counted street and its directions. Only a direct swap is refused, so two renames can still make one.
- A count has 0 to 2,000 of each kind of vehicle, and is at most 366 days old when it's saved.
- A slot is taken to have ended a minute early, in case a phone's clock is fast.
- When the clocks go back, the repeated hour has just one set of slots, and a count that isn't saved by then has to wait until its slot ends a second time. When they go forward, the skipped hour's slots count as ended.
- A count from a weekend, or from outside the street's hours, is saved and listed but isn't used. The second kind comes into use if the hours are widened.
- A date is set aside for every street, and can be before it comes. It needs a reason, which everyone sees.
- A correction changes a count's numbers and note. To change its date, slot or direction, delete it and enter it again.
- A single count that's set aside stays so when it's corrected, until an organizer brings it back.
- A count keeps three earlier versions at most, and a correction that would need a fourth is refused. One that changes nothing keeps nothing, and nor does one made while the count isn't set aside.
- Earlier versions are shown oldest first, marked "Earlier", in the list of counts and in its spreadsheet.
- The 500 is over all streets, and holds for organizers too. A sheet that would go over is refused whole, and stays on the device. A count uses up one of the 500 until it's 24 hours old, even if it's set aside. Corrections, deleted counts and counts from before there was a limit use up none.
- Once an account is disabled, an organizer can set all its counts aside with one reason, and is first told how many that is. A count that's already set aside alone keeps its reason, and one that's only set aside by its date gets the new one. Enabling the account doesn't bring them back.
- An organizer can bring back, in one step, all of an account's counts that are set aside alone for one reason, whether or not it's disabled. That includes any that were given that very reason singly.
- Either step is refused if the number of counts has changed since the organizer was told it.
- A slot is listed as needing a volunteer until it has three dates in each direction. The fewest dates in its thinner direction come first, then the fewest turns taken, then the fewest dates in all, and then the earliest.
- The tap counter always runs for 15 minutes. It starts at once in a slot's first three minutes, and otherwise waits for the next slot. Its taps stay on the device until they're saved or discarded.
- A half-entered count stays on the device too, with the date and time that it was typed under, until it's saved or canceled.
- A turn can be taken in the next 14 days, for a time that the typical day would use. Several people can take the same one, but nobody has two at once. It goes when its count is saved or its street is removed, and nobody needs one to count.
