# Reviews
Five of the bugs below have been fixed: 1 and 2 of the first review, and 1 to 3 of the second. The owner has chosen to leave everything else here as it is, including a zoom's total.

## 2027-01-08, at a76150f
I drove the built server in Chromium, with touches at phone sizes, and played scenes.

These were right:
- Fourteen zooms and the whole day of a 24-hour street matched exact fractions. Twelve accounts had saved its 5,976 counts at once, and the server had been restarted. Its day came back in about 25 ms.
- Odd zoom addresses, Back, changing a street's hours under a zoom, and a zoomed printout.
- Odd numbers and notes, the spreadsheet, a visitor's calls, and inviting or joining with an address that's taken.
- Taps and half-typed counts through a reload, a closed tab, a lost reply, a restart and a change of account.
- Correcting a count while an organizer sets it aside, in either order.

I didn't try a real phone, or any other browser.

### Bugs, worst first
**1. When the time runs out, tapping where a vehicle's key was deletes vehicles.**
- Input: on a street with "Count people crossing" on, in a touch window of 390 by 750, choose "Count now" and "Count both directions". Tap Northbound's Cars five times, low on the key, at (90, 335). Let the 15 minutes end, and tap the same spot three more times, as someone would who is watching the road. Then save.
- Right answer: 5 cars. NOTES.md says that taps stay until they're saved or discarded, and a late tap should do nothing. On a street with no crossing, nothing moves.
- What it did: it saved 2 cars. At "Time's up" the keys shrink, and "Undo last tap" jumps onto that spot. Each late tap removes a real one, with no message and no way to get it back. "Save count" lands where Southbound's Trucks was, so one more late tap saves the wrong number unseen.
- Undo also lands on a key at 412 by 780 (Cars), 390 by 664, 375 by 553 and 360 by 640 (Trucks), and 320 by 480 (Bicycles). With the crossing watched too, at 375 by 553, it lands on Adults.

**2. On a phone, a long day's bars are drawn over the wrong hours.**
- Input: a street that's counted from 12 AM to 12 AM, with counts for just 5 to 6 PM. Open its typical weekday in a window that's 360 wide.
- Right answer: the bars stand between the road's "4 PM" and "8 PM".
- What it did: they stand over "12 PM", so the evening rush reads as lunchtime. "4 PM" begins at the slot for 9:45 PM, and "8 PM" is cut off. At 390 wide, "12 PM" begins at 2:30 PM. It was wrong at every width that I tried, from 320 to 430.
- At 320 wide it also happens from 5 AM to 11 PM, where "5 PM" begins at 7:30 PM, and from 6 AM to 10 PM. Days of 12 and 15 hours were right. The cards give the right times.

**3. Someone can have two turns at once, on streets in different time zones.** This is minor, since most projects will have one zone.
- Input: with one street in America/Chicago and one in America/New_York, take 8:00 on the first and 9:00 on the second, on the same date.
- Right answer: the second is refused, since it's the same quarter of an hour, and NOTES.md says that nobody has two at once.
- What it did: it gave both. It then refused 8:00 in New York, which is an hour earlier, saying that there was already a turn at that time.

### For the owner to decide
I saw each of these. The rules allow them, and most are named in NOTES.md or README.md.
- **One new account can make the case, or spoil it.** With nobody else counting, 16 made-up sheets turned a test of four hours to "Met". One count of 2,000 cars took a direction's busiest hour from 360 to 1,105. Neither the verdict nor the printout says how many people counted.
- **A direction's counts can still be turned around.** On a counted street, one edit from Northbound and Southbound to South and North is accepted, and so is an exact swap in two edits. The 50 cars that went north are then shown going south.
- **A swap before the first saved count turns unsaved ones around.** Ann typed 40 cars under Northbound and closed the tab, and the organizer swapped the names. Her form came back with them under Southbound, with no word of the change, and was saved so. Taps that are waiting to be saved do the same.
- **A count's earlier versions can be erased.** Ann changed 50 cars to 6 while the date was set aside. Once it was brought back, she deleted the count, and the kept 50 went with it.
- **A zoom has a total while the day has holes.** With 7 to 8 counted and 8 to 9 empty, 7 to 8 has a total, beside "No daily total yet". SPEC.md allows none while a slot "in the chosen hours" is empty, which fits this reading too. It's the open question in NOTES.md.
- **The busiest hour never runs past midnight.** On a 24-hour street with 400 vehicles from 11:30 PM to 12:30 AM, it's 12 to 1 AM, with 202.

The rounding does what NOTES.md says. With 17 dates, an hour of exactly 19.5 people was "Not met" against 20, which the owner has already chosen to keep, and a tie went to the later hour. The wait when the clocks go back is as described too.

## 2027-01-08, at 3753bdc
This looked where the review above didn't. The code is the same, so its three bugs still stand. I drove the built server in Chromium, and moved the browser's clock to run the tap counter.

These were right:
- Upgrading data that the build at 2347964 had saved, and starting with a neighbor's or a new ADMIN_EMAIL. A journal that's cut short is refused.
- Withdrawn and disabled invitations, and two organizers demoting each other at once. Open screens lose their addresses and turns when an organizer is demoted.
- Taps and half-typed counts on two streets, with jumps between them through the history, and a half-typed count that meets another turn's form.
- Double clicks and double taps on Bring back, Drop and taking a turn.
- Sorting the counts, 84 dates behind one bar, a test that 24 hours pass, a printout from dark mode, and readers at both ends of the time zones.
- An organizer's list of 2,600 turns, which came back in 110 ms.

I didn't try a real phone, another browser, a screen reader, or the steps for deploying and backing up.

### Bugs, worst first
**1. Taps are saved an hour off if the browser's time zones are older than the server's.**
- Input: on a street in America/Havana, in Chromium 156, start the tap counter at 13:00 UTC on January 8, 2027. Tap a car, let the time run out, and save.
- Right answer: a count for 9:00 to 9:15, which is the street's time by the server's zones (2026f). NOTES.md says that times are the street's own, wherever the reader is.
- What it did: it saved it for 8:00 to 8:15, with no warning, so it fills the wrong hole.
- Of the 598 zones on offer, only this one and its alias Cuba differed here today. I'd expect the same wherever the clocks' rules have changed since a phone was last updated.

**2. After the account menu has been opened and closed, the keyboard counts nothing.**
- Input: choose "Count both directions", and press F three times. Open the account menu, close it with Escape, and press F five more times.
- Right answer: 8 northbound cars, since the timer is running and the key still shows "F".
- What it did: it stayed at 3, with no message, which someone who is watching the road wouldn't see. Closing the menu by a click outside it does the same.

**3. On a small phone, tapping Bicycles can leave the counter.**
- Input: on a street with no crossing, in a touch window of 375 by 553, choose "Count both directions". Without scrolling, tap Northbound's Bicycles just below its middle, at (90, 520).
- Right answer: one bicycle. README.md says that the keys fit phones from 320 by 480 up, though NOTES.md only promises that where the crossing is counted.
- What it did: it went to the list of streets, while the 15 minutes ran on. The bottom bar covers 55 of each Bicycles key's 88 pixels, and Undo is out of sight. Back returns to the earlier taps.

**4. In high contrast, the typical day has no bars and no holes.**
- Input: open any street's typical weekday with forced colors on, as Windows' contrast themes have. I used Chromium's emulation of that.
- Right answer: the day is drawn with its holes showing, as SPEC.md asks.
- What it did: it drew bare axes, and a legend with no swatches for vehicles or holes. A fully counted day looks like an empty one. The cards can still be read.

**5. An Undo is lost if a save is waiting for a signal.** This is minor.
- Input: tap three cars, and let the time run out. Go offline, choose "Save count" and then "Undo last tap", and go online a few seconds later.
- Right answer: it saves the 2 that the screen shows, or it refuses the Undo, as "Enter a count" refuses typing while it saves.
- What it did: it showed 2, saved 3, and cleared the taps.

**6. A name in a right-to-left script scrambles who saw how many.** This is minor.
- Input: a neighbor named דנה כהן counts 12 cars, and then Eve counts 40 for the same slot, date and direction. Open that slot's workings.
- Right answer: "12 by" and her name, and then "40 by Eve".
- What it did: from left to right, the screen has "12 by 40", her name, and "by Eve". The average is right.

### For the owner to decide
I saw each of these, and the rules allow them.
- **The tap counter trusts the phone's clock.** With that over six hours slow, taps from after 2 PM were saved for 8:00 AM, with no warning.
- **Nothing reminds anyone of taps that they haven't saved.** The list of streets, the street, "Your turns" and "Enter a count" say nothing of them. They only show under that street's "Count now".
- **With no signal, a volunteer can only count one slot on a street.** The next can't begin until the last is saved or discarded.
- **Discard doesn't stop a save that's waiting for a signal.** After "Save count", "Discard" and "Discard it", the count went into the typical day when the signal came back. The page said that it was saved, and a test expects that.
- **A tap that slides 20 pixels up or down isn't counted.** One that slides 14 is, and so is one that slides 20 sideways.
- **Searching the counts misses some of what they show.** "8:00", "Tue" and a counter's email address each find nothing, and two counters can have the same name.
