# Reviews

## 2027-01-08, at a76150f
I drove the built server in Chromium, with touches at phone sizes, and played scenes.

These were right:
- Fourteen zooms and the whole day of a 24-hour street matched exact fractions. Twelve accounts had saved its 5,976 counts at once, and the server had been restarted. Its day came back in about 25 ms.
- Odd zoom addresses, Back, changing a street's hours under a zoom, and a zoomed printout.
- Odd numbers and notes, the spreadsheet, a visitor's calls, and inviting or joining with an address that's taken.
- Taps and half-typed counts through a reload, a closed tab, a lost reply, a restart and a change of account.
- Correcting a count while an organizer sets it aside, in either order.

I didn't try a real phone, or any other browser.

### Bugs, worst first
**1. When the time runs out, tapping where a vehicle's key was deletes vehicles.**
- Input: on a street with "Count people crossing" on, in a touch window of 390 by 750, choose "Count now" and "Count both directions". Tap Northbound's Cars five times, low on the key, at (90, 335). Let the 15 minutes end, and tap the same spot three more times, as someone would who is watching the road. Then save.
- Right answer: 5 cars. NOTES.md says that taps stay until they're saved or discarded, and a late tap should do nothing. On a street with no crossing, nothing moves.
- What it did: it saved 2 cars. At "Time's up" the keys shrink, and "Undo last tap" jumps onto that spot. Each late tap removes a real one, with no message and no way to get it back. "Save count" lands where Southbound's Trucks was, so one more late tap saves the wrong number unseen.
- Undo also lands on a key at 412 by 780 (Cars), 390 by 664, 375 by 553 and 360 by 640 (Trucks), and 320 by 480 (Bicycles). With the crossing watched too, at 375 by 553, it lands on Adults.

**2. On a phone, a long day's bars are drawn over the wrong hours.**
- Input: a street that's counted from 12 AM to 12 AM, with counts for just 5 to 6 PM. Open its typical weekday in a window that's 360 wide.
- Right answer: the bars stand between the road's "4 PM" and "8 PM".
- What it did: they stand over "12 PM", so the evening rush reads as lunchtime. "4 PM" begins at the slot for 9:45 PM, and "8 PM" is cut off. At 390 wide, "12 PM" begins at 2:30 PM. It was wrong at every width that I tried, from 320 to 430.
- At 320 wide it also happens from 5 AM to 11 PM, where "5 PM" begins at 7:30 PM, and from 6 AM to 10 PM. Days of 12 and 15 hours were right. The cards give the right times.

**3. Someone can have two turns at once, on streets in different time zones.** This is minor, since most projects will have one zone.
- Input: with one street in America/Chicago and one in America/New_York, take 8:00 on the first and 9:00 on the second, on the same date.
- Right answer: the second is refused, since it's the same quarter of an hour, and NOTES.md says that nobody has two at once.
- What it did: it gave both. It then refused 8:00 in New York, which is an hour earlier, saying that there was already a turn at that time.

### For the owner to decide
I saw each of these. The rules allow them, and most are named in NOTES.md or README.md.
- **One new account can make the case, or spoil it.** With nobody else counting, 16 made-up sheets turned a test of four hours to "Met". One count of 2,000 cars took a direction's busiest hour from 360 to 1,105. Neither the verdict nor the printout says how many people counted.
- **A direction's counts can still be turned around.** On a counted street, one edit from Northbound and Southbound to South and North is accepted, and so is an exact swap in two edits. The 50 cars that went north are then shown going south.
- **A swap before the first saved count turns unsaved ones around.** Ann typed 40 cars under Northbound and closed the tab, and the organizer swapped the names. Her form came back with them under Southbound, with no word of the change, and was saved so. Taps that are waiting to be saved do the same.
- **A count's earlier versions can be erased.** Ann changed 50 cars to 6 while the date was set aside. Once it was brought back, she deleted the count, and the kept 50 went with it.
- **A zoom has a total while the day has holes.** With 7 to 8 counted and 8 to 9 empty, 7 to 8 has a total, beside "No daily total yet". SPEC.md allows none while a slot "in the chosen hours" is empty, which fits this reading too. It's the open question in NOTES.md.
- **The busiest hour never runs past midnight.** On a 24-hour street with 400 vehicles from 11:30 PM to 12:30 AM, it's 12 to 1 AM, with 202.

The rounding does what NOTES.md says. With 17 dates, an hour of exactly 19.5 people was "Not met" against 20, which the owner has already chosen to keep, and a tie went to the later hour. The wait when the clocks go back is as described too.
