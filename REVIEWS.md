# Reviews

## 2027-01-08, at 40ac25f

I drove the built page in Chromium at 360 by 640. 120 random afternoons of 60 steps, with some 1,300
missed trips among fixes, holds, orders, closings and later dates, agreed with a model of my own on the
count, the cabin names, the refusals and the headline. Each read the same after a reload. I also tried
30 random sessions on the sample's clock, double taps, two tabs, odd text, 62 days in a row, a day of
1,000 entries, saved data that was cut short, and a full browser. I didn't try printing or a real phone.

Unless it says otherwise, a case is on her own day, with a cabin for 6 every 10 minutes until 17:05,
and 20 minutes' notice.

### Bugs

**1. In a full browser, entries are lost with no warning once the first notice is dismissed.**

- Input: the filed reports fill the browser. I put 59 in its storage, of about 1,000 entries each. She
  has 13 up top at 16:00, and confirms two arrivals of 1. The second brings "Your changes couldn't be
  saved on this device", and she taps Dismiss. She confirms an arrival of 6 at 16:10, and adds 3 missed
  walkers at 16:20. She deletes an old report to make room, and reloads.
- Right answer: 24 up top, and "Start calling people in now". The count has to follow from the recorded
  trips, and there was room for them before the reload. Until they're saved, the page should say that
  they aren't.
- What it did: it took both later trips with no notice, and showed 24, also after the deletion. After
  the reload it showed 14, a calm "Start calling people in at 16:25", and no warning. A signed closing is
  lost in the same way, and the day comes back open.

**2. On the sample, one missed departure stops the colleague's departures for an hour and a half.**

- Input: at 14:40, with 173 up top, add a missed departure of 3 at 13:05, and save it as it's named, for
  the 14:45. That leaves 170. Drag the clock back to 13:10, and on to 14:40.
- Right answer: 170, as the clock never went before the trip, and the colleague keeps the tally.
- What it did: 245 are up top, and the call has moved from 15:30 to 14:45. The log has every arrival from
  13:15 to 14:30, and none of those six departures. README.md's Limits warn only that the 14:45 is used
  up. This touches only the practice day.

**3. Confirm says "Something went wrong" in the first seconds of a hold.**

- Input: the line is to be held from 16:15 to 16:30. She has 3 on the pad for the 16:15, and confirms
  just after 16:15:00, while the page still shows 16:14, as it can for 5 seconds.
- Right answer: only the refusal, "The line is held…".
- What it did: it showed that, and also "Something went wrong." Nothing was lost.

### For the owner to decide

I saw each of these. Most are in README.md, and look deliberate.

1. **Should a missed trip warn of a correction that she signed since?** With 12 up top, she misses a
   departure of 6 at 16:05, and signs −6 at 16:10. If she then adds the trip, the headline is "Nobody
   needs a ride down", with 6 still there. The dialog says only "That leaves 0 up top."
2. **Should a missed departure be named for a cabin that's still to come?** Every cabin from 16:05 to
   16:55 is logged. At 16:58 she adds an extra one at 16:20, and it's named the 17:05. The page then says
   "The last cabin has gone", 7 minutes before it leaves.
3. **Should a hold that was lifted late refuse a trip that really ran?** She holds the line at 16:10, and
   remembers to lift it at 16:40. The 16:25 can't be added under its own name. She can save it as the
   16:05 and step it to the 16:25 in Fix, which doesn't look at holds.
4. **Should a mended last cabin move the cabins under an order?** She orders the last cabin at 16:45, and
   then mends the timetable's from 17:05 to 17:00. Cabins really leave at 16:30 and 16:40, but the page
   calmly seats everyone on a 16:45. And after an order only for half loads, a mend to 17:10 leaves the
   last cabin at 17:05.
5. **Should "won't fit" allow for the notice?** At 16:54, with 12 up top, it seats 6 on the 16:55, and
   doesn't turn red, though people need 20 minutes to come.
6. **Should a wrong date on the phone end the day?** After one entry with the date a day ahead, the day
   stays at 23:59 once the date is put right. At 16:05 it says "The last cabin has gone", and not why.
7. **Should the busiest moment count a cabin's arrivals before its departures?** 6 come and 6 go at 16:05,
   and 6 come and 5 go at 16:15. The log shows 6 twice, but the report says "busiest at 16:15, with 1
   person".
8. **Should the sample keep a missed trip, and the colleague's, whenever the clock is after it?** One
   that's added in a spell when the day was closed goes if the clock is dragged anywhere into that spell,
   though the ticket says only before its own time. And a missed arrival of 3 at 14:24 replaces the
   colleague's 19 at 14:30, if the clock goes back to 14:25 and on.

The pad can also name a cabin whose hold has just ended, which turned "1 won't fit" into "Start calling
people in now" at one tap. The owner has already said that this stands.

## 2027-01-08, a second look, at 7b31b1d

The code hasn't changed since the review above, so its three bugs are still open. I drove the built page
in Chromium, where that review didn't go. Its default day applies here too. These all held:

- Printing a filed report to PDF, in light and dark, and downloading it.
- Six time zones, a change of zone, and a change to summer time with the page open.
- A killed browser, a frozen tab, blocked storage, a server that hangs or fails, and an upgrade from the
  last release during a day.
- Quick touches on the pad, odd numbers typed in the timetable, editing in the middle of an explanation,
  and fixing a trip on the log's second page.
- 450 random charts at each of three phone sizes. No flag, count or hold's key covered another, and the
  pad never moved.
- 60 sessions of 700 random steps, with cabins for 1 to 250, 2 to 60 minutes apart, and times around
  midnight. I looked only for errors, overflow and a report that changed at a reload.
- 2,800 up top at a quarter of the speed. A tap on the pad took at most 0.13 seconds.

I didn't try a real phone, another browser or a screen reader.

### Bugs

**1. After Clear, its notice covers the counting buttons, and a recount comes out wrong.**

- Input: at 360 by 640, she scrolls Tally down 230 pixels, which shows the pad and the first row of cabins
  together. She taps 8 arriving, taps Clear, and at once taps 6 times where the big button says "+1".
- Right answer: 6 on the pad. She taps once for each person, and Clear is how she starts a count again.
- What it did: "The count was cleared" lay over the whole row, with Undo where "+1" had been. The first
  tap brought back the 8, and the pad had 13. With her thumb in the middle of the button, all 6 taps were
  lost, and the notice stayed 10 seconds more. She can see it, if she's looking at the phone.
- It needs no scrolling in Log. She taps 4 arriving, clears them, and opens "Add a missed trip" within 10
  seconds. The notice hides that dialog's count, and 4 taps on its "+1" counted nobody.

**The earlier bug 1 doesn't need a full browser.** Leave a tab of the last release (1f77534) open, with 13
up top. In a new tab at 16:20, add a missed departure of 6, and close that tab. The old tab's first tap
brings "Your changes couldn't be saved". After Dismiss, it took two arrivals of 6 with no notice, and showed
19 and "Start calling people in now". A reload showed 7, and a calm "at 16:35". That tab ran the old code,
so I don't count it as a new bug, but whoever fixes the earlier one should try it.

### For the owner to decide

I saw each of these. They follow from README.md's rules, and look deliberate.

1. **Should the page say when the phone's clock is behind the log?** With 13 up top at 16:00, the clock
   resets to January 1, 2000, as it might after a flat battery. The page stays at "Mar 2, 2027 16:00". 70
   minutes later, after the last cabin, it still calmly says "Start calling people in at 16:25".
2. **Should a second count for one cabin be named for the next?** With 15 up top at 16:55, she confirms 6,
   and then 3 who squeeze in after them. Those are named the 17:05, so a cabin for 6 leaves with 9 and no
   refusal. The page then says "The last cabin has gone", 10 minutes before it leaves.
3. **Should a stray tap keep its cabin for good?** She taps one departing at 16:04 and leaves it, and holds
   the line until further notice at 16:10. At 16:35 she taps 5 more, and can confirm them during the hold,
   as "6 got on the 16:05".
4. **Should half loads stay half after a mend?** The capacity is mistyped as 60, and she orders "Half
   loads", which is 30. Once it's mended to 6, full cabins are confirmed, and 13 people get a calm call at
   16:25, where cabins of 3 need it at 16:05. The dialog does say "6 to a cabin".
5. **Should an open day's report mention the pad?** With 5 arrivals unconfirmed and nobody else up top, the
   report and its download say "0 are still up top". The download doesn't say that the day is still open.
6. **Should a fix say when it was made, as a missed trip does?** She closes with 1 up top, explains "One
   man walked down", reopens, and at 16:30 fixes the arrival from 1 to 6. The report lists the 6 before
   that signed closing, and nothing shows that she signed for 1.
7. **Should she be told before the oldest report goes?** With 60 filed, starting a day deleted January 1's
   without a word. Deleting one by hand asks first, and suggests a download.
