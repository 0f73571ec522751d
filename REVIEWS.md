# Reviews

## 2027-01-08, at 40ac25f

I drove the built page in Chromium at 360 by 640. 120 random afternoons of 60 steps, with some 1,300
missed trips among fixes, holds, orders, closings and later dates, agreed with a model of my own on the
count, the cabin names, the refusals and the headline. Each read the same after a reload. I also tried
30 random sessions on the sample's clock, double taps, two tabs, odd text, 62 days in a row, a day of
1,000 entries, saved data that was cut short, and a full browser. I didn't try printing or a real phone.

Unless it says otherwise, a case is on her own day, with a cabin for 6 every 10 minutes until 17:05,
and 20 minutes' notice.

### Bugs

**1. In a full browser, entries are lost with no warning once the first notice is dismissed.**

- Input: the filed reports fill the browser. I put 59 in its storage, of about 1,000 entries each. She
  has 13 up top at 16:00, and confirms two arrivals of 1. The second brings "Your changes couldn't be
  saved on this device", and she taps Dismiss. She confirms an arrival of 6 at 16:10, and adds 3 missed
  walkers at 16:20. She deletes an old report to make room, and reloads.
- Right answer: 24 up top, and "Start calling people in now". The count has to follow from the recorded
  trips, and there was room for them before the reload. Until they're saved, the page should say that
  they aren't.
- What it did: it took both later trips with no notice, and showed 24, also after the deletion. After
  the reload it showed 14, a calm "Start calling people in at 16:25", and no warning. A signed closing is
  lost in the same way, and the day comes back open.

**2. On the sample, one missed departure stops the colleague's departures for an hour and a half.**

- Input: at 14:40, with 173 up top, add a missed departure of 3 at 13:05, and save it as it's named, for
  the 14:45. That leaves 170. Drag the clock back to 13:10, and on to 14:40.
- Right answer: 170, as the clock never went before the trip, and the colleague keeps the tally.
- What it did: 245 are up top, and the call has moved from 15:30 to 14:45. The log has every arrival from
  13:15 to 14:30, and none of those six departures. README.md's Limits warn only that the 14:45 is used
  up. This touches only the practice day.

**3. Confirm says "Something went wrong" in the first seconds of a hold.**

- Input: the line is to be held from 16:15 to 16:30. She has 3 on the pad for the 16:15, and confirms
  just after 16:15:00, while the page still shows 16:14, as it can for 5 seconds.
- Right answer: only the refusal, "The line is held…".
- What it did: it showed that, and also "Something went wrong." Nothing was lost.

### For the owner to decide

I saw each of these. Most are in README.md, and look deliberate.

1. **Should a missed trip warn of a correction that she signed since?** With 12 up top, she misses a
   departure of 6 at 16:05, and signs −6 at 16:10. If she then adds the trip, the headline is "Nobody
   needs a ride down", with 6 still there. The dialog says only "That leaves 0 up top."
2. **Should a missed departure be named for a cabin that's still to come?** Every cabin from 16:05 to
   16:55 is logged. At 16:58 she adds an extra one at 16:20, and it's named the 17:05. The page then says
   "The last cabin has gone", 7 minutes before it leaves.
3. **Should a hold that was lifted late refuse a trip that really ran?** She holds the line at 16:10, and
   remembers to lift it at 16:40. The 16:25 can't be added under its own name. She can save it as the
   16:05 and step it to the 16:25 in Fix, which doesn't look at holds.
4. **Should a mended last cabin move the cabins under an order?** She orders the last cabin at 16:45, and
   then mends the timetable's from 17:05 to 17:00. Cabins really leave at 16:30 and 16:40, but the page
   calmly seats everyone on a 16:45. And after an order only for half loads, a mend to 17:10 leaves the
   last cabin at 17:05.
5. **Should "won't fit" allow for the notice?** At 16:54, with 12 up top, it seats 6 on the 16:55, and
   doesn't turn red, though people need 20 minutes to come.
6. **Should a wrong date on the phone end the day?** After one entry with the date a day ahead, the day
   stays at 23:59 once the date is put right. At 16:05 it says "The last cabin has gone", and not why.
7. **Should the busiest moment count a cabin's arrivals before its departures?** 6 come and 6 go at 16:05,
   and 6 come and 5 go at 16:15. The log shows 6 twice, but the report says "busiest at 16:15, with 1
   person".
8. **Should the sample keep a missed trip, and the colleague's, whenever the clock is after it?** One
   that's added in a spell when the day was closed goes if the clock is dragged anywhere into that spell,
   though the ticket says only before its own time. And a missed arrival of 3 at 14:24 replaces the
   colleague's 19 at 14:30, if the clock goes back to 14:25 and on.

The pad can also name a cabin whose hold has just ended, which turned "1 won't fit" into "Start calling
people in now" at one tap. The owner has already said that this stands.
