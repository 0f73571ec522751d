# Still on the Mountain

A phone tally for the attendant at the top of a two-cabin cable car. It counts riders up and down,
and says when to start calling people in so that everyone gets down by closing. It has no server,
keeps its data in the browser, and opens without a signal once it has been visited.

It's written in Stet, whose pages are experimental. It has been tried only in Chromium, and not on a
real phone.

    stet run --watch    # serves it at http://127.0.0.1:8080 (needs Node 22.15 or later)
    stet test           # runs the tests, a few of which need Chromium
    stet prove          # proves the claims
    stet release        # writes the site to site/dist

## Using it

It opens on a sample day, at 14:40. Drag or run the clock, and a colleague keeps the tally. Drag it
back, and the later entries go, yours included. **My own day** takes your timetable and runs by the
phone's clock. The two are saved apart.

- **Tally.** Choose Arrival, Departure or Walkers, tap once for each person, and confirm. The second
  counter marks those who will walk down. Below are the remaining cabins, with anyone who wouldn't
  fit standing outside in red.
- **What if.** Try an earlier last cabin or lighter loads, and the chart marks the extra trips.
  Nothing changes until you put it in force, which logs an order.
- **Log.** See how the count adds up, fix or strike out a trip, or sign a correction.
- **Report.** Close the day, and print or download its report. A day can be reopened until the next
  one starts. The 60 before it stay on the phone.

## Where the brief was silent

- "Up top" means needing a ride. Someone marked as walking down leaves the count at once, and the
  page doesn't know whether they reached the valley.
- A "signed" correction has a plus or a minus, and also a name and a reason.
- The count can't go below zero, since that would hide the next people to arrive. If more board than
  were counted, the departure waits on the pad until walkers or a correction explain them.
- An arrival above the capacity is accepted, since those people are up top regardless.
- **Timetable** mends a typing mistake, so it applies to the whole day, and isn't logged. Raise the
  capacity there from 6 to 60, and a departure that was confirmed as 6 can be fixed to 11, unless it
  left under an order. The capacity then can't go back below 11. A real change is an order.
- The forecast is for those who are up top now, and doesn't guess at later arrivals. It fills the
  last cabins, and the call comes the timetable's notice before the first of those.
- Departures are evenly spaced, counted back from the last cabin. A recorded one uses up the nearest.
- A day can't be closed with a count left on the pad, or replaced until it's closed. Its clock stops
  at 23:59, so a line that runs past midnight isn't supported.

## What's proved

These hold for every input, of the code in site/src/rules, for calls that return.

- The number up top is those who rode up and the walkers who wanted a ride, less those who rode or
  chose to walk down, plus or minus the corrections. It's never below zero, though fixing an early
  trip can take an earlier part of the chart there.
- A departure can't be confirmed above the capacity in force at that moment, which is the latest
  order's, or else the timetable's.
- Afterward, however it's fixed, it stays within the latest order before it. If there was none, it
  stays within the timetable's capacity as that now stands, which may have been mended since. No order
  is above the timetable's capacity.
- Mending the timetable changes no entry. It's refused only if the day is closed, or a departure or an
  order in the log is above the new capacity.
- Recording adds one entry and changes no other. Fixing a trip changes that trip alone, and not its
  time. If either is refused, nothing changes.
- A trip or its fix is refused only if the day is closed, a departure is over capacity, more of an
  arrival would walk down than got off, or the count would go below zero.
- A closed day has nobody unaccounted for, or has an explanation.
- In a forecast, everyone is in a cabin or left over, and nobody is left over while one of its
  cabins has a seat. None of those cabins is overloaded, in the past, after closing or counted twice.
- The extra trips take all who are left over, and one fewer wouldn't.
- The time for the call is at least the notice before every cabin that's needed.

## What's only tested

- That the forecast finds every remaining departure and leaves out one that has just gone, and that
  the call is as late as it can be.
- That a reason, a signature or an explanation has a letter in it. Nothing checks that it makes sense.
- Everything that's drawn or worded: the headline, the chart, the cabins, the log and the report.
- The buttons and forms, both clocks, the sample day, saving, filing reports, two tabs at once, and
  the fit on a phone.

Opening offline and the printed layout were each checked once, by hand.

## The code

site/src/rules has the rules and the wording, with no vars or views. Start at entries.stet and
day.stet. site/src/desk.stet has the state, and site/src/views has the screens.

The page uses Stet's look, icons, dialog, tabs, toasts and data_table. It leaves out extra/undo, since
a log should show its fixes and not forget them, and tooltips and shortcuts, since a gloved thumb has
no hover or keys. The six-line sum is a description list and not a data table, as it has no columns
to name or sort.
