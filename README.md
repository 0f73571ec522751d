# Still on the Mountain

A phone tally for the attendant at the top of a two-cabin cable car. It counts riders up and down,
and says when to start calling people in so that everyone gets down by closing. It has no server,
keeps its data in the browser, and opens without a signal once it has been visited.

It's written in Stet, whose pages are experimental. It has been tried only in Chromium, and not on a
real phone.

    stet run --watch     # serves it at http://127.0.0.1:8080 (needs Node 22.15 or later)
    stet test --scripts  # runs the tests, a few of which need Chromium
    stet prove           # proves the claims
    stet release         # writes the site to site/dist

## Using it

It opens on a sample day, at 14:40. Drag or run the clock, and a colleague keeps the tally. Drag it
back, and the later entries go, yours included. **My own day** takes your timetable and runs by the
phone's clock. The two are saved apart.

- **Tally.** Choose Arrival, Departure or Walkers, tap once for each person, and confirm. The second
  counter marks those who will walk down. A departure names its cabin, and the arrows under Confirm
  step it. Below are any holds, each with its Lift, and the remaining cabins, with anyone who wouldn't
  fit standing outside in red.
- **What if.** Try an earlier last cabin, lighter loads or a hold, and the chart marks the extra trips.
  Nothing changes until you put it in force, which logs an order, a hold or both. A trial ends if you
  leave the screen, switch days or mend the timetable.
- **Log.** See how the count adds up, fix or strike out a trip, add a missed one, or sign a correction.
- **Report.** Close the day, and print or download its report. A day can be reopened until the next
  one starts. The 60 before it stay on the phone, and each can be deleted there.

## Cabins and holds

- At a departure's first rider, the pad names the nearest cabin that's neither used up nor held, the
  earlier on a tie. For this the timetable's pace runs all day. The name stays with the count, and she
  can step it, on the pad or in Fix, to any cabin that no other departure has.
- A confirmed departure uses up its cabin and those before it. It has no name if it has no riders, was
  saved before there were names, is made on a later date, or finds no cabin left that it may take. With
  riders and no name, or a name that a mend has taken off the pace, it uses up the cabin nearest its
  own time.
- A cabin with riders on the pad stays in the forecast until it's a whole interval late, unless it's
  used up. A late cabin isn't counted while a hold is on.
- Until a timed hold ends or is lifted, the cabins at or after its start and before its end are held.
  The seats, the call and the extra trips skip them. Holds may overlap, and outlast orders and mends.
- Under a hold until further notice, the cabins are worked out as if the line restarted now. With
  anyone up top, the headline says when it has to restart, or how many won't fit even so.
- While a hold is on, a departure with riders waits on the pad, unless its cabin was due before that
  hold began. The sample's colleague then counts only walkers.
- Holding the line and lifting a hold are logged, and are in the report's notes and the download.

These must always hold:

- The headline is never calm if getting everyone down needs a cabin that's held, late or used up, or if
  anyone is up top during a hold until further notice.
- No two departures name the same cabin.
- Holding the line, lifting a hold or changing a departure's cabin never changes the number up top, or
  another entry.

## Missed trips

- On an open day, Log can add a trip at any minute of that day up to now. Before it's saved, it says
  how many it leaves up top, or why it's refused. It goes in after any entries of the same minute.
- A departure is named as the pad would have named it then, among the cabins that no other departure
  has, in the log or on the pad, and that are due no more than half an interval after it. If there's none,
  it has no name. She can step a name, and changing the time names it afresh.
- The log, the report's notes and the download say when it was added. Fix treats it like any other.
- If a missed trip or a fix changes the number up top, she's first shown each correction that was signed at
  or after the trip's time, and told that those people may be counted twice. It's saved only after a separate
  yes, and the corrections stay as they are.
- On the sample, it goes when the clock is dragged back before the trip's own time.

These must always hold:

- Adding a missed trip changes no other entry, and no count on the pad.
- However it's fixed afterward, an added trip still says when it was added.
- Unless she steps it, a missed departure takes no cabin due more than half an interval after it.

## Warnings

- While any of her own day is unsaved, every screen says so in place of the page's name, and the pad says
  so by its last entry. Deleting a report, or a later change that finds room, saves it all and ends the
  warning. An unsaved sample says so too, while it's showing.
- No notice covers a count or its buttons, however the page is scrolled. Tally draws each in its flow,
  and Undo has a place of its own beside Clear.
- On her own open day, while the phone's date and time are before the latest entry's, Tally and What if say
  that its clock is behind the log, and give both. A calm headline becomes "Check the phone's clock", and an
  urgent or red one stays. A missed trip goes by its own time here, and not by when it was added.

These must always hold:

- Every entry in her log is saved, or the page says otherwise.
- The headline of her open day is never calm while the phone's clock is behind its log.

## Where the brief was silent

- "Up top" means needing a ride. Someone marked as walking down leaves the count at once, and the
  page doesn't know whether they reached the valley.
- A "signed" correction has a plus or a minus, and also a name and a reason.
- The count can't go below zero, since that would hide the next people to arrive. If more board than
  were counted, the departure waits on the pad until walkers or a correction explain them.
- For the same reason, a fix can't cancel out people who came up later. If it would have more going
  down than were up top at some point, it waits until a later correction adds them.
- An arrival above the capacity is accepted, since those people are up top regardless.
- **Timetable** mends a typing mistake, so it applies to the whole day. Raise the capacity there from
  6 to 60, and a departure that was confirmed as 6 can be fixed to 11, unless it left under an order.
  The capacity then can't go back below 11. A real change is an order.
- Once the day has an entry, a mend is logged with the old and new value of each field that changed.
  It's in the report's notes and the download too.
- The capacity can be mended to below an order's. The order stays in the log as written, and the
  smaller of the two is in force.
- Mending the last cabin to before an order's brings that forward too, and logs a new order, unless
  the old one ran later than the timetable. The new order is for the load then in force. A mend never
  makes an order's last cabin later.
- Those "on the pad" are an unconfirmed arrival's riders less those of them walking down, never below
  zero, plus unconfirmed walkers who want a ride. Tally and What if say how many, under the headline.
  With nobody else up top, the headline asks her to confirm them. The count and the forecast leave
  them out.
- The forecast is for those who are up top now, and doesn't guess at later arrivals. It fills the
  last cabins, and the call comes the timetable's notice before the first of those.
- Departures are evenly spaced, counted back from the last cabin that's in force.
- A departure with no name can't be stepped, and waits out any hold that's on. A count that's left on
  the pad overnight loses its name. Undo brings a cleared count back with its own.
- Fix leaves the pad's cabin alone. But Undo or the sample's colleague can leave the pad naming a cabin
  that the log has, and that count then waits until she steps it.
- If Fix gives a struck-out departure riders again, it has its first cabin if that's free. Otherwise, as
  for a trip that becomes a departure, it's named as a missed one would be.
- A cabin before opening can be named, but is never in the forecast.
- A hold that's being tried starts no earlier than now, and lapses at its end. Lifting one asks first.
- A hold outlasts a closing that's undone, but a closed day's chart shades none beyond the closing.
- A missed departure is held to the capacity of its own time. If a hold was on then, it's refused
  unless its cabin was due before that hold began. A later order or hold doesn't stop it.
- Like a fix, a missed trip can't cancel out people who came up later, and waits for a correction.
- A missed trip can be put in a spell when the day was closed, once it has been reopened. Drag the
  sample's clock back into that spell, and the day is closed again, without the trip.
- A missed trip at 23:59 goes before the entries that were made on a later date.
- A day can't be closed with a count left on the pad, or replaced until it's closed. Its clock stops
  at 23:59, so a line that runs past midnight isn't supported.
- An entry that's made on a later date has that date and the phone's time, as in "March 3, 09:00",
  wherever its time is written. The report is still its own day's, and the chart and the forecast still
  end at 23:59.
- A cleared count can be brought back for ten seconds, the latest first, but not once the day is closed.
- The pad and the sign-off form are saved with their day as she goes. An open dialog, a trial or an
  Undo ends at a reload, or when another day is shown, even from another tab.
- A damaged report hides no other. The page says how many can't be read, and they take none of the 60
  places. Reports that an earlier release hid for that reason are listed again, after the rest, and
  stay until she deletes them.
- A new day doesn't start until the last one's report is filed, so a full browser holds it up. The page
  then tells her to download and delete old reports, and deletes none itself. It gets about 5 MB,
  which 60 days of 1,000 entries each would fill. A first day, with no report to delete, starts anyway,
  under the warning that it isn't being saved.
- Any filed report, readable or not, can be deleted after a confirmation that names it. The current
  day can't be.

## Limits

- The notice is her only margin. The call allows for nobody else arriving, so a group that does can
  turn a calm headline straight to red. Once the call is overdue, the forecast also fills cabins that
  leave sooner than people could reach them, so "won't fit" doesn't allow for the notice.
- Dragging the sample's clock back undoes a closing too. If a fix or a missed trip has left the count
  at that time below zero, or a closing unexplained, the earlier entries that no longer fit go as well.
- An entry that's made while the phone's clock is ahead holds the day at that time until it catches
  up, and the entries made meanwhile take that time. If its date was ahead, that's 23:59, so the
  headline stays red with anyone up top, and only the clock's warning says why. A wrong clock that isn't
  behind an entry goes unnoticed.
- Once a hold has ended or been lifted, its cabins are no longer held. So just after it, the pad can
  name one that never ran, and the forecast counts that as a late cabin while it has riders.
- If she saves a missed trip or a fix that a correction already allowed for, it takes another correction to
  undo that.
- If the cabins around its time are all taken, a missed departure can be named for a much earlier one.
- If she confirms a departure in the first seconds of a hold, before the page's clock has caught up, it also
  says "Something went wrong." The count stays on the pad.
- A hold that was lifted late refuses a missed departure that really ran during it. She can add it at a time
  or for a cabin before the hold, and if it has a name, step that in Fix, which doesn't look at holds.
- A missed departure with no name, during a hold, is told to step to another cabin, though she can only
  change its time.
- Under an order, cabins are counted back from the order's last one. Mending the timetable's doesn't move
  them unless it's earlier than that, and after an order only for lighter loads, a later one isn't in force.
- "Half loads" is logged as a number. If the capacity is then mended down, it's no longer half.
- A second count for one cabin is named for the next, which it uses up, and the two aren't held to one
  cabin's capacity. She should fix the first instead.
- A stray tap keeps its cabin for as long as it's on the pad, so riders who are added to it can be confirmed
  during a later hold.
- The report's busiest moment goes by the count at the end of each minute, so it can be below a figure in
  the log.
- An open day's report and its download leave out those on the pad, and the download doesn't say that the
  day is open.
- A fix doesn't say when it was made, so nothing shows that a closing was signed for other figures.
- With 60 reports filed, starting a day deletes the oldest without asking.
- On the sample, a missed trip in a spell when the day was closed goes if the clock is dragged anywhere into
  that spell. And if the clock goes back and on again, a missed trip stands in for the colleague's of the same
  kind, up to 7 minutes after it.
- One tab should do the counting. A tab that hasn't yet heard another's tap overwrites that count.
- What isn't saved is lost at a reload. If another tab saves the day meanwhile, or a newer release has saved
  what this tab can't read, this tab saves nothing over it, and warns until it's reloaded. A tab that's
  still running an earlier release gives only that release's one notice.

## What's proved

These hold for every input to the code in site/src/rules, unless it crashes or never finishes. All of
them rest on a few things that are only tested:

- that the screens pass the rules the right day and time, and show their answers;
- that a day or a report is saved, and read back as it was;
- the minute at which a hold comes on or ends, and taking the cabins' spacing from the timetable.

They don't cover dragging the sample's clock back, which takes entries out of its log.

**The count**

- The number up top is those who rode up and the walkers who wanted a ride, less those who rode or
  chose to walk down, plus or minus the corrections. It's never below zero.
- A fix or a missed trip can't cancel out people who came up after it. A later correction that adds
  people can make room for one, and the chart and the log's running count may then dip below zero until
  that correction. Only she can tell whether a correction already allowed for the same people.
- For a missed trip that changes the number up top, the corrections that are picked to show her are just
  those at or after its time. For such a fix, they include all that are later in the log or have the trip's
  time, and none from earlier on the day's clock.
- Holding the line, lifting a hold or fixing only a departure's cabin leaves the number up top alone.

**The log**

- A departure can't be confirmed above the capacity then in force, which is the smaller of the latest
  order's and the timetable's.
- However it's fixed, it stays within the order that it left under, and within the timetable's capacity.
  If that has been mended since, the mended one applies.
- No two departures in the log name the same cabin.
- Recording adds one entry and changes no other. Fixing a trip changes that trip alone, and keeps its
  time, its date and its first figures. A refusal changes nothing.
- Adding a missed trip puts in one entry, at its own time and after the others of that minute. It
  changes no other entry, and no count on the pad. However it's fixed, it still says when it was added.
- Once the day has an entry, each mend of the timetable is logged with the old one and the new, and that
  entry never changes. A save that changes nothing logs nothing.
- A mend changes no earlier entry. It puts the mended last cabin in force, which may log one order, for
  the same load. But if the latest order ends earlier than that, or later than the old timetable, its
  last cabin stands. An order for lighter loads has a last cabin too.
- Every missed trip, hold, lift and mend is picked for the report's notes.
- A closed day has nobody unaccounted for, or has an explanation. It can be reopened, which is
  logged, and until then it takes no other entry, no fix, no timetable and no count on the pad.

**Refusals**

On an open day, the rules refuse each of these just when it says here. Which reason she's shown is only
tested, as are a form's own checks, such as for a blank field.

- Any trip, whether it's confirmed, fixed or added later: if a departure is over the capacity of its
  time or has another's cabin, more of an arrival would walk down than got off, or the count would go
  below zero.
- A confirmed or missed departure with riders: also if a hold is on at its time, unless its cabin was
  due before that hold began. A fix isn't checked against holds.
- A fix or a missed trip: also if it would cancel out people who came up later.
- A missed trip: also if nobody is counted, its time hasn't come, or it has the pad's cabin.
- A hold: if it has already ended. A lift: if its hold isn't on or to come.
- A correction: if the count would go below zero.
- An order: if it's above the timetable's capacity.
- A mended timetable: if a departure in the log is above its capacity.
- A closing: if the pad has a count, or anyone is unaccounted for with no explanation.

**The pad**

- Confirming logs a count once, as it stood on the pad, and clears it. On a later date it's logged
  without its cabin. If it's refused, it stays there. Neither changing nor confirming one kind of count
  touches the other two.
- The cabin that's picked for a new departure is the nearest that's neither used up nor held, the
  earlier on a tie, and there's one if any is left before midnight.
- A missed departure's is picked the same way, as of its own time, among the cabins that neither the log
  nor the pad has, and that are due no more than half an interval after it. With that name or with none,
  it uses up no cabin later than that.
- Nor does Fix pick a later one, unless the trip has that name or first had it.
- When a cabin is picked, that it stays with the count, stepping it, and which one Fix picks are only
  tested.

**The forecast**

It's for those in the count, so it leaves out arrivals and walkers who are still on the pad. Under a hold
until further notice, it's as if the line restarted now.

- It has each cabin that's still to come, once, up to the last. That leaves out any that's before the
  line opens, used up, held or in the past. The pad's cabin counts until it's a whole interval late, if
  no hold is on.
- Everyone is in a cabin or left over. No cabin is overloaded, and nobody is left over while one has
  a seat.
- The extra trips take all who are left over, and one fewer wouldn't. They're the first cabins that could
  still run after the last, at the same spacing.
- If anyone has a seat, the call is at the last minute that gives the full notice before every cabin
  that's needed. That minute may have passed. Those seats still count then, even if people can't reach
  them in time.

**The headline**

- On an open day it's an alarm just when the forecast leaves someone over, and says how many. On a closed
  day it's an alarm just when someone is unaccounted for.
- Otherwise an open day's is calm, unless it has one of these to say: confirm those on the pad, if nobody
  else is up top; restart by the first cabin that's needed, if the line is held until further notice; call
  now, if the call is due; or check the phone's clock.
- Her own open day's is never calm while any entry is dated after the phone's clock. That check changes
  no urgent or red one, and the time that's picked for the warning is the latest entry's.
- It never says that nobody needs a ride while someone on the pad does. How many are on the pad, and
  the warning that says so, are only tested.
- If it's calm with anyone up top, there's no hold until further notice, and everyone in the count has a
  seat in a cabin that isn't held or used up, and is due more than the notice from now. During a trial,
  those are the trial's cabins.
- A real day's time is the phone's, as it was last read, or its last entry's if that's later. Once its
  date has passed, it's 23:59.

**The filed reports**

- Filing puts a day first, and keeps the 59 before it, and one more for each that's damaged. Any older
  ones go. Filing the same day twice running replaces its report, unless an early release started it.
- Deleting takes out the one report that was chosen, and leaves the others in order.

**The screens**

These assume that a page behaves as Stet's experimental model says.

- No screen can log a trip or a closing by `desk.record`, which doesn't look at the pad.
- No screen deletes a filed report until she has said yes to a question. That the question was about that
  report is only tested.
- No screen saves a missed trip or a fix unless no correction was picked for it, or she has said yes to a
  question. That the question lists them, and goes if they change, is only tested.
- No screen shows a toast. That no other notice covers a count is only tested.

## What's checked as it runs

- A saved day is checked against the log's rules as it's read. If her own day or a filed report
  can't be read, the page says so.
- A reason, a signature or an explanation has to have a letter in it. Finding one is only tested, and
  nothing checks that the words make sense.

## What's only tested

- All else that's drawn or worded: how a time is written, a closed day's headline, the sentence under
  the headline, the chart, the cabins, the log and the report.
- The buttons and forms, Undo, reading the phone's clock and dating an entry by it, the sample day and
  its clock, saving, two tabs at once, the fit on a phone, and what's printed.
- That an open day is never replaced, that a closed one is filed before the next starts, and that
  nothing that's begun on one day reaches another.
- How far each hold is shaded, the chart's key to that, and where the rows mark its gap.
- That a missed trip at 23:59 goes before a later date's entries.
- That the page warns for just as long as her day is unsaved.
- That a damaged report hides no other, and that a start with no room deletes none.
- That anyone who wouldn't fit is red, and that the page opens without a signal. test/built_site.mjs
  tries both on the built site, and a clock that jumps.

Other colors and the printed layout are only checked by hand.

## The code

site/src/rules has the rules and the wording, with no vars or views. Start at entries.stet and
day.stet. afternoon.tests there compares cabins, holds and missed departures with a slow model.
site/src/desk.stet has the state, site/src/filing.stet has the filed reports, and site/src/views has the
screens.

The page uses Stet's look, icons, dialog, tabs and data_table. It leaves out toasts, since they float over
the counts, extra/undo, since a log should show its fixes and not forget them, and tooltips and shortcuts,
since a gloved thumb has no hover or keys. The time of a hold or a missed trip is set by buttons and not by
range_slider, which a glove can't drag to the minute. The six-line sum is a description list and not a data
table, as it has no columns to name or sort.
