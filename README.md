# Still on the Mountain

This is a phone tally for the attendant at the top of a two-cabin cable car. She counts riders up and
down, and it tells her when to start calling people in so that everyone gets down by closing. It has no
server, keeps its data in the browser, and opens without a signal once it has been visited.
[SPEC.md](SPEC.md) is the owner's brief, and this file has the rest of the rules.

It's written in Stet, whose pages are experimental. It has been tried only in Chromium, and not on a
real phone or with a screen reader.

## Running it

You need Stet, and Node 22.15 or later. Some of the tests also need Chromium.

    stet run --watch     # serves the page at http://127.0.0.1:8080
    stet test --scripts  # runs the tests
    stet prove           # proves the claims
    stet release         # writes the site to site/dist

## An example

Open the page in a browser that hasn't visited it. The day goes by your own clock, so this example has a
late last cabin, and works at any time before 23:15. A test in site/src/app.tests takes the same steps.

1. Press **My own day**. Set the last cabin down to 23:55, the minutes between cabins to 10, the capacity
   to 6, and the minutes for people to come to 20. Press **Start counting**. The headline is "Nobody needs
   a ride down".
2. Thirteen people get off a cabin. Press **+5** twice and the big **+1** three times, and then **Confirm
   arrival**.
3. Read the call. The headline is "Start calling people in at 23:15", and under it is "Bringing 13 people
   down takes the last 3 cabins, from 23:35 to 23:55."
4. Six ride down. Press **Departure**, **+5**, the big **+1** and **Confirm departure**. The other seven
   need only two cabins, so the headline is now "Start calling people in at 23:25".
5. Open **Report**. It asks "What happened to the 7 people unaccounted for?" Write "Staying at the hut",
   sign with your name, and press **Close the day**. The report says "13 rode up, and 7 are unaccounted
   for".

## The screens

The page opens on a sample day, at 14:40, whose clock you can drag or run. **My own day** takes your
timetable and runs by the phone's clock. The two days are saved apart, and have the same four screens.

- **Tally** has the headline, the chart and the *pad*, which is the big buttons and whatever has been
  tapped on them but not yet confirmed. She chooses Arrival, Departure or Walkers, taps once for each
  person, and confirms. A second counter marks those who will walk down. Below are any holds, and the
  remaining cabins.
- **What if** tries an earlier last cabin, lighter loads or a stop to the line. Nothing changes until she
  puts the trial in force. A new last cabin or load is then logged as an *order*, and a stop as a *hold*.
- **Log** shows how the count adds up. There she can *fix* or strike out a trip, add a *missed trip*, or
  sign a *correction*.
- **Report** is where she closes the day, prints or downloads its report, and reads earlier ones.

On her own day, **Timetable** puts right a typing mistake in the timetable, which is called a *mend*. The
timetable's *interval* is the time between cabins, and its *notice* is how long people take to come.

## Rules that must always hold

- The number up top follows from the recorded trips and her signed corrections.
- A departure can't be confirmed above the capacity then in force.
- No two departures name the same cabin.
- Fixing a trip changes no other entry. Adding a missed trip changes no other entry, and no count on the
  pad.
- Holding the line, lifting a hold or changing a departure's cabin never changes the number up top, or
  another entry.
- However it's fixed afterward, a missed trip still says when it was added.
- Unless she steps it, a missed departure takes no cabin due more than half an interval after it.
- The headline is never calm if getting everyone down needs a cabin that's held, late or used up, or if
  anyone is up top during a hold until further notice. Nor is it calm on her open day while the phone's
  clock is behind the log.
- Closing with anyone unaccounted for requires a written explanation.
- Every entry in her log is saved, or the page says otherwise.

## The other rules

### The count

- "Up top" means needing a ride. It's those who rode up and the walkers who wanted a ride, less those who
  rode or chose to walk down, plus or minus the corrections. Someone marked as walking down leaves the
  count at once, and the page doesn't know whether they reached the valley.
- An arrival can't have more walking down than got off. One above the capacity is accepted, since those
  people are up top regardless.
- The count can't go below zero, since that would hide the next people to arrive. If more board than were
  counted, the departure waits on the pad until walkers or a correction explain them.
- A correction has a plus or a minus, a name and a reason.

### The pad

- Each kind of trip has its own count. Confirming logs it once and clears it, and a refused one stays.
- Those "on the pad" are an unconfirmed arrival's riders less those of them walking down, never below
  zero, plus unconfirmed walkers who want a ride. The count and the forecast leave them out, and Tally and
  What if say how many they are.
- Undo brings back a cleared count, with its cabin, for ten seconds and the latest first. It's only on
  Tally, in a place of its own beside Clear, and it ends when the day is closed.
- No notice covers a count or its buttons, however the page is scrolled.

### Cabins

- Cabins are evenly spaced, counted back from the last one that's in force. For naming them, that pace
  runs all day, so a cabin before opening can be named, though it's never in the forecast.
- At a departure's first rider, the pad names the nearest cabin that's neither used up nor held, the
  earlier on a tie. The name stays with the count.
- A missed departure is named as the pad would have named it then, among the cabins that neither the log
  nor the pad has, and that are due no more than half an interval after it. Changing its time names it
  afresh.
- If Fix gives a struck-out departure riders again, it has its first cabin if that's free. Otherwise, as
  for a trip that becomes a departure, it's named as a missed one would be.
- She can step a name to any cabin that no other departure has, and Fix and a missed trip step over the
  pad's. If Undo or the sample's colleague leaves the pad naming a cabin that the log has, that count
  waits until she steps it.
- A departure has no name if it has no riders, was saved before there were names, is confirmed on a later
  date, or finds no cabin that it may take. It then can't be stepped.
- A logged departure with riders uses up its cabin and those before it. With no name, or one that a mend
  has taken off the pace, its cabin is the one nearest its own time.

### The forecast and the headline

- The forecast is for those who are up top now, and doesn't guess at later arrivals. It has each cabin
  that's still to come, up to the last, and fills the last ones. None is overloaded, and nobody is left
  over while one has a seat.
- The call is at the last minute that gives the full notice before every cabin that's needed.
- The extra trips are the first cabins that could run after the last, at the same spacing, and are just
  enough for those left over.
- A cabin with riders on the pad stays in the forecast until it's a whole interval late, unless it's used
  up. A late cabin isn't counted while a hold is on.
- The headline is red if anyone is left over, and says how many, or if a closed day has someone unaccounted
  for. Otherwise an open day's is calm, unless it has one of these to say: confirm those on the pad, if
  nobody else is up top; restart by the first cabin that's needed, if the line is held until further
  notice; call now, if the call is due; or check the phone's clock.

### Holds

- Until a timed hold ends or is lifted, the cabins at or after its start and before its end are held. The
  seats, the call and the extra trips skip them.
- Under a hold until further notice, the cabins are worked out as if the line restarted now.
- A departure with riders is refused if a hold is on at its time, unless it names a cabin that was due
  before that hold began. That goes for the pad, where it waits, and for a missed trip, but not for Fix.
- A hold that's being tried starts no earlier than now, and lapses at its end. Lifting one asks first, and
  one that's over can't be put in force or lifted.
- Holds may overlap, and outlast orders, mends and a closing that's undone. A closed day's chart shades
  none beyond the closing.

### Fixes and missed trips

- On an open day, she can add a missed trip at any minute of that day up to now, even in a spell when it
  was closed. It needs someone in it, and goes in after any entries of the same minute, but before those of
  a later date. Fix then treats it like any other.
- Before either is saved, its form says how many it leaves up top, or why it's refused.
- A fixed or missed departure is held to the capacity of its own time, and a later order or hold doesn't
  stop it.
- Neither can cancel out people who came up later. If it would have more going down than were up top at
  some point, it waits until a later correction adds them. The chart and the log's running count may then
  dip below zero until that correction.
- If either changes the number up top, she's first shown each correction that was signed at or after the
  trip's time, and told that those people may be counted twice. It's saved only after a separate yes, and
  the corrections stay as they are. One that leaves the number up top alone asks nothing.

### Orders and mends

- A real change is an order, which can't be above the timetable's capacity. A mend applies to the whole
  day. If she mends the capacity from 6 to 60, a departure that was confirmed as 6 can be fixed to 11,
  unless it left under an order. The capacity can't be mended to below a departure in the log.
- Once the day has an entry, a mend that changes anything is logged, with the old and new value of each
  field that changed. It changes no earlier entry, and its own never changes.
- The capacity can be mended to below an order's. The order stays in the log as written, and the smaller
  of the two is in force.
- Mending the last cabin to before an order's brings that forward too, and logs a new order for the load
  then in force, unless the old one ran later than the timetable. A mend never makes an order's last cabin
  later.

### The clock

- Her own day's time is the phone's, as it was last read, or its last entry's if that's later. Once its
  date has passed, it stays at 23:59, where the chart and the forecast end.
- An entry that's made on a later date has that date and the phone's time, as in "March 3, 09:00", wherever
  its time is written. The report is still its own day's.
- On her own open day, while the phone's date and time are before the latest entry's, Tally and What if
  say that its clock is behind the log, and give both. A calm headline becomes "Check the phone's clock",
  and an urgent or red one stays. A missed trip goes by its own time here, and not by when it was added.

### Closing, and the reports

- A day can't be closed with a count left on the pad, or replaced until it's closed. A closed day takes no
  change, but can be reopened until the next one starts.
- Every hold, lift, mend and missed trip is in the log, the report's notes and the download.
- The 60 days before the current one stay on the phone as filed reports, the newest first. Filing the same
  day twice running replaces its report, unless an early release started it.
- Any filed report, readable or not, can be deleted after a confirmation that names it. The current day
  can't be.
- A damaged report hides no other. The page says how many can't be read, and they take none of the 60
  places. Reports that an earlier release hid for that reason are listed again, after the rest, and stay
  until she deletes them.

### Saving

- The pad and the sign-off form are saved with their day as she goes. An open dialog, a trial or an Undo
  ends at a reload, or when another day is shown, even from another tab. A trial also ends if she leaves
  its screen or mends the timetable.
- While any of her own day is unsaved, every screen says so in place of the page's name, and the pad says
  so by its last entry. Deleting a report, or a later change that finds room, saves it all and ends the
  warning. An unsaved sample says so too, while it's showing.
- A new day doesn't start until the last one's report is filed, so a full browser holds it up. The page
  then tells her to download and delete old reports, and deletes none itself. A first day, with no report
  to delete, starts anyway, under the warning that it isn't being saved.

### The sample day

- As its clock moves on, a colleague keeps the tally. During a hold, the colleague counts only walkers.
- Dragging its clock back takes out the later entries, including the visitor's own and a closing. A missed
  trip goes by its own time.

## Limits

- The notice is her only margin. The call allows for nobody else arriving, so a group that does can turn a
  calm headline straight to red. Once the call is overdue, the forecast also fills cabins that leave
  sooner than people could reach them, so "won't fit" doesn't allow for the notice.
- A second count for one cabin is named for the next, which it uses up, and the two aren't held to one
  cabin's capacity. She should fix the first instead.
- If the cabins around its time are all taken, a missed departure can be named for a much earlier one.
- A stray tap keeps its cabin for as long as it's on the pad, so riders who are added to it can be
  confirmed during a later hold.
- Once a hold has ended or been lifted, its cabins are no longer held. So just after it, the pad can name
  one that never ran, and the forecast counts that as a late cabin while it has riders.
- If she confirms a departure in the first seconds of a hold, before the page's clock has caught up, it
  also says "Something went wrong." The count stays on the pad.
- A hold that was lifted late refuses a missed departure that really ran during it. She can add it at a
  time or for a cabin before the hold, and if it has a name, step that in Fix.
- A missed departure with no name, during a hold, is told to step to another cabin, though she can only
  change its time.
- If she saves a missed trip or a fix that a correction already allowed for, it takes another correction
  to undo that.
- Under an order, cabins are counted back from the order's last one. Mending the timetable's doesn't move
  them unless it's earlier than that, and after an order only for lighter loads, a later one isn't in
  force.
- "Half loads" is logged as a number. If the capacity is then mended down, it's no longer half.
- A line that runs past midnight isn't supported.
- An entry that's made while the phone's clock is ahead holds the day at that time until it catches up,
  and the entries made meanwhile take that time. If its date was ahead, that's 23:59, so the headline
  stays red with anyone up top, and only the clock's warning says why. A wrong clock that isn't behind an
  entry goes unnoticed.
- The report's busiest moment goes by the count at the end of each minute, so it can be below a figure in
  the log.
- An open day's report and its download leave out those on the pad, and the download doesn't say that the
  day is open.
- A fix doesn't say when it was made, so nothing shows that a closing was signed for other figures.
- With 60 reports filed, starting a day deletes the oldest without asking.
- The page gets about 5 MB, which 60 days of 1,000 entries each would fill.
- One tab should do the counting. A tab that hasn't yet heard another's tap overwrites that count.
- What isn't saved is lost at a reload. If another tab saves the day meanwhile, or a newer release has
  saved what this tab can't read, this tab saves nothing over it, and warns until it's reloaded. A tab
  that's still running an earlier release gives only that release's one notice.
- If the sample's clock is dragged back to where a fix or a missed trip has left the count below zero, or a
  closing unexplained, the earlier entries that no longer fit go as well.
- If it's dragged anywhere into a spell when the day was closed, the day is closed again, and any
  missed trip in that spell goes.
- If it goes back and on again, a missed trip stands in for the colleague's of the same kind, up to
  7 minutes after it.

## What's proved

`stet prove` shows that the following hold for every input to the code in site/src/rules, unless it crashes
or never finishes. They don't cover dragging the sample's clock back, which takes entries out of its log.

- Each of the rules that must always hold is proved, apart from the last one, on saving.
- The count is the sum given under "The count", and is never below zero. No fix or missed trip cancels out
  people who came up after it.
- A trip, a fix, a correction, an order, a mend, a hold, a lift or a closing is refused just when the rules
  above say so, and a refusal changes nothing. A closed day takes nothing but a logged reopening.
- Recording adds one entry and changes no other. Confirming logs the pad's count once, and leaves the other
  kinds alone. A missed trip goes in at its own time, and a fix keeps its trip's time and first figures.
- A mend does what's said under "Orders and mends", and no fix takes a departure above its order or
  the timetable's capacity. Each missed trip, hold, lift and mend is picked for the report's notes.
- The corrections that are picked to show her before a missed trip are just those at or after its time.
  Before a fix, they include all that are later in the log or have the trip's time, and none from earlier on
  the day's clock.
- The cabin that's picked for a new or missed departure is the one given under "Cabins", and there's one if
  any may be taken. Named or not, a missed departure uses up none that's due more than half an interval
  after it. Nor does Fix pick such a cabin, unless the trip has that name or first had it.
- The forecast, the headline's color and an open day's headline are as given under "The forecast and the
  headline". It never says that nobody needs a ride while someone on the pad does, and the phone's clock
  changes no urgent or red one.
- If the headline is calm with anyone up top, everyone in the count has a seat in a cabin that's due more
  than the notice from now. During a trial, those are the trial's cabins.
- Her own day's time is as given under "The clock", and the time that's picked for the clock's warning is the
  latest entry's.
- Filing puts a day first, and keeps the 59 before it and one more for each that's damaged. It files no day
  twice running, unless an early release started it. Deleting takes out the one that was chosen, and
  leaves the others in order.

Four things are proved of the screens, if a page behaves as Stet's experimental model says.

- No screen logs a trip or a closing by `desk.record`, which doesn't look at the pad.
- No screen deletes a filed report until she has said yes to a question.
- No screen saves a missed trip or a fix unless no correction was picked for it, or she has said yes to a
  question.
- No screen shows a toast.

Two rules are checked as the page runs. A saved day is checked against the log's rules as it's read, and
the page says if her own day or a filed report can't be read. A reason, a signature or an explanation has
to have a letter in it, though nothing checks that the words make sense.

## What's only tested

The proofs rest on these three things, which are only tested.

- The screens pass the rules the right day and time, and show their answers.
- A day or a report is saved, and read back as it was.
- A hold comes on and ends at the right minute, and the cabins' spacing is taken from the timetable.

Everything else is only tested too, except that most colors and the printed layout are checked by hand.

- Tests cover what's drawn or worded: the chart and its holds, the rows of cabins, the log, the report,
  the way that a time is written, a closed day's headline, the sentence under the headline, the number on
  the pad, and the reason that's given for a refusal.
- They cover the buttons and forms, a form's own checks, finding a letter in her words, and Undo. They
  check that a question is about the right report or corrections and goes if those change, that no notice
  covers a count, and that the page fits a phone and prints.
- They cover when a cabin is picked, that it stays with the count, stepping it, and which one Fix picks.
- They cover reading the phone's clock and dating an entry by it, that a missed trip at 23:59 goes before
  a later date's entries, and the sample day and its clock.
- They check that the page warns for just as long as her day is unsaved, that an open day is never
  replaced, and that a closed one is filed before the next starts. They also check that a damaged report
  hides no other, that a start with no room deletes none, that nothing begun on one day reaches another,
  and what two tabs do at once.
- test/built_site.mjs checks on the built site that anyone who wouldn't fit is red, that the page opens
  without a signal, and that it notices a clock that jumps.

## The code

| Where, in site/src | What's there |
|-|-|
| rules/ | The rules and the wording, with no vars or views. Start at entries.stet and day.stet. |
| rules/day/ | Each way of changing a day, and in objections.stet, the reasons to refuse one. |
| desk.stet, filing.stet | The page's state, and the filed reports. |
| app.stet, views/ | The screens. |

Tests are beside the file that they test. Three files of them span several: phone_clock.tests,
full_phone.tests, and rules/afternoon.tests, which compares cabins, holds and missed departures with a slow
model. The steps that tests share are in steps.tests and rules/helpers.tests. Spec functions, claims and
slow models repeat the code on purpose, so that one slip can't change both.

The page uses Stet's look, icons, dialog, tabs and data_table. It leaves out toasts, since they float over
the counts, extra/undo, since a log should show its fixes and not forget them, and tooltips and shortcuts,
since a gloved thumb has no hover or keys. The time of a hold or a missed trip is set by buttons and not by
range_slider, which a glove can't drag to the minute. The six-line sum is a description list and not a data
table, as it has no columns to name or sort.
