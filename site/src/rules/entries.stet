// What the attendant writes in her log, and what follows from it. Neither the number up top nor the
// capacity in force is stored anywhere: both are worked out from the entries.
import json { Json }
import unicode
import ./minutes { LocalTime, Minute, Stamp }

pub const max_headcount = 999

// The largest cabins in the world take 230 people.
pub const max_capacity = 250

pub type Headcount = Int where 0 <= it <= max_headcount
pub type Capacity = Int where 1 <= it <= max_capacity, "A cabin takes from 1 to 250 people."

// Spaces or a dash can't pass for a reason or a signature.
pub type Words = Text where has_letter(it)

pub fn has_letter(text: Str) -> Bool {
  for character in text.chars {
    if unicode.is_letter(character) { return true }
  }

  false
}

pub type Kind = arrival | departure | on_foot

// On an arrival, `riders` got off, and on a departure they got on. On foot, they're walkers who
// have turned up wanting a ride. `walking_down` are people who were counted, but won't need a seat.
// `cabin` names the one that a departure's riders got on, by the time that it was due.
pub data Tally {
  kind: Kind,
  riders: Headcount = 0,
  walking_down: Headcount = 0,
  cabin: Minute? = none,
} where cabin is none or (kind == :departure and riders > 0)

// A trip that has been fixed remembers how it was first recorded, and a missed one when it was
// added.
pub data Trip { tally: Tally, original: Tally? = none, added: Stamp? = none }

// A correction is signed in both senses: it's a plus or a minus, and it bears a name.
pub type Adjustment = Int where -max_headcount <= it <= max_headcount and it != 0
pub data Correction { change: Adjustment, reason: Words, signed_by: Words }

// How the line is being run.
pub data Service { capacity: Capacity, last_cabin: Minute }

pub type Interval = Int where 2 <= it <= 60, "Cabins leave every 2 to 60 minutes."
pub type Notice = Int where 0 <= it <= 120, "Allow from 0 to 120 minutes."

// Departures are `interval` apart, counted back from the last cabin. `notice` is how long people
// take to reach the station once they're called.
pub data Timetable { opens: Minute, interval: Interval, notice: Notice, service: Service }

pub data Mend { was: Timetable, became: Timetable }

pub data Closing { explanation: Words?, signed_by: Words }

// With no `until`, it lasts until further notice. `number` tells two of the same times apart.
pub data Hold { from: Minute, until: Minute?, number: Size = 0 }
  where not (until is some(end) and end <= from)

pub type Event =
  | trip(Trip)
  | correction(Correction)
  | order(Service)
  | closing(Closing)
  | reopening
  | mend(Mend)
  | hold(Hold)
  | lift(Hold)

pub data Entry { stamp: Stamp, event: Event }
pub Entry is Json

// An entry is saved with its stamp's fields beside its event, as it always has been.
pub data SavedEntry { at: Minute, event: Event, late: LocalTime? = none }

pub Entry is StandIn {
  fn stand_in(self) -> SavedEntry {
    SavedEntry { at: @stamp.at, event: @event, late: @stamp.later_date }
  }

  fn from_stand_in(take saved: SavedEntry) -> Entry? {
    Entry { stamp: Stamp { at: saved.at, later_date: saved.late }, event: take saved.event }
  }
}

pub fn Tally.is_empty(self) -> Bool { @riders == 0 and @walking_down == 0 }

pub fn Tally.takes_a_cabin(self) -> Bool { @kind == :departure and @riders > 0 }

// The name goes with the last rider.
pub fn Tally.with_riders(self, riders: Headcount) -> Tally {
  Tally { ..self, riders, cabin: if riders > 0 { @cabin } else { none } }
}

// If both name a cabin, this one's is kept.
pub fn Tally.plus(self, more: Tally) -> Tally {
  require more.kind == @kind

  Tally {
    kind: @kind,
    cabin: if @cabin is none { more.cabin } else { @cabin },
    riders: min(@riders + more.riders, max_headcount),
    walking_down: min(@walking_down + more.walking_down, max_headcount),
  }
}

// How this changes the number who need a ride down.
pub fn Tally.change(self) -> Int {
  claim result + @walking_down == if @kind == :departure { -@riders } else { @riders }

  match @kind {
    :arrival | :on_foot => @riders - @walking_down
    :departure => 0 - @riders - @walking_down
  }
}

pub fn Entry.change(self) -> Int {
  match @event {
    :trip(trip) => trip.tally.change()
    :correction(correction) => correction.change
    else => 0
  }
}

pub fn Entry.tally(self) -> Tally? {
  if @event is :trip(trip) { trip.tally } else { none }
}

pub fn Entry.cabin(self) -> Minute? {
  if @event is :trip(trip) { trip.tally.cabin } else { none }
}

pub fn Entry.added(self) -> Stamp? {
  if @event is :trip(trip) { trip.added } else { none }
}

// This is 0 for anything but a trip of that kind.
pub fn Entry.riders(self, kind: Kind) -> Int {
  if @event is :trip(trip) and trip.tally.kind == kind { trip.tally.riders } else { 0 }
}

pub fn Entry.walking_down(self) -> Int {
  if @event is :trip(trip) { trip.tally.walking_down } else { 0 }
}

pub fn Entry.corrected(self) -> Int {
  if @event is :correction(correction) { correction.change } else { 0 }
}

pub data Totals { rode_up: Int, walked_up: Int, rode_down: Int, walked_down: Int, corrected: Int }

pub fn totals(log: [Entry]) -> Totals {
  Totals {
    rode_up: log.sum(entry => entry.riders(:arrival)),
    walked_up: log.sum(entry => entry.riders(:on_foot)),
    rode_down: log.sum(entry => entry.riders(:departure)),
    walked_down: log.sum(entry => entry.walking_down()),
    corrected: log.sum(entry => entry.corrected()),
  }
}

pub fn up_top(log: [Entry]) -> Int {
  spec all = totals(log)
  claim result == all.rode_up + all.walked_up - all.rode_down - all.walked_down + all.corrected

  log.sum(entry => entry.change())
}

// The latest order among these entries, or else what the day opened with.
pub fn service_after(log: [Entry], opening: Service) -> Service {
  for entry in reverse log {
    if entry.event is :order(service) { return service }
  }

  opening
}

pub proof fn latest_order_is_in_force(log: [Entry], opening: Service) {
  claim if log.all(entry => entry.event is not :order(_)) { service_after(log, opening) == opening }
  claim every i, entry in log {
    is_latest = every later in i + 1..log.size { log[later].event is not :order(_) }
    if is_latest and entry.event is :order(service) { service_after(log, opening) == service }
  }
}

// Putting a trip in the log leaves the same order in force.
pub proof fn trip_changes_no_order(before: [Entry], after: [Entry], index: Size, opening: Service) {
  require index <= before.size and after.size == before.size + 1
  require after[index].event is :trip(_)
  require after[..index] == before[..index] and after[index + 1..] == before[index..]
  claim service_after(after, opening) == service_after(before, opening)
}
