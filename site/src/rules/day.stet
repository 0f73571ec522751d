// One day at the top station. Other files can read a Day, but can only change it by the methods
// in this file's parts, so its claims hold whatever the page does.
import json { Json }
import ./entries {
  Capacity, Closing, Entry, Event, Hold, Mend, Service, Tally, Timetable, Trip, service_after,
  trip_changes_no_order, up_top,
}
import ./holds { from_now_on, is_on, standing_holds }
import ./minutes { Minute, Stamp }
import ./pace { Pace }

part day/objections, day/recording, day/fixing, day/missed_trips, day/mending

pub type Day { pub readonly timetable: Timetable, pub readonly log: List<Entry> }
  // No departure is above the latest order before it, or with none, the timetable as it now stands.
  claim every i in 0..@log.size {
    @log[i].riders(:departure) <= service_after(@log[..i], @timetable.service).capacity
  }
  // No departure is above what the cabin was built for, whatever an order says.
  claim every entry in @log { entry.riders(:departure) <= @timetable.service.capacity }
  // No two departures name the same cabin.
  // allow(slow-guard): a browser that's full of 1,000-entry days opens about 0.15 s later for it.
  claim every i, entry in @log {
    if entry.cabin() is some(cabin) {
      every earlier in 0..i { @log[earlier].cabin() != cabin }
    }
  }
  // A count below zero would hide the next people to arrive.
  claim up_top(@log) >= 0
  // A closed day has nobody unaccounted for, or says why.
  claim if closing_of(@log) is some(closing) {
    up_top(@log) == 0 or closing.explanation is not none
  }
  claim every i in 1..@log.size { @log[i - 1].stamp.at <= @log[i].stamp.at }
  // Any entry after a closing opens the day again, so the only one that may follow says so.
  claim every method { stays_closed_or_reopens(old self, self) }
  // Once the day has an entry, its timetable can't change without a trace, and the trace stays.
  claim every method { logs_and_keeps_mends(old self, self) }

pub Day is Json

pub spec fn stays_closed_or_reopens(before: Day, after: Day) -> Bool {
  if before.log.last()?.event is not some(:closing(_)) { return true }
  after.timetable == before.timetable
    and (after.log == before.log
      or (after.log.last() is some(added)
        and added.event is :reopening
        and after.log == before.log + [added]))
}

pub spec fn logs_and_keeps_mends(before: Day, after: Day) -> Bool {
  mend = Event.mend(Mend { was: before.timetable, became: after.timetable })
  (before.log.is_empty()
      or after.timetable == before.timetable
      or after.log.get(before.log.size)?.event == mend)
    and (gains_a_missed_trip(before.log, after.log)
      or every i, entry in before.log { entry.event is not :mend(_) or after.log.get(i) == entry })
}

spec fn gains_a_missed_trip(before: [Entry], after: [Entry]) -> Bool {
  any i in 0..=before.size {
    after.get(i) is some(entry)
      and entry.added() is not none
      and after == before[..i] + [entry] + before[i..]
  }
}

fn closing_of(log: [Entry]) -> Closing? {
  claim every closing: Closing {
    (result == closing) == (log.last()?.event == :closing(closing))
  }

  last = try log.last()
  if last.event is :closing(closing) { closing } else { none }
}

pub fn Day.new(timetable: Timetable) -> Day { Day { timetable, log: [] } }

pub fn Day.up_top(self) -> Int {
  claim result == up_top(@log)

  up_top(@log)
}

// An order stays in the log as it was written, so its load can be above a mended capacity.
fn in_force(log: [Entry], timetable: Timetable) -> Service {
  ordered = service_after(log, timetable.service)
  Service { ..ordered, capacity: min(ordered.capacity, timetable.service.capacity) }
}

pub fn Day.service(self) -> Service {
  spec ordered = service_after(@log, @timetable.service)
  claim result.last_cabin == ordered.last_cabin
  claim result.capacity == min(ordered.capacity, @timetable.service.capacity)

  in_force(@log, @timetable)
}

pub fn Day.pace(self, service: Service) -> Pace {
  Pace { last_cabin: service.last_cabin, interval: @timetable.interval }
}

pub fn Day.is_taken(self, cabin: Minute) -> Bool { @log.any(entry => entry.cabin() == cabin) }

// The holds that are on or to come.
pub fn Day.holds(self, now: Minute) -> List<Hold> { standing_holds(@log, now) }

pub fn Day.capacity_at(self, index: Size) -> Capacity {
  in_force(@log[..index], @timetable).capacity
}

pub fn Day.closing(self) -> Closing? { closing_of(@log) }

pub fn Day.is_closed(self) -> Bool {
  claim result == (@log.last()?.event is some(:closing(_)))

  @closing() is not none
}

pub fn Day.last_entry_at(self) -> Minute { @log.last()?.stamp.at else 0 }

// The log stays in order. So if the clock has been put back, an entry takes the time of the one
// before it, and is judged as of then.
pub fn Day.time_of_next_entry(self, now: Minute) -> Minute { max(now, @last_entry_at()) }

// The sample's day as it stood at that time. It's none if a later fix or a missed trip has left
// that part breaking a rule. This takes entries out of the log, so it isn't for her own day.
pub fn Day.rewound_for_sample(self, time: Minute) -> Day? {
  var end = @log.find_where(entry => entry.stamp.at > time) else @log.size

  // Without the reopening that let it in, a missed trip after a closing would open the day unsaid.
  last_made = @log[..end].find_last_where(entry => entry.added() is none)
  if last_made is some(index) and @log[index].event is :closing(_) { end = index + 1 }

  count = up_top(@log[..end])
  is_unexplained = closing_of(@log[..end]) is some(closing) and closing.explanation is none
  if count < 0 or (count > 0 and is_unexplained) { return none }
  Day { timetable: @timetable, log: @log[..end] }
}
