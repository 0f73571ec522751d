// Which cabin a departure names at first, and which it can be stepped to.
import ./day { Day }
import ./holds { is_held, standing_holds }
import ./minutes { Minute, Stamp }
import ./pace { Pace, is_due, is_used_up }
import ./entries { Entry, Tally, Trip }

// The nearest that's neither used up nor held, and the earlier on a tie. It's none if no
// cabin is left before midnight.
pub fn nearest_cabin(day: Day, now: Minute) -> Minute? {
  claim if result is some(cabin) { is_left(day, now, cabin) }
  claim every other: Minute {
    if is_left(day, now, other) {
      result is some(cabin)
        and ((cabin - now).abs() < (other - now).abs()
          or ((cabin - now).abs() == (other - now).abs() and cabin <= other))
    }
  }

  line = day.pace(day.service())
  nearest_of(line.all_day(), line, day.log, now)
}

spec fn is_left(day: Day, now: Minute, cabin: Minute) -> Bool {
  line = day.pace(day.service())
  is_due(line, cabin)
    and not is_used_up(day.log, line, cabin)
    and not is_held(day.holds(now), cabin)
}

// The cabin that a trip names if a fix gives it riders going down. `boarding` is the one that the
// departure on the pad has.
pub fn cabin_if_fixed(day: Day, index: Size, boarding: Minute? = none) -> Minute? {
  // Unless the trip has had that name before, it takes no cabin that was still to come.
  claim if result is some(cabin) and day.log[index].event is :trip(trip) {
    trip.tally.cabin == cabin
      or trip.original?.cabin == cabin
      or 2 * (cabin - day.log[index].stamp.at) <= day.timetable.interval
  }

  entry = day.log[index]
  :trip(trip) = entry.event else return none
  if trip.tally.takes_a_cabin() or entry.stamp.later_date is not none { return trip.tally.cabin }

  // One that was struck out comes back as it first was, unless another has taken its cabin.
  if trip.original is some(first) and first.takes_a_cabin() {
    cabin = try first.cabin
    if not day.is_taken(cabin) and boarding != cabin { return cabin }
  }

  cabin_as_of(day, index, entry.stamp.at, boarding)
}

pub fn cabin_if_missed(day: Day, at: Minute, boarding: Minute?) -> Minute? {
  claim if result is some(cabin) { was_left(day, at, boarding, cabin) }
  claim every other: Minute {
    if was_left(day, at, boarding, other) {
      result is some(cabin)
        and ((cabin - at).abs() < (other - at).abs()
          or ((cabin - at).abs() == (other - at).abs() and cabin <= other))
    }
  }

  cabin_as_of(day, day.place_for(at), at, boarding)
}

// The harm is that the forecast loses a cabin that was still to come. Named or not, a missed
// departure uses up none that's due more than half an interval after it, unless she steps it.
pub proof fn missed_trip_spares_later_cabins(
  day: Day,
  at: Minute,
  boarding: Minute?,
  tally: Tally,
  added: Stamp,
) {
  claim if cabin_if_missed(day, at, boarding) returns named and tally.cabin == named {
    missed = Entry {
      stamp: Stamp { at, later_date: none },
      event: :trip(Trip { tally, original: none, added }),
    }

    every due: Int {
      if is_used_up([missed], day.pace(day.service()), due) {
        2 * (due - at) <= day.timetable.interval
      }
    }
  }
}

spec fn was_left(day: Day, at: Minute, boarding: Minute?, cabin: Minute) -> Bool {
  line = day.pace(day.service())
  earlier = day.log[..day.place_for(at)]
  is_due(line, cabin)
    and 2 * (cabin - at) <= day.timetable.interval
    and not is_used_up(earlier, line, cabin)
    and not is_held(standing_holds(earlier, at), cabin)
    and boarding != cabin
    and every entry in day.log { entry.cabin() != cabin }
}

// What the pad would have named at that place in the log, among the cabins that are free now.
// One that was due much later would be used up while it may still be to come.
fn cabin_as_of(day: Day, index: Size, time: Minute, boarding: Minute?) -> Minute? {
  latest = time + day.timetable.interval / 2
  free = free_cabins(day).filter(at => boarding != at and at <= latest)
  nearest_of(free, day.pace(day.service()), day.log[..index], time)
}

fn nearest_of(cabins: [Minute], line: Pace, earlier: [Entry], now: Minute) -> Minute? {
  unused_from = line.unused_from(earlier)
  standing = standing_holds(earlier, now)
  left = cabins.filter(at => at >= unused_from and not is_held(standing, at))
  left.min_by(at => ((at - now).abs(), at))
}

// The cabins that no departure in the log has, in order. `except` is the place of one being fixed.
pub fn free_cabins(day: Day, except: Size? = none) -> List<Minute> {
  own = if except is some(index) { day.log.get(index)?.cabin() } else { none }
  taken = Set.of(day.log.filter_map(entry => entry.cabin()))
  day.pace(day.service()).all_day().filter(at => own == at or not taken.has(at))
}
