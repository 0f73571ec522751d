// The corrections that may already allow for a change to a trip. Only she knows whether they do.
import ./day { Day }
import ./entries { Entry, Tally }
import ./minutes { Minute }

pub fn corrections_if_missed(day: Day, at: Minute, tally: Tally) -> List<Entry> {
  claim every entry: Entry {
    result.has(entry)
      == (tally.change() != 0
        and day.log.has(entry)
        and entry.event is :correction(_)
        and entry.stamp.at >= at)
  }

  if tally.change() == 0 { return [] }
  day.log.filter(entry => entry.corrected() != 0 and entry.stamp.at >= at)
}

pub fn corrections_if_fixed(day: Day, index: Size, tally: Tally) -> List<Entry> {
  require index < day.log.size

  spec fixed = day.log[index]
  claim if tally.change() == fixed.change() { result.is_empty() }
  claim every entry in result {
    entry.event is :correction(_) and entry.stamp.at >= fixed.stamp.at
  }

  // None is left out that's later in the log, or has the trip's own time.
  claim every i, entry in day.log {
    is_since = i > index or entry.stamp == fixed.stamp
    if tally.change() != fixed.change() and entry.event is :correction(_) and is_since {
      result.has(entry)
    }
  }

  trip = day.log[index]
  if tally.change() == trip.change() { return [] }
  same_minute = day.log[..index].filter(entry => entry.stamp == trip.stamp)
  (same_minute + day.log[index..]).filter(entry => entry.corrected() != 0)
}
