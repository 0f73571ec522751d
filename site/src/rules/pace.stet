// The times at which cabins are due, and which of them the log has used up.
import ./entries { Entry, Interval }
import ./minutes { Minute, last_minute }

// It's counted from the last cabin, and runs on before opening and after closing.
pub data Pace { last_cabin: Minute, interval: Interval }

pub spec fn is_due(pace: Pace, at: Int) -> Bool {
  (pace.last_cabin - at).floor_mod(pace.interval) == 0
}

pub fn Pace.has(self, at: Minute) -> Bool { (@last_cabin - at).floor_mod(@interval) == 0 }

pub fn Pace.first_from(self, earliest: Int) -> Int {
  claim result >= earliest and is_due(self, result)
  claim every sooner in earliest..result { not is_due(self, sooner) }

  @last_cabin - (@last_cabin - earliest).floor_div(@interval) * @interval
}

pub fn Pace.all_day(self) -> List<Minute> {
  claim every at: Minute { result.has(at) == is_due(self, at) }

  var times = List<Minute>(), at = @first_from(0)
  while at <= last_minute {
    invariant at >= 0 and is_due(self, at)

    times.push(at)
    at = @first_from(at + 1)
  }

  times
}

// A departure uses up its cabin and those before it. If it names none on this pace, its cabin is
// the nearest, which can be up to half an interval after it.
pub spec fn is_used_up(log: [Entry], pace: Pace, at: Int) -> Bool {
  any entry in log {
    entry.riders(:departure) > 0
      and if entry.cabin() is some(cabin) and is_due(pace, cabin) {
        at <= cabin
      } else {
        2 * (at - entry.stamp.at) <= pace.interval
      }
  }
}

// Every cabin before this time is used up, and no other.
pub fn Pace.unused_from(self, log: [Entry]) -> Int {
  claim result >= 0
  claim every at: Int { at < 0 or is_used_up(log, self, at) == (at < result) }

  var unused = 0
  for entry in log {
    if entry.riders(:departure) == 0 { continue }
    used = if entry.cabin() is some(cabin) and @has(cabin) {
      cabin
    } else {
      entry.stamp.at + @interval / 2
    }

    unused = max(unused, used + 1)
  }

  unused
}
