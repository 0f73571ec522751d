// When the line is held. Like the count, that's worked out from the log.
import ./entries { Entry, Hold }
import ./minutes { Minute, last_minute }

// Whether this hold was put in force, and hasn't been lifted since.
pub spec fn is_unlifted(log: [Entry], hold: Hold) -> Bool {
  any i, entry in log {
    entry.event == :hold(hold)
      and every later in i + 1..log.size { log[later].event != :lift(hold) }
  }
}

// The holds that are on or to come.
pub fn standing_holds(log: [Entry], now: Minute) -> List<Hold> {
  claim every hold: Hold {
    result.has(hold) == (is_unlifted(log, hold) and not has_ended(hold, now))
  }

  var holds = List<Hold>()
  for entry in log {
    match entry.event {
      :hold(hold) if not has_ended(hold, now) => holds.push(hold)
      :lift(lifted) => holds.retain(hold => hold != lifted)
      else => {}
    }
  }

  holds
}

pub fn has_ended(hold: Hold, now: Minute) -> Bool { hold.until is some(end) and end <= now }

pub fn is_on(hold: Hold, now: Minute) -> Bool { hold.from <= now and not has_ended(hold, now) }

// A hold until further notice holds no cabin, since the line could restart at any moment.
pub fn is_held(holds: [Hold], cabin: Int) -> Bool {
  holds.any(hold => hold.until is some(end) and hold.from <= cabin < end)
}

// The clock runs on while a hold is being tried, and none can start in the past.
pub fn from_now_on(hold: Hold, now: Minute) -> Hold? {
  if has_ended(hold, now) { return none }
  Hold { ..hold, from: if hold.until is none { now } else { max(hold.from, now) } }
}

// A start that's stepped past the end takes the whole hold along.
pub fn step_start(hold: Hold, minutes: Int, now: Minute) -> Hold {
  end = hold.until else return hold
  from = min(max(hold.from + minutes, now), last_minute - 1)
  Hold {
    ..hold,
    from,
    until: if from < end { end } else { min(from + end - hold.from, last_minute) },
  }
}

pub fn step_end(hold: Hold, minutes: Int) -> Hold {
  end = hold.until else return hold
  Hold { ..hold, until: (end + minutes).clamp(hold.from + 1, last_minute) }
}
