// The evening report's words.
import ./day { Day }
import ./entries { Entry, totals }
import ./plot { peak }
import ./wording { event_name, event_text, people, signed }

pub fn title(day: Day) -> Text {
  left = day.up_top().with_noun("is", "are")
  outcome = if not day.is_closed() {
    "{left} still up top"
  } else if day.up_top() == 0 {
    "everyone is accounted for"
  } else {
    "{left} unaccounted for"
  }

  "{totals(day.log).rode_up} rode up, and {outcome}"
}

pub fn summary(day: Day) -> Text {
  var sentences = List<Text>()
  if peak(day) is some(top) {
    sentences.push(
      "The summit was busiest {top.stamp.when_text()}, with {people(top.count)} to bring down."
    )
  }

  departures = day.log.filter(entry => entry.riders(:departure) > 0)
  if departures.last() is some(last) {
    trips = departures.size.with_noun("departure", "departures")
    sentences.push(
      "In all, {trips} carried {people(totals(day.log).rode_down)}, and {full_cabins(day)} left full."
    )
    sentences.push("The latest went {last.stamp.when_text()}.")
  } else {
    sentences.push("Nobody has ridden down.")
  }

  sentences.join(" ")
}

fn full_cabins(day: Day) -> Int {
  var full = 0
  for index, entry in day.log {
    if entry.riders(:departure) == day.capacity_at(index) { full += 1 }
  }

  full
}

// Everything in the log but the ordinary trips, and the final closing, which has its own place.
pub fn notable_entries(day: Day) -> List<Entry> {
  claim every entry in day.log {
    if entry.event is :mend(_) | :hold(_) | :lift(_) { result.has(entry) }
  }

  claim every entry in day.log { entry.added() is none or result.has(entry) }

  end = if day.is_closed() { day.log.size - 1 } else { day.log.size }
  day.log[..end].filter(
    entry => not (entry.event is :trip(trip) and trip.original is none and trip.added is none)
  )
}

// The sum behind the number up top, which is its last line.
pub fn ledger(day: Day) -> List<(Text, Text)> {
  all = totals(day.log)
  [
    ("Rode up", "{all.rode_up}"),
    ("Walkers who wanted a ride", signed(all.walked_up)),
    ("Rode down", signed(-all.rode_down)),
    ("Chose to walk down", signed(-all.walked_down)),
    ("Signed corrections", signed(all.corrected)),
    (if day.is_closed() { "Unaccounted for" } else { "Still up top" }, "{day.up_top()}"),
  ]
}

// The report as a file to send on, with the whole log.
pub fn as_text(day: Day, dateline: Str) -> Text {
  sums = ledger(day).map(((label, figure)) => "{label}: {figure}").join("\n")
  log = day.log.map(
    entry => "{entry.stamp.time_text()} {event_name(entry.event)}: {event_text(entry.event)}\n"
  )
  "Still on the Mountain, {dateline}\n\n{title(day)}\n{summary(day)}\n\n{sums}\n\n{log.join("")}"
}
