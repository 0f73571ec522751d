// The words that several screens share, such as those for entries and refusals.
import ./day { Refusal }
import ./entries { Event, Hold, Kind, Mend, Service, Tally, Trip }
import ./forecast { Forecast }
import ./minutes { clock_text }

pub table kind_name(kind: Kind) -> Str {
  :arrival   => "Arrival"
  :departure => "Departure"
  :on_foot   => "Walkers"
}

pub table riders_label(kind: Kind) -> Str {
  :arrival   => "got off"
  :departure => "got on"
  :on_foot   => "wanting a ride"
}

pub table walking_label(kind: Kind) -> Str {
  :arrival               => "of them walking down"
  :departure or :on_foot => "walking down instead"
}

pub fn event_name(event: Event) -> Str {
  match event {
    :trip(trip) => kind_name(trip.tally.kind)
    :correction(_) => "Correction"
    :order(_) => "Order"
    :closing(_) => "Closed"
    :reopening => "Reopened"
    :mend(_) => "Timetable mended"
    :hold(_) => "Line held"
    :lift(_) => "Hold lifted"
  }
}

pub fn event_text(event: Event) -> Text {
  // Fixed, struck out or neither, a missed trip says when it was added.
  claim if event is :trip(trip) and trip.added is some(made) {
    result.ends_with("added {made.when_text()})")
  }

  match event {
    :trip(trip) => trip_text(trip)
    :correction(correction) =>
      "{signed(correction.change)}, “{correction.reason}”, signed {correction.signed_by}"
    :order(service) => service_text(service)
    :closing(closing) => {
      explanation = closing.explanation else return "signed {closing.signed_by}"
      "“{explanation}”, signed {closing.signed_by}"
    }
    :reopening => "the tally goes on"
    :mend(mend) => mend_text(mend)
    :hold(hold) => hold_text(hold)
    :lift(hold) => "it was {hold_text(hold)}"
  }
}

// One that lasts until further notice began at its entry's time, which may be on a later date.
pub fn hold_text(hold: Hold) -> Text {
  end = hold.until else return "until further notice"
  "from {clock_text(hold.from)} until {clock_text(end)}"
}

fn mend_text(mend: Mend) -> Text {
  (was, became) = (mend.was, mend.became)
  changes = [
    change_text("opening", clock_text(was.opens), clock_text(became.opens)),
    change_text(
      "last cabin",
      clock_text(was.service.last_cabin),
      clock_text(became.service.last_cabin),
    ),
    change_text("time between cabins", "{was.interval}", "{became.interval}", unit: " minutes"),
    change_text("capacity", "{was.service.capacity}", "{became.service.capacity}"),
    change_text("notice", "{was.notice}", "{became.notice}", unit: " minutes"),
  ]
  changes.filter_map(change => change).join(", ")
}

fn change_text(field: Str, was: Str, became: Str, unit: Str = "") -> Text? {
  if was == became { none } else { "{field} from {was} to {became}{unit}" }
}

fn trip_text(trip: Trip) -> Text {
  figures = tally_text(trip.tally)
  was = trip.original.map(first => "was {tally_text(first)}")
  added = trip.added.map(made => "added {made.when_text()}")
  match (was, added) {
    (none, none) => figures
    (some(remark), none) | (none, some(remark)) => "{figures} ({remark})"
    (some(first), some(second)) => "{figures} ({first}; {second})"
  }
}

fn tally_text(tally: Tally) -> Text {
  if tally.is_empty() { return "struck out" }
  var parts = List<Text>()
  cabin = tally.cabin.map(due => " the {clock_text(due)}") else ""
  if tally.riders > 0 {
    parts.push("{tally.riders} {riders_label(tally.kind)}{cabin}")
  }

  if tally.walking_down > 0 {
    parts.push("{tally.walking_down} {walking_label(tally.kind)}")
  }

  parts.join(", ")
}

pub fn service_text(service: Service) -> Text {
  "{service.capacity} to a cabin, last cabin at {clock_text(service.last_cabin)}"
}

pub fn extra_trips_text(plan: Forecast) -> Text {
  last = plan.extra_trips.last() else return "no extra trips"
  "{plan.extra_trips.size.with_noun("extra trip", "extra trips")}, until {clock_text(last.at)}"
}

pub fn people(count: Int) -> Text { count.with_noun("person", "people") }

pub fn signed(change: Int) -> Text {
  if change > 0 { "+{change}" } else if change < 0 { "−{-change}" } else { "0" }
}

pub fn explain(refusal: Refusal) -> Text {
  match refusal {
    :over_capacity(capacity) => "Too many: the limit for this cabin is {capacity}."
    :more_walking_than_arrived => "Count everyone who got off, including those who will walk."
    :below_zero(shortfall) => "That takes the count {shortfall} below zero. First add any walkers, or sign a correction in the log."
    :gone_uncounted(shortfall) => "Then {shortfall} more went down than were up top. If so, first sign a correction of +{shortfall}."
    :unexplained(unaccounted) =>
      "Explain the {people(unaccounted)} unaccounted for before you close."
    :closed => "The day is closed. To go on, reopen it under Report."
    :not_closed => "The day is already open."
    :cabin_too_small => "The log already has a larger load. For lighter ones, use What if."
    :cabin_taken(cabin) =>
      "Another departure has the {clock_text(cabin)}. Step to a different cabin."
    :line_held => "The line is held. They wait on the pad until the hold ends or is lifted."
    :hold_over => "That hold is already over."
    :nobody_counted => "Count at least one person."
    :time_to_come => "That time hasn’t come yet."
    :line_was_held =>
      "The line was held then. Change the time, or step to a cabin due before the hold."
    :not_a_trip => "That trip is no longer in the log."
  }
}
