// The forecast in plain words.
import ./day { Day }
import ./forecast { Forecast }
import ./minutes { Minute, clock_text }

pub type Tone = calm | urgent | alarm

// The deck is the smaller sentence under a newspaper's headline.
pub data Headline { title: Text, deck: Text, tone: Tone = :calm }

pub fn headline(day: Day, plan: Forecast, now: Minute) -> Headline {
  if day.is_closed() { return closed(day) }
  if plan.left_over > 0 { return short_of_seats(plan) }

  last_cabin = clock_text(plan.service.last_cabin)
  call_at = plan.call_at else {
    deck = if plan.cabins.is_empty() {
      "The last cabin has gone. Close the day under Report."
    } else {
      "Tally each cabin as it arrives. The last one down leaves at {last_cabin}."
    }

    return Headline { title: "Nobody needs a ride down", deck }
  }

  needed = plan.needed_cabins()
  cabins = if needed.size == 1 {
    "the last cabin, at {last_cabin}"
  } else {
    "the last {needed.size} cabins, from {clock_text(needed[0].at)} to {last_cabin}"
  }

  deck = "Bringing {people(plan.crowd)} down takes {cabins}."
  if now >= call_at {
    return Headline { title: "Start calling people in now", deck, tone: :urgent }
  }

  Headline { title: "Start calling people in at {clock_text(call_at)}", deck }
}

fn short_of_seats(plan: Forecast) -> Headline {
  remedy = "It would take {extra_trips_text(plan)}."
  if plan.cabins.is_empty() {
    title = "{plan.crowd} still on the mountain"
    return Headline { title, deck: "The last cabin has gone. {remedy}", tone: :alarm }
  }

  Headline {
    title: "Call them in now: {plan.left_over} won’t fit",
    deck: "The cabins left can take {plan.seats()} of the {plan.crowd} up top. {remedy}",
    tone: :alarm,
  }
}

fn closed(day: Day) -> Headline {
  deck = "The day was signed off at {clock_text(day.last_entry_at())}."
  if day.up_top() == 0 { return Headline { title: "Everyone is accounted for", deck } }
  Headline { title: "Closed with {day.up_top()} unaccounted for", deck, tone: :alarm }
}

pub fn extra_trips_text(plan: Forecast) -> Text {
  last = plan.extra_trips.last() else return "no extra trips"
  "{plan.extra_trips.size.with_noun("extra trip", "extra trips")}, until {clock_text(last.at)}"
}

pub fn people(count: Int) -> Text { count.with_noun("person", "people") }
