// The forecast in plain words.
import ./day { Day }
import ./entries { Service }
import ./forecast { Forecast, forecast, is_to_come }
import ./minutes { Minute, clock_text }
import ./shift { Shift }

pub type Tone = calm | urgent | alarm

// The deck is the smaller sentence under a newspaper's headline.
pub data Headline { title: Text, deck: Text, tone: Tone = :calm }

pub fn headline(shift: Shift, plan: Forecast, now: Minute) -> Headline {
  spec is_open = not shift.day.is_closed()
  spec is_anyone_stranded = if is_open { plan.left_over > 0 } else { shift.day.up_top() > 0 }
  spec is_call_due = is_open and plan.call_at is some(call) and call <= now
  spec is_nobody_counted = not is_anyone_stranded and (not is_open or plan.call_at is none)
  spec is_everyone_on_the_pad = is_nobody_counted and shift.on_the_pad() > 0
  claim (result.tone == :alarm) == is_anyone_stranded
  claim (result.tone == :calm)
    == (not is_anyone_stranded and not is_call_due and not is_everyone_on_the_pad)

  // The words say what the color does.
  claim if result.tone == :urgent {
    result.title
      == if is_everyone_on_the_pad {
        "Confirm the {shift.on_the_pad()} on the pad"
      } else {
        "Start calling people in now"
      }
  }

  claim if is_open and result.tone == :alarm {
    result.title
      == if plan.cabins.is_empty() {
        "{plan.crowd} still on the mountain"
      } else {
        "Call them in now: {plan.left_over} won’t fit"
      }
  }

  claim if is_open and result.tone == :calm {
    result.title == match plan.call_at {
      some(call) => "Start calling people in at {clock_text(call)}"
      none => "Nobody needs a ride down"
    }
  }

  // It never says that nobody needs a ride while someone on the pad does.
  claim every tally in shift.unconfirmed {
    if (tally.kind == :arrival and tally.riders > tally.walking_down)
        or (tally.kind == :on_foot and tally.riders > 0) {
      result.title != "Nobody needs a ride down"
    }
  }

  on_the_pad = shift.on_the_pad()
  if shift.day.is_closed() {
    // The sample's clock can be dragged back to a closing, and the pad stays as it is.
    if on_the_pad > 0 and shift.day.up_top() == 0 { return unconfirmed(on_the_pad, plan) }
    return closed(shift.day)
  }

  if plan.left_over > 0 { return short_of_seats(plan) }

  last_cabin = clock_text(plan.service.last_cabin)
  call_at = plan.call_at else {
    if on_the_pad > 0 { return unconfirmed(on_the_pad, plan) }
    deck = if plan.cabins.is_empty() {
      "The last cabin has gone. Close the day under Report."
    } else {
      "Tally each cabin as it arrives. The last one down leaves at {last_cabin}."
    }

    return Headline { title: "Nobody needs a ride down", deck }
  }

  needed = plan.needed_cabins()
  cabins = if needed.size == 1 {
    "the last cabin, at {last_cabin}"
  } else {
    "the last {needed.size} cabins, from {clock_text(needed[0].at)} to {last_cabin}"
  }

  deck = "Bringing {people(plan.crowd)} down takes {cabins}."
  if now >= call_at {
    return Headline { title: "Start calling people in now", deck, tone: :urgent }
  }

  Headline { title: "Start calling people in at {clock_text(call_at)}", deck }
}

// The harm is that she waits on a calm headline, and someone is left behind. So if it's calm, the
// last few cabins can take everyone, and none of them has gone or leaves within the notice.
pub proof fn calm_means_there_is_time(
  shift: Shift,
  service: Service,
  now: Minute,
  boarding: Minute?,
) {
  spec day = shift.day
  spec cabins_needed = day.up_top().ceil_div(service.capacity)
  spec first_needed = service.last_cabin - (cabins_needed - 1) * day.timetable.interval
  claim if forecast(day, service, now, boarding: boarding) returns plan
      and headline(shift, plan, now) returns words
      and words.tone == :calm
      and day.up_top() > 0 {
    not day.is_closed()
      and is_to_come(day, service, now, none, first_needed)
      and now + day.timetable.notice < first_needed
  }

  if forecast(day, service, now, boarding: boarding) returns plan
      and plan.left_over == 0
      and day.up_top() > 0 {
    cabin = plan.cabins[plan.cabins.size - cabins_needed]

    // The cabins are evenly spaced, so this is the one that the claim is about.
    prove cabin.at == first_needed

    // That cabin has people in it, so the forecast's call comes the full notice before it.
    prove cabin.riders > 0
  }
}

fn short_of_seats(plan: Forecast) -> Headline {
  remedy = "It would take {extra_trips_text(plan)}."
  if plan.cabins.is_empty() {
    title = "{plan.crowd} still on the mountain"
    return Headline { title, deck: "The last cabin has gone. {remedy}", tone: :alarm }
  }

  Headline {
    title: "Call them in now: {plan.left_over} won’t fit",
    deck: "The cabins left can take {plan.seats()} of the {plan.crowd} up top. {remedy}",
    tone: :alarm,
  }
}

fn unconfirmed(on_the_pad: Int, plan: Forecast) -> Headline {
  last_cabin = clock_text(plan.service.last_cabin)
  leaves = if plan.cabins.is_empty() { "has gone" } else { "leaves at {last_cabin}" }
  Headline {
    title: "Confirm the {on_the_pad} on the pad",
    deck: "They need a ride down. The last cabin {leaves}.",
    tone: :urgent,
  }
}

fn closed(day: Day) -> Headline {
  deck = "The day was signed off {day.log[day.log.size - 1].when()}."
  if day.up_top() == 0 { return Headline { title: "Everyone is accounted for", deck } }
  Headline { title: "Closed with {day.up_top()} unaccounted for", deck, tone: :alarm }
}

pub fn extra_trips_text(plan: Forecast) -> Text {
  last = plan.extra_trips.last() else return "no extra trips"
  "{plan.extra_trips.size.with_noun("extra trip", "extra trips")}, until {clock_text(last.at)}"
}

pub fn people(count: Int) -> Text { count.with_noun("person", "people") }
