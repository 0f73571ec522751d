// The forecast in plain words.
import ./day { Day }
import ./entries { Hold, Service }
import ./forecast { Forecast, forecast }
import ./holds { is_unlifted }
import ./minutes { LocalTime, Minute, clock_text }
import ./own_day { OwnDay }
import ./pace { is_due, is_used_up }
import ./shift { Shift }
import ./wording { extra_trips_text, people }

pub type Tone = calm | urgent | alarm

// The deck is the smaller sentence under a newspaper's headline.
pub data Headline { title: Text, deck: Text, tone: Tone = :calm }

// `log_ahead` is the latest entry's time, if the phone's clock is behind that.
pub fn headline(shift: Shift, plan: Forecast, now: Minute, log_ahead: LocalTime?) -> Headline {
  spec is_open = not shift.day.is_closed()
  spec is_anyone_stranded = if is_open { plan.left_over > 0 } else { shift.day.up_top() > 0 }
  spec is_call_due = is_open and plan.call_at is some(call) and call <= now
  spec is_stopped = any hold in plan.holds { hold.until is none }
  spec is_restart_needed = is_open and is_stopped and plan.call_at is not none
  spec is_nobody_counted = not is_anyone_stranded and (not is_open or plan.call_at is none)
  spec is_everyone_on_the_pad = is_nobody_counted and shift.on_the_pad() > 0
  claim (result.tone == :alarm) == is_anyone_stranded
  claim (result.tone == :calm)
    == (not is_anyone_stranded
      and not is_call_due
      and not is_restart_needed
      and not is_everyone_on_the_pad
      and log_ahead is none)

  // The words say what the color does.
  claim if result.tone == :urgent and is_restart_needed {
    plan.cabins.first_where(cabin => cabin.riders > 0) is some(first)
      and result.title == "Line held: restart by {clock_text(first.at)}"
  }

  claim if result.tone == :urgent and not is_restart_needed {
    result.title
      == if is_everyone_on_the_pad {
        "Confirm the {shift.on_the_pad()} on the pad"
      } else if is_call_due {
        "Start calling people in now"
      } else {
        "Check the phone’s clock"
      }
  }

  claim if is_open and result.tone == :alarm {
    result.title
      == if is_stopped {
        "Line held: {plan.left_over} won’t fit"
      } else if plan.cabins.is_empty() {
        "{plan.crowd} still on the mountain"
      } else {
        "Call them in now: {plan.left_over} won’t fit"
      }
  }

  claim if is_open and result.tone == :calm {
    result.title == match plan.call_at {
      some(call) => "Start calling people in at {clock_text(call)}"
      none => "Nobody needs a ride down"
    }
  }

  // It never says that nobody needs a ride while someone on the pad does.
  claim every tally in shift.unconfirmed {
    if (tally.kind == :arrival and tally.riders > tally.walking_down)
        or (tally.kind == :on_foot and tally.riders > 0) {
      result.title != "Nobody needs a ride down"
    }
  }

  // A clock that's behind the log can't say that there's time.
  words = if_clock_is_right(shift, plan, now)
  if words.tone != :calm or log_ahead is none { return words }
  Headline { ..words, title: "Check the phone’s clock", tone: :urgent }
}

fn if_clock_is_right(shift: Shift, plan: Forecast, now: Minute) -> Headline {
  on_the_pad = shift.on_the_pad()
  if shift.day.is_closed() {
    // The sample's clock can be dragged back to a closing, and the pad stays as it is.
    if on_the_pad > 0 and shift.day.up_top() == 0 { return unconfirmed(on_the_pad, plan) }
    return closed(shift.day)
  }

  if plan.left_over > 0 { return short_of_seats(plan) }

  call_at = plan.call_at else {
    if on_the_pad > 0 { return unconfirmed(on_the_pad, plan) }
    return Headline { title: "Nobody needs a ride down", deck: empty_summit_text(plan) }
  }

  if plan.awaits_restart() { return restart_by(plan, call_at, now) }

  deck = "Bringing {people(plan.crowd)} down takes {needed_cabins_text(plan)}."
  if now >= call_at {
    return Headline { title: "Start calling people in now", deck, tone: :urgent }
  }

  Headline { title: "Start calling people in at {clock_text(call_at)}", deck }
}

// The harm is that she waits on a calm headline, and someone is left behind. So if it's calm, the
// line isn't held until further notice, and everyone has a seat in a cabin that isn't held or used
// up, and isn't due within the notice.
pub proof fn calm_means_there_is_time(
  shift: Shift,
  service: Service,
  now: Minute,
  boarding: Minute?,
  tried: Hold?,
  log_ahead: LocalTime?,
) {
  spec day = shift.day
  claim if forecast(day, service, now, boarding: boarding, tried: tried) returns plan
      and headline(shift, plan, now, log_ahead) returns words
      and words.tone == :calm
      and day.up_top() > 0 {
    not day.is_closed()
      and plan.cabins.sum(cabin => cabin.riders) == day.up_top()
      and (every i in 1..plan.cabins.size { plan.cabins[i - 1].at < plan.cabins[i].at })
      and (every cabin in plan.cabins {
        if cabin.riders > 0 {
          cabin.riders <= service.capacity
            and is_due(day.pace(service), cabin.at)
            and day.timetable.opens <= cabin.at <= service.last_cabin
            and now + day.timetable.notice < cabin.at
            and not is_used_up(day.log, day.pace(service), cabin.at)
        }
      })
      and every hold: Hold {
        if is_unlifted(day.log, hold) or tried == hold {
          hold.until is some(end) and every cabin in plan.cabins {
            cabin.riders == 0 or not (hold.from <= cabin.at < end)
          }
        }
      }
  }
}

// That goes by the day's time, which can't be trusted while any entry is dated after the phone's.
pub proof fn calm_means_no_entry_is_ahead(own: OwnDay, phone: LocalTime, plan: Forecast) {
  claim if own.log_ahead_of(phone) returns log_ahead
      and headline(own.shift, plan, own.now(phone), log_ahead) returns words
      and words.tone == :calm
      and not own.shift.day.is_closed() {
    every entry in own.shift.day.log {
      (date, minute) = (
        entry.stamp.later_date?.date else own.date,
        entry.stamp.later_date?.minute else entry.stamp.at,
      )
      date < phone.date or (date == phone.date and minute <= phone.minute)
    }
  }
}

// A wrong clock mustn't hide an urgent or red headline.
pub proof fn clock_changes_only_a_calm_headline(
  shift: Shift,
  plan: Forecast,
  now: Minute,
  log_ahead: LocalTime?,
) {
  claim if headline(shift, plan, now, none) returns usual
      and headline(shift, plan, now, log_ahead) returns words
      and usual.tone != :calm {
    words == usual
  }
}

fn needed_cabins_text(plan: Forecast) -> Text {
  needed = plan.needed_cabins()
  (first, last) = (clock_text(needed[0].at), clock_text(needed[needed.size - 1].at))
  not_held = if plan.held.any(at => at > needed[0].at) { " not held" } else { "" }
  if needed.size == 1 { return "the last cabin{not_held}, at {last}" }
  "the last {needed.size} cabins{not_held}, from {first} to {last}"
}

fn restart_by(plan: Forecast, call_at: Int, now: Minute) -> Headline {
  first = plan.cabins.first_where(cabin => cabin.riders > 0) else panic("a call needs a cabin")
  when = if now >= call_at { "now" } else { "at {clock_text(call_at)}" }
  Headline {
    title: "Line held: restart by {clock_text(first.at)}",
    deck: "Start calling people in {when}. That’s worked out as if the line restarted now.",
    tone: :urgent,
  }
}

fn short_of_seats(plan: Forecast) -> Headline {
  if plan.awaits_restart() {
    return Headline {
      title: "Line held: {plan.left_over} won’t fit",
      deck: "Call them in now. Even with a restart now, it would take {extra_trips_text(plan)}.",
      tone: :alarm,
    }
  }

  remedy = "It would take {extra_trips_text(plan)}."
  if plan.cabins.is_empty() {
    title = "{plan.crowd} still on the mountain"
    return Headline { title, deck: "{last_cabin_text(plan)} {remedy}", tone: :alarm }
  }

  Headline {
    title: "Call them in now: {plan.left_over} won’t fit",
    deck: "The cabins left can take {plan.seats()} of the {plan.crowd} up top. {remedy}",
    tone: :alarm,
  }
}

fn unconfirmed(on_the_pad: Int, plan: Forecast) -> Headline {
  Headline {
    title: "Confirm the {on_the_pad} on the pad",
    deck: "They need a ride down. {last_cabin_text(plan)}",
    tone: :urgent,
  }
}

fn empty_summit_text(plan: Forecast) -> Text {
  if plan.awaits_restart() or plan.is_last_cabin_held() { return last_cabin_text(plan) }
  last = plan.cabins.last() else return "The last cabin has gone. Close the day under Report."
  "Tally each cabin as it arrives. The last one down leaves at {clock_text(last.at)}."
}

fn last_cabin_text(plan: Forecast) -> Text {
  if plan.awaits_restart() { return "The line is held until further notice." }
  match (plan.cabins.last(), plan.is_last_cabin_held()) {
    (some(last), false) => "The last cabin leaves at {clock_text(last.at)}."
    (some(last), true) => "The last cabin not held leaves at {clock_text(last.at)}."
    (none, false) => "The last cabin has gone."
    (none, true) => "A hold stops every cabin that’s left."
  }
}

fn closed(day: Day) -> Headline {
  deck = "The day was signed off {day.log[day.log.size - 1].stamp.when_text()}."
  if day.up_top() == 0 { return Headline { title: "Everyone is accounted for", deck } }
  Headline { title: "Closed with {day.up_top()} unaccounted for", deck, tone: :alarm }
}
