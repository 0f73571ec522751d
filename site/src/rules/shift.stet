// A day, with what has been tapped or written for it but isn't yet in its log.
import json { Json }
import ./day { Day, Refusal }
import ./entries { Closing, Entry, Event, Kind, Tally, Trip }
import ./minutes { Minute, Stamp }
import ./naming { nearest_cabin }

// The sign-off form, as it stands.
pub data Unsigned { explanation: Text = "", name: Text = "" }

// Each kind of trip has its own count, since walkers turn up while a cabin is being loaded.
pub data Shift { day: Day, unconfirmed: List<Tally> = [], unsigned: Unsigned = Unsigned {} }
pub Shift is Json

pub data StillOnThePad { kind: Kind }

pub fn Shift.draft(self, kind: Kind) -> Tally {
  claim result.kind == kind
  claim if @unconfirmed.any(tally => tally.kind == kind) {
    @unconfirmed.has(result)
  } else {
    result == Tally { kind }
  }

  @unconfirmed.first_where(tally => tally.kind == kind) else Tally { kind }
}

// The count as it would be logged. On a later date it's no longer for one of this day's cabins.
pub fn Shift.to_confirm(self, kind: Kind, now: Stamp) -> Tally {
  spec tapped = @draft(kind)
  claim (result.kind, result.riders, result.walking_down)
    == (kind, tapped.riders, tapped.walking_down)
  claim result.cabin == if now.later_date is none { tapped.cabin } else { none }

  if now.later_date is none { @draft(kind) } else { Tally { ..@draft(kind), cabin: none } }
}

// Those who need a ride, and aren't in the count until they're confirmed.
pub fn Shift.on_the_pad(self) -> Int {
  @unconfirmed.sum(tally => match tally.kind {
    :arrival => max(0, tally.riders - tally.walking_down)
    :on_foot => tally.riders
    :departure => 0
  })
}

// A closed day takes no count, since its report would leave those people out.
pub fn Shift.set_draft(edit self, tally: Tally) {
  claim fails == old @day.is_closed()
  claim identical(@day, old @day)
  claim every kind: Kind {
    @draft(kind) == if succeeds and kind == tally.kind { tally } else { old @draft(kind) }
  }

  if @day.is_closed() { fail Refusal.closed }
  @unconfirmed.retain(other => other.kind != tally.kind)
  if not tally.is_empty() { @unconfirmed.push(tally) }
}

// A departure's first rider gives it its cabin.
pub fn Shift.tap(edit self, tally: Tally, now: Stamp) {
  claim fails == old @day.is_closed()
  claim identical(@day, old @day)
  claim every other: Kind { other == tally.kind or @draft(other) == old @draft(other) }
  claim if succeeds {
    kept = @draft(tally.kind)
    (kept.riders, kept.walking_down) == (tally.riders, tally.walking_down)
      and (tally.cabin is none or kept.cabin == tally.cabin)
  }

  is_first_rider = tally.takes_a_cabin() and not @draft(:departure).takes_a_cabin()
  if is_first_rider and tally.cabin is none and now.later_date is none {
    @set_draft(Tally { ..tally, cabin: nearest_cabin(@day, now.at) })
  } else {
    @set_draft(tally)
  }
}

// The count is cleared in the same step, so a second press records nothing.
pub fn Shift.confirm(edit self, kind: Kind, now: Stamp) {
  spec tapped = old @to_confirm(kind, now)
  spec has_anyone = tapped.riders > 0 or tapped.walking_down > 0
  spec event = Event.trip(Trip { tally: tapped, original: none })

  // It's refused only for a reason that the pad shows, and then the count stays there.
  claim fails == (has_anyone and (old @day).objection_to(now.at, event) is not none)
  claim if fails or not has_anyone { identical(self, old self) }

  // The count goes from the pad to the log, once and as it was tapped.
  claim if succeeds and has_anyone {
    stamp = Stamp { ..now, at: max(now.at, old @day.last_entry_at()) }
    @day.log == old @day.log + [Entry { stamp, event }]
      and @unconfirmed.all(tally => tally.kind != kind)
  }

  claim every other: Kind { other == kind or @draft(other) == old @draft(other) }
  claim @day.timetable == old @day.timetable

  tally = @to_confirm(kind, now)
  if tally.is_empty() { return }
  @day.record(now, :trip(Trip { tally }))
  @set_draft(Tally { kind })
}

// A missed departure can't have the cabin that's being loaded, or that count couldn't be confirmed.
pub fn Shift.objection_to_missed(self, at: Minute, tally: Tally, added: Stamp) -> Refusal? {
  if tally.cabin is some(cabin) and @to_confirm(:departure, added).cabin == cabin {
    return :cabin_taken(cabin)
  }

  @day.objection_to_missed(at, tally, added.at)
}

pub fn Shift.add_missed(edit self, at: Minute, tally: Tally, added: Stamp) {
  // No count on the pad changes.
  claim identical(self, Shift { ..old self, day: @day })
  claim if fails { identical(self, old self) }

  spec index = old @day.place_for(at)
  spec missed = Entry {
    stamp: Stamp { at, later_date: none },
    event: :trip(Trip { tally, original: none, added }),
  }

  claim if succeeds {
    @day.log == (old @day.log)[..index] + [missed] + (old @day.log)[index..]
  }

  spec has_pads_cabin = added.later_date is none
    and tally.cabin is not none
    and tally.cabin == old @draft(:departure).cabin
  claim fails == (has_pads_cabin or (old @day).objection_to_missed(at, tally, added.at) is not none)

  if @objection_to_missed(at, tally, added) is some(refusal) { fail refusal }
  @day.add_missed(at, tally, added)
}

// People who are still on the pad aren't in the count, so closing would lose them unexplained.
pub fn Shift.close(edit self, closing: Closing, now: Stamp) {
  claim fails
    == (old @day.is_closed()
      or not (old @unconfirmed).is_empty()
      or (old @day.up_top() != 0 and closing.explanation is none))
  claim if fails { identical(self, old self) }
  claim if succeeds {
    stamp = Stamp { ..now, at: max(now.at, old @day.last_entry_at()) }
    @day.log == old @day.log + [Entry { stamp, event: :closing(closing) }]
  }

  if @unconfirmed.first() is some(tally) { fail StillOnThePad { kind: tally.kind } }
  @day.record(now, :closing(closing))
  @unsigned = Unsigned {}
}
