// Adding an entry at the end of the log.
part of day

pub fn Day.record(edit self, now: Stamp, event: Event) {
  spec at = max(now.at, old @last_entry_at())
  claim if fails { identical(self, old self) }
  claim if succeeds {
    @log == old @log + [Entry { stamp: Stamp { ..now, at }, event }]
  }

  claim @timetable == old @timetable

  claim fails == (old @objection_to(now.at, event) is not none)

  // A trip is refused for these reasons, and no other.
  claim if event is :trip(trip) {
    is_held_back = any hold in standing_holds(old @log, at) {
      hold.from <= at and hold.from <= (trip.tally.cabin else at)
    }

    fails
      == (old @is_closed()
        or (trip.tally.kind == :departure and trip.tally.riders > old @service().capacity)
        or (trip.tally.kind == :arrival and trip.tally.walking_down > trip.tally.riders)
        or (trip.tally.cabin is some(cabin) and any entry in old @log { entry.cabin() == cabin })
        or (trip.tally.kind == :departure and trip.tally.riders > 0 and is_held_back)
        or old @up_top() + trip.tally.change() < 0)
  }

  // Each other kind of entry is accepted too, unless one of its reasons applies.
  claim if event is :correction(correction) {
    fails == (old @is_closed() or old @up_top() + correction.change < 0)
  }

  claim if event is :order(service) {
    fails == (old @is_closed() or service.capacity > @timetable.service.capacity)
  }

  claim if event is :closing(closing) {
    fails == (old @is_closed() or (old @up_top() != 0 and closing.explanation is none))
  }

  claim if event is :reopening { succeeds == old @is_closed() }
  claim if event is :hold(_) { fails == old @is_closed() }
  claim if event is :lift(hold) {
    fails == (old @is_closed() or not standing_holds(old @log, at).has(hold))
  }

  claim if event is :hold(_) | :lift(_) { up_top(@log) == up_top(old @log) }

  if @objection_to(now.at, event) is some(refusal) { fail refusal }
  @log.push(Entry { stamp: Stamp { ..now, at: @time_of_next_entry(now.at) }, event })
}

// Logs as much of the hold as is still to come.
pub fn Day.hold_line(edit self, now: Stamp, tried: Hold) {
  spec start = max(now.at, old @last_entry_at())
  claim fails == (old @is_closed() or (tried.until is some(end) and end <= start))
  claim if fails { identical(self, old self) }
  claim up_top(@log) == up_top(old @log)
  claim if succeeds {
    @log.last() is some(added)
      and @log == old @log + [added]
      and added.event is :hold(hold)
      and hold.until == tried.until
      and hold.from == if tried.until is none { start } else { max(start, tried.from) }
  }

  rest = from_now_on(tried, @time_of_next_entry(now.at)) else fail Refusal.hold_over
  number = @log.count(entry => entry.event is :hold(_))
  @record(now, :hold(Hold { ..rest, number }))
}
