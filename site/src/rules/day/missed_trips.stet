// Putting a trip in the log at an earlier time.
part of day

// Where a missed trip goes in the log. An entry of a later date is after it, even at 23:59.
pub fn Day.place_for(self, at: Minute) -> Size {
  claim result <= @log.size
  claim every i in 0..result { @log[i].stamp.at <= at }
  claim every i in result..@log.size {
    @log[i].stamp.at > at or (@log[i].stamp.at == at and @log[i].stamp.later_date is not none)
  }

  last = @log.find_last_where(
    entry => entry.stamp.at < at or (entry.stamp.at == at and entry.stamp.later_date is none)
  )
  if last is some(index) { index + 1 } else { 0 }
}

pub fn Day.add_missed(edit self, at: Minute, tally: Tally, added: Stamp) {
  claim if fails { identical(self, old self) }
  claim @timetable == old @timetable

  // The trip goes in at its own time, and every other entry stays as it was, and in its order.
  spec index = old @place_for(at)
  spec earlier = (old @log)[..index]
  spec missed = Entry {
    stamp: Stamp { at, later_date: none },
    event: :trip(Trip { tally, original: none, added }),
  }

  claim if succeeds { @log == earlier + [missed] + (old @log)[index..] }
  claim if succeeds { up_top(@log) == up_top(old @log) + tally.change() }

  // It takes nobody out of the count who came up after it.
  claim if up_top(@log) < up_top(old @log) {
    every since in index..=old @log.size { up_top(@log) >= came_less_went((old @log)[since..]) }
  }

  // It's refused for these reasons, and no other. So no later order or hold stops it.
  spec usual = old @timetable.service
  spec limit = min(service_after(earlier, usual).capacity, usual.capacity)
  spec was_held_back = any hold in standing_holds(earlier, at) {
    hold.from <= at and hold.from <= (tally.cabin else at)
  }

  spec is_anyone_lost = any since in index..=old @log.size {
    old @up_top() + tally.change() < came_less_went((old @log)[since..])
  }

  claim fails
    == (old @is_closed()
      or tally.riders + tally.walking_down == 0
      or at > added.at
      or (tally.kind == :departure and tally.riders > limit)
      or (tally.kind == :arrival and tally.walking_down > tally.riders)
      or (tally.cabin is some(cabin) and any entry in old @log { entry.cabin() == cabin })
      or (tally.kind == :departure and tally.riders > 0 and was_held_back)
      or (tally.change() < 0 and is_anyone_lost))

  if @objection_to_missed(at, tally, added.at) is some(refusal) { fail refusal }
  @log.insert(@place_for(at), Entry { stamp: Stamp(at), event: :trip(Trip { tally, added }) })

  // Each later departure is still under the order that it left under.
  prove every i in index + 1..@log.size {
    service_after(@log[..i], usual) == service_after((old @log)[..i - 1], usual)
  } by {
    trip_changes_no_order((old @log)[..i - 1], @log[..i], index, usual)
  }

  prove every i in 0..=index { @log[..i] == (old @log)[..i] }
}
