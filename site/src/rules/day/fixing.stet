// Changing the figures of a trip that's in the log.
part of day

pub fn Day.fix_trip(edit self, index: Size, tally: Tally) {
  claim if fails { identical(self, old self) }
  claim @timetable == old @timetable and @log.size == old @log.size

  // Fixing one trip leaves every other entry alone.
  claim every i in 0..@log.size { i == index or @log[i] == (old @log)[i] }
  claim if succeeds {
    @log[index].tally() == tally and @log[index].stamp == (old @log)[index].stamp
  }

  claim if old @is_closed() or (old @log).get(index)?.event is not some(:trip(_)) { fails }

  // Changing only its cabin leaves the number up top alone.
  claim if (old @log).get(index)?.tally() is some(was)
      and (was.kind, was.riders, was.walking_down)
        == (tally.kind, tally.riders, tally.walking_down) {
    up_top(@log) == up_top(old @log)
  }

  // However often a trip is fixed, the log still has its first figures.
  claim if succeeds {
    first_figures(@log[index]) == first_figures((old @log)[index])
  }

  // However a missed trip is fixed, the log still has when it was added.
  claim every i, entry in @log { entry.added() == (old @log)[i].added() }

  // Whoever has come up since that trip, or since any later entry, is counted until they've gone.
  claim if succeeds {
    every since in index + 1..=@log.size { up_top(@log) >= came_less_went((old @log)[since..]) }
  }

  // A fix isn't refused because loads were made lighter after the trip.
  claim if not old @is_closed() and (old @log).get(index)?.tally() is some(recorded) {
    ordered = service_after((old @log)[..index], @timetable.service)
    limit = min(ordered.capacity, @timetable.service.capacity)
    count = old @up_top() - recorded.change() + tally.change()
    fails
      == ((tally.kind == :departure and tally.riders > limit)
        or (tally.kind == :arrival and tally.walking_down > tally.riders)
        or (tally.cabin is some(cabin)
          and any i, other in old @log { i != index and other.cabin() == cabin })
        or any since in index + 1..=@log.size { count < came_less_went((old @log)[since..]) })
  }

  if @objection_to_fix(index, tally) is some(refusal) { fail refusal }
  :trip(trip) = @log[index].event else fail Refusal.not_a_trip
  first = trip.original else trip.tally
  fixed = Trip { ..trip, tally, original: if first == tally { none } else { first } }
  @log[index].event = :trip(fixed)
}

spec fn first_figures(entry: Entry) -> Tally? {
  if entry.event is :trip(trip) { trip.original else trip.tally } else { none }
}
