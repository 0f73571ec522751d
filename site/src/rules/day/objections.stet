// Why a change to the day would be refused, so that the page can say so before anyone tries.
part of day

pub type Refusal =
  | over_capacity(capacity: Int)
  | more_walking_than_arrived
  | below_zero(shortfall: Int)
  | gone_uncounted(shortfall: Int)
  | unexplained(unaccounted: Int)
  | closed
  | not_closed
  | not_a_trip
  | cabin_too_small
  | cabin_taken(cabin: Minute)
  | line_held
  | hold_over
  | nobody_counted
  | time_to_come
  | line_was_held

pub fn Day.objection_to(self, now: Minute, event: Event) -> Refusal? {
  if event is :reopening {
    return if @is_closed() { none } else { :not_closed }
  }

  if @is_closed() { return :closed }

  rated = @timetable.service.capacity
  at = @time_of_next_entry(now)
  match event {
    :trip(trip) => @objection_to_confirmed(at, trip.tally)
    :correction(correction) => objection_to_count(@up_top() + correction.change)
    :order(service) if service.capacity > rated => :over_capacity(rated)
    :closing(closing) if @up_top() > 0 and closing.explanation is none => :unexplained(@up_top())
    :lift(hold) if not @holds(at).has(hold) => :hold_over
    else => none
  }
}

fn Day.objection_to_confirmed(self, at: Minute, tally: Tally) -> Refusal? {
  if @objection_to_any_trip(@log.size, tally) is some(refusal) { return refusal }
  if is_stopped_by_hold(@log, at, tally) { return :line_held }
  objection_to_count(@up_top() + tally.change())
}

// A fix isn't checked against holds, and its trip may keep its own cabin.
pub fn Day.objection_to_fix(self, index: Size, tally: Tally) -> Refusal? {
  if @is_closed() { return :closed }
  recorded = @log.get(index)?.tally() else return :not_a_trip
  if @objection_to_any_trip(index, tally, own_cabin: recorded.cabin) is some(refusal) {
    return refusal
  }

  count = @up_top() - recorded.change() + tally.change()
  shortfall = fewest_left_by(@log[index + 1..]) - count
  if shortfall > 0 { :gone_uncounted(shortfall) } else { none }
}

// It's judged by the orders and holds of its own time, and like a fix, by who has come up since.
pub fn Day.objection_to_missed(self, at: Minute, tally: Tally, now: Minute) -> Refusal? {
  if @is_closed() { return :closed }
  if tally.is_empty() { return :nobody_counted }
  if at > now { return :time_to_come }

  index = @place_for(at)
  if @objection_to_any_trip(index, tally) is some(refusal) { return refusal }
  if is_stopped_by_hold(@log[..index], at, tally) { return :line_was_held }

  shortfall = fewest_left_by(@log[index..]) - (@up_top() + tally.change())
  if tally.change() < 0 and shortfall > 0 { :gone_uncounted(shortfall) } else { none }
}

// What a trip at this place in the log is held to, whether it's confirmed, fixed or missed.
fn Day.objection_to_any_trip(
  self,
  index: Size,
  tally: Tally,
  own_cabin: Minute? = none,
) -> Refusal? {
  capacity = @capacity_at(index)
  if tally.kind == :departure and tally.riders > capacity { return :over_capacity(capacity) }
  if tally.kind == :arrival and tally.walking_down > tally.riders {
    return :more_walking_than_arrived
  }

  cabin = try tally.cabin
  if own_cabin != cabin and @is_taken(cabin) { :cabin_taken(cabin) } else { none }
}

// A cabin that was due before the hold began may have left in time, and be confirmed late.
fn is_stopped_by_hold(earlier: [Entry], at: Minute, tally: Tally) -> Bool {
  if not tally.takes_a_cabin() { return false }
  standing_holds(earlier, at)
    .any(hold => is_on(hold, at) and not (tally.cabin is some(due) and due < hold.from))
}

fn objection_to_count(count: Int) -> Refusal? {
  if count < 0 { :below_zero(-count) } else { none }
}

// These entries leave at least this many up top, however few were there before them.
fn fewest_left_by(entries: [Entry]) -> Int {
  claim result >= 0
  claim every since in 0..=entries.size { result >= came_less_went(entries[since..]) }
  claim any since in 0..=entries.size { result == came_less_went(entries[since..]) }

  var balance = 0, fewest = 0
  for at in reverse 0..entries.size {
    invariant balance == came_less_went(entries[at..])
    invariant every since in at..=entries.size { fewest >= came_less_went(entries[since..]) }
    invariant any since in at..=entries.size { fewest == came_less_went(entries[since..]) }

    balance += entries[at].change() - max(0, entries[at].corrected())
    fewest = max(fewest, balance)
  }

  fewest
}

// A correction that adds people doesn't say when they came, so they aren't among those who came.
spec fn came_less_went(entries: [Entry]) -> Int {
  entries.sum(entry => entry.change() - max(0, entry.corrected()))
}
