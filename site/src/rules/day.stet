// One day at the top station. Other files can read a Day, but can only change it by the methods
// here, so its claims hold whatever the page does.
import json { Json }
import ./entries {
  Capacity, Closing, Entry, Event, Hold, Mend, Service, Tally, Timetable, Trip, service_after,
  trip_changes_no_order, up_top,
}
import ./holds { from_now_on, is_on, standing_holds }
import ./minutes { Minute, Stamp }
import ./pace { Pace }

pub type Refusal =
  | over_capacity(capacity: Int)
  | more_walking_than_arrived
  | below_zero(shortfall: Int)
  | gone_uncounted(shortfall: Int)
  | unexplained(unaccounted: Int)
  | closed
  | not_closed
  | not_a_trip
  | cabin_too_small
  | cabin_taken(cabin: Minute)
  | line_held
  | hold_over
  | nobody_counted
  | time_to_come
  | line_was_held

pub type Day { pub readonly timetable: Timetable, pub readonly log: List<Entry> }
  // No departure is above the latest order before it, or with none, the timetable as it now stands.
  claim every i in 0..@log.size {
    @log[i].riders(:departure) <= service_after(@log[..i], @timetable.service).capacity
  }
  // No departure is above what the cabin was built for, whatever an order says.
  claim every entry in @log { entry.riders(:departure) <= @timetable.service.capacity }
  // No two departures name the same cabin.
  // allow(slow-guard): a browser that's full of 1,000-entry days opens about 0.15 s later for it.
  claim every i, entry in @log {
    if entry.cabin() is some(cabin) {
      every earlier in 0..i { @log[earlier].cabin() != cabin }
    }
  }
  // A count below zero would hide the next people to arrive.
  claim up_top(@log) >= 0
  // A closed day has nobody unaccounted for, or says why.
  claim if closing_of(@log) is some(closing) {
    up_top(@log) == 0 or closing.explanation is not none
  }
  claim every i in 1..@log.size { @log[i - 1].stamp.at <= @log[i].stamp.at }
  // Any entry after a closing opens the day again, so the only one that may follow says so.
  claim every method { stays_closed_or_reopens(old self, self) }
  // Once the day has an entry, its timetable can't change without a trace, and the trace stays.
  claim every method { logs_and_keeps_mends(old self, self) }

pub Day is Json

spec fn stays_closed_or_reopens(before: Day, after: Day) -> Bool {
  if before.log.last()?.event is not some(:closing(_)) { return true }
  after.timetable == before.timetable
    and (after.log == before.log
      or (after.log.last() is some(added)
        and added.event is :reopening
        and after.log == before.log + [added]))
}

spec fn logs_and_keeps_mends(before: Day, after: Day) -> Bool {
  mend = Event.mend(Mend { was: before.timetable, became: after.timetable })
  (before.log.is_empty()
      or after.timetable == before.timetable
      or after.log.get(before.log.size)?.event == mend)
    and (gains_a_missed_trip(before.log, after.log)
      or every i, entry in before.log { entry.event is not :mend(_) or after.log.get(i) == entry })
}

spec fn gains_a_missed_trip(before: [Entry], after: [Entry]) -> Bool {
  any i in 0..=before.size {
    after.get(i) is some(entry)
      and entry.added() is not none
      and after == before[..i] + [entry] + before[i..]
  }
}

fn closing_of(log: [Entry]) -> Closing? {
  claim every closing: Closing {
    (result == closing) == (log.last()?.event == :closing(closing))
  }

  last = try log.last()
  if last.event is :closing(closing) { closing } else { none }
}

pub fn Day.new(timetable: Timetable) -> Day { Day { timetable, log: [] } }

pub fn Day.up_top(self) -> Int {
  claim result == up_top(@log)

  up_top(@log)
}

// An order stays in the log as it was written, so its load can be above a mended capacity.
fn in_force(log: [Entry], timetable: Timetable) -> Service {
  ordered = service_after(log, timetable.service)
  Service { ..ordered, capacity: min(ordered.capacity, timetable.service.capacity) }
}

pub fn Day.service(self) -> Service {
  spec ordered = service_after(@log, @timetable.service)
  claim result.last_cabin == ordered.last_cabin
  claim result.capacity == min(ordered.capacity, @timetable.service.capacity)

  in_force(@log, @timetable)
}

pub fn Day.pace(self, service: Service) -> Pace {
  Pace { last_cabin: service.last_cabin, interval: @timetable.interval }
}

pub fn Day.is_taken(self, cabin: Minute) -> Bool { @log.any(entry => entry.cabin() == cabin) }

// The holds that are on or to come.
pub fn Day.holds(self, now: Minute) -> List<Hold> { standing_holds(@log, now) }

pub fn Day.capacity_at(self, index: Size) -> Capacity {
  in_force(@log[..index], @timetable).capacity
}

pub fn Day.closing(self) -> Closing? { closing_of(@log) }

pub fn Day.is_closed(self) -> Bool {
  claim result == (@log.last()?.event is some(:closing(_)))

  @closing() is not none
}

pub fn Day.last_entry_at(self) -> Minute { @log.last()?.stamp.at else 0 }

// The log stays in order. So if the clock has been put back, an entry takes the time of the one
// before it, and is judged as of then.
pub fn Day.time_of_next_entry(self, now: Minute) -> Minute { max(now, @last_entry_at()) }

// The day as it stood at that time. It's none if a later fix or a missed trip has left that part
// breaking a rule.
pub fn Day.until(self, time: Minute) -> Day? {
  var end = @log.find_where(entry => entry.stamp.at > time) else @log.size

  // Without the reopening that let it in, a missed trip after a closing would open the day unsaid.
  last_made = @log[..end].find_last_where(entry => entry.added() is none)
  if last_made is some(index) and @log[index].event is :closing(_) { end = index + 1 }

  count = up_top(@log[..end])
  is_unexplained = closing_of(@log[..end]) is some(closing) and closing.explanation is none
  if count < 0 or (count > 0 and is_unexplained) { return none }
  Day { timetable: @timetable, log: @log[..end] }
}

// Says why `record` would refuse this event, so that the page can say so before anyone tries.
pub fn Day.objection_to(self, now: Minute, event: Event) -> Refusal? {
  if event is :reopening {
    return if @is_closed() { none } else { :not_closed }
  }

  if @is_closed() { return :closed }

  rated = @timetable.service.capacity
  at = @time_of_next_entry(now)
  match event {
    :trip(trip) => {
      if objection_to_tally(trip.tally, @service().capacity) is some(refusal) { return refusal }
      if trip.tally.cabin is some(cabin) and @is_taken(cabin) { return :cabin_taken(cabin) }
      if trip.tally.takes_a_cabin() and @holds(at).any(hold => stops(hold, trip.tally.cabin, at)) {
        return :line_held
      }

      objection_to_count(@up_top() + trip.tally.change())
    }
    :correction(correction) => objection_to_count(@up_top() + correction.change)
    :order(service) if service.capacity > rated => :over_capacity(rated)
    :closing(closing) if @up_top() > 0 and closing.explanation is none => :unexplained(@up_top())
    :lift(hold) if not @holds(at).has(hold) => :hold_over
    else => none
  }
}

// A cabin that was due before the hold began may have left in time, and be confirmed late.
fn stops(hold: Hold, cabin: Minute?, now: Minute) -> Bool {
  is_on(hold, now) and not (cabin is some(due) and due < hold.from)
}

fn objection_to_tally(tally: Tally, capacity: Capacity) -> Refusal? {
  match tally.kind {
    :departure if tally.riders > capacity => :over_capacity(capacity)
    :arrival if tally.walking_down > tally.riders => :more_walking_than_arrived
    else => none
  }
}

fn objection_to_count(count: Int) -> Refusal? {
  if count < 0 { :below_zero(-count) } else { none }
}

pub fn Day.record(edit self, now: Stamp, event: Event) {
  spec at = max(now.at, old @last_entry_at())
  claim if fails { identical(self, old self) }
  claim if succeeds {
    @log == old @log + [Entry { stamp: Stamp { ..now, at }, event }]
  }

  claim @timetable == old @timetable

  claim fails == (old @objection_to(now.at, event) is not none)

  // A trip is refused for these reasons, and no other.
  claim if event is :trip(trip) {
    is_held_back = any hold in standing_holds(old @log, at) {
      hold.from <= at and hold.from <= (trip.tally.cabin else at)
    }

    fails
      == (old @is_closed()
        or (trip.tally.kind == :departure and trip.tally.riders > old @service().capacity)
        or (trip.tally.kind == :arrival and trip.tally.walking_down > trip.tally.riders)
        or (trip.tally.cabin is some(cabin) and any entry in old @log { entry.cabin() == cabin })
        or (trip.tally.kind == :departure and trip.tally.riders > 0 and is_held_back)
        or old @up_top() + trip.tally.change() < 0)
  }

  // Each other kind of entry is accepted too, unless one of its reasons applies.
  claim if event is :correction(correction) {
    fails == (old @is_closed() or old @up_top() + correction.change < 0)
  }

  claim if event is :order(service) {
    fails == (old @is_closed() or service.capacity > @timetable.service.capacity)
  }

  claim if event is :closing(closing) {
    fails == (old @is_closed() or (old @up_top() != 0 and closing.explanation is none))
  }

  claim if event is :reopening { succeeds == old @is_closed() }
  claim if event is :hold(_) { fails == old @is_closed() }
  claim if event is :lift(hold) {
    fails == (old @is_closed() or not standing_holds(old @log, at).has(hold))
  }

  claim if event is :hold(_) | :lift(_) { up_top(@log) == up_top(old @log) }

  if @objection_to(now.at, event) is some(refusal) { fail refusal }
  @log.push(Entry { stamp: Stamp { ..now, at: @time_of_next_entry(now.at) }, event })
}

// Logs as much of the hold as is still to come.
pub fn Day.hold_line(edit self, now: Stamp, tried: Hold) {
  spec start = max(now.at, old @last_entry_at())
  claim fails == (old @is_closed() or (tried.until is some(end) and end <= start))
  claim if fails { identical(self, old self) }
  claim up_top(@log) == up_top(old @log)
  claim if succeeds {
    @log.last() is some(added)
      and @log == old @log + [added]
      and added.event is :hold(hold)
      and hold.until == tried.until
      and hold.from == if tried.until is none { start } else { max(start, tried.from) }
  }

  rest = from_now_on(tried, @time_of_next_entry(now.at)) else fail Refusal.hold_over
  number = @log.count(entry => entry.event is :hold(_))
  @record(now, :hold(Hold { ..rest, number }))
}

pub fn Day.objection_to_fix(self, index: Size, tally: Tally) -> Refusal? {
  if @is_closed() { return :closed }
  recorded = @log.get(index)?.tally() else return :not_a_trip
  if objection_to_tally(tally, @capacity_at(index)) is some(refusal) { return refusal }
  if tally.cabin is some(cabin) and recorded.cabin != cabin and @is_taken(cabin) {
    return :cabin_taken(cabin)
  }

  count = @up_top() - recorded.change() + tally.change()
  shortfall = fewest_left_by(@log[index + 1..]) - count
  if shortfall > 0 { :gone_uncounted(shortfall) } else { none }
}

// These entries leave at least this many up top, however few were there before them.
fn fewest_left_by(entries: [Entry]) -> Int {
  claim result >= 0
  claim every since in 0..=entries.size { result >= came_less_went(entries[since..]) }
  claim any since in 0..=entries.size { result == came_less_went(entries[since..]) }

  var balance = 0, fewest = 0
  for at in reverse 0..entries.size {
    invariant balance == came_less_went(entries[at..])
    invariant every since in at..=entries.size { fewest >= came_less_went(entries[since..]) }
    invariant any since in at..=entries.size { fewest == came_less_went(entries[since..]) }

    balance += entries[at].change() - max(0, entries[at].corrected())
    fewest = max(fewest, balance)
  }

  fewest
}

pub fn Day.fix_trip(edit self, index: Size, tally: Tally) {
  claim if fails { identical(self, old self) }
  claim @timetable == old @timetable and @log.size == old @log.size

  // Fixing one trip leaves every other entry alone.
  claim every i in 0..@log.size { i == index or @log[i] == (old @log)[i] }
  claim if succeeds {
    @log[index].tally() == tally and @log[index].stamp == (old @log)[index].stamp
  }

  claim if old @is_closed() or (old @log).get(index)?.event is not some(:trip(_)) { fails }

  // Changing only its cabin leaves the number up top alone.
  claim if (old @log).get(index)?.tally() is some(was)
      and (was.kind, was.riders, was.walking_down)
        == (tally.kind, tally.riders, tally.walking_down) {
    up_top(@log) == up_top(old @log)
  }

  // However often a trip is fixed, the log still has its first figures.
  claim if succeeds {
    first_figures(@log[index]) == first_figures((old @log)[index])
  }

  // However a missed trip is fixed, the log still has when it was added.
  claim every i, entry in @log { entry.added() == (old @log)[i].added() }

  // Whoever has come up since that trip, or since any later entry, is counted until they've gone.
  claim if succeeds {
    every since in index + 1..=@log.size { up_top(@log) >= came_less_went((old @log)[since..]) }
  }

  // A fix isn't refused because loads were made lighter after the trip.
  claim if not old @is_closed() and (old @log).get(index)?.tally() is some(recorded) {
    ordered = service_after((old @log)[..index], @timetable.service)
    limit = min(ordered.capacity, @timetable.service.capacity)
    count = old @up_top() - recorded.change() + tally.change()
    fails
      == ((tally.kind == :departure and tally.riders > limit)
        or (tally.kind == :arrival and tally.walking_down > tally.riders)
        or (tally.cabin is some(cabin)
          and any i, other in old @log { i != index and other.cabin() == cabin })
        or any since in index + 1..=@log.size { count < came_less_went((old @log)[since..]) })
  }

  if @objection_to_fix(index, tally) is some(refusal) { fail refusal }
  :trip(trip) = @log[index].event else fail Refusal.not_a_trip
  first = trip.original else trip.tally
  fixed = Trip { ..trip, tally, original: if first == tally { none } else { first } }
  @log[index].event = :trip(fixed)
}

// A correction that adds people doesn't say when they came, so they aren't among those who came.
spec fn came_less_went(entries: [Entry]) -> Int {
  entries.sum(entry => entry.change() - max(0, entry.corrected()))
}

spec fn first_figures(entry: Entry) -> Tally? {
  if entry.event is :trip(trip) { trip.original else trip.tally } else { none }
}

// Where a missed trip goes in the log. An entry of a later date is after it, even at 23:59.
pub fn Day.place_for(self, at: Minute) -> Size {
  claim result <= @log.size
  claim every i in 0..result { @log[i].stamp.at <= at }
  claim every i in result..@log.size {
    @log[i].stamp.at > at or (@log[i].stamp.at == at and @log[i].stamp.later_date is not none)
  }

  last = @log.find_last_where(
    entry => entry.stamp.at < at or (entry.stamp.at == at and entry.stamp.later_date is none)
  )
  if last is some(index) { index + 1 } else { 0 }
}

// It's judged by the orders and holds of its own time, and like a fix, by who has come up since.
pub fn Day.objection_to_missed(self, at: Minute, tally: Tally, now: Minute) -> Refusal? {
  if @is_closed() { return :closed }
  if tally.is_empty() { return :nobody_counted }
  if at > now { return :time_to_come }

  index = @place_for(at)
  if objection_to_tally(tally, @capacity_at(index)) is some(refusal) { return refusal }
  if tally.cabin is some(cabin) and @is_taken(cabin) { return :cabin_taken(cabin) }
  if tally.takes_a_cabin()
      and standing_holds(@log[..index], at).any(hold => stops(hold, tally.cabin, at)) {
    return :line_was_held
  }

  shortfall = fewest_left_by(@log[index..]) - (@up_top() + tally.change())
  if tally.change() < 0 and shortfall > 0 { :gone_uncounted(shortfall) } else { none }
}

pub fn Day.add_missed(edit self, at: Minute, tally: Tally, added: Stamp) {
  claim if fails { identical(self, old self) }
  claim @timetable == old @timetable

  // The trip goes in at its own time, and every other entry stays as it was, and in its order.
  spec index = old @place_for(at)
  spec earlier = (old @log)[..index]
  spec missed = Entry { stamp: Stamp(at), event: :trip(Trip { tally, original: none, added }) }
  claim if succeeds { @log == earlier + [missed] + (old @log)[index..] }
  claim if succeeds { up_top(@log) == up_top(old @log) + tally.change() }

  // It takes nobody out of the count who came up after it.
  claim if up_top(@log) < up_top(old @log) {
    every since in index..=old @log.size { up_top(@log) >= came_less_went((old @log)[since..]) }
  }

  // It's refused for these reasons, and no other. So no later order or hold stops it.
  spec usual = old @timetable.service
  spec limit = min(service_after(earlier, usual).capacity, usual.capacity)
  spec was_held_back = any hold in standing_holds(earlier, at) {
    hold.from <= at and hold.from <= (tally.cabin else at)
  }

  spec is_anyone_lost = any since in index..=old @log.size {
    old @up_top() + tally.change() < came_less_went((old @log)[since..])
  }

  claim fails
    == (old @is_closed()
      or tally.riders + tally.walking_down == 0
      or at > added.at
      or (tally.kind == :departure and tally.riders > limit)
      or (tally.kind == :arrival and tally.walking_down > tally.riders)
      or (tally.cabin is some(cabin) and any entry in old @log { entry.cabin() == cabin })
      or (tally.kind == :departure and tally.riders > 0 and was_held_back)
      or (tally.change() < 0 and is_anyone_lost))

  if @objection_to_missed(at, tally, added.at) is some(refusal) { fail refusal }
  @log.insert(@place_for(at), Entry { stamp: Stamp(at), event: :trip(Trip { tally, added }) })

  // Each later departure is still under the order that it left under.
  prove every i in index + 1..@log.size {
    service_after(@log[..i], usual) == service_after((old @log)[..i - 1], usual)
  } by {
    trip_changes_no_order((old @log)[..i - 1], @log[..i], index, usual)
  }

  prove every i in 0..=index { @log[..i] == (old @log)[..i] }
}

// This mends a timetable that was entered wrongly. It's taken to have been so since the morning, so
// it also moves the limit for fixing an earlier departure. A change during the day is an order.
pub fn Day.fix_timetable(edit self, now: Stamp, timetable: Timetable) {
  claim if fails { identical(self, old self) }
  claim @timetable == if succeeds { timetable } else { old @timetable }

  // The load in force is then the smaller of the latest order's and the mended one.
  spec rated = timetable.service.capacity
  spec load = min(service_after(old @log, timetable.service).capacity, rated)
  claim if succeeds { @service().capacity == load }

  // No entry changes. Once there's one, a mend that changes anything is logged. If the last cabin
  // of an order has to move, a new order says so.
  spec stamp = Stamp { ..now, at: max(now.at, old @last_entry_at()) }
  spec logged = Entry { stamp, event: :mend(Mend { was: old @timetable, became: timetable }) }
  spec reissued = Service { capacity: load, last_cabin: timetable.service.last_cabin }
  claim if fails or (old @log).is_empty() or timetable == old @timetable {
    @log == old @log
  } else {
    @log == old @log + [logged]
      or @log == old @log + [logged, Entry { stamp, event: :order(reissued) }]
  }

  // No cabin is promised after the mended last one, unless she has ordered the line to run late.
  spec has_order = old @log.any(entry => entry.event is :order(_))
  spec ordered = old @service().last_cabin
  spec mended = timetable.service.last_cabin
  claim if succeeds {
    stands = has_order and (ordered < mended or ordered > old @timetable.service.last_cabin)
    @service().last_cabin == if stands { ordered } else { mended }
  }

  // However many mends there are, none keeps the line open past the time that she ordered.
  claim if has_order { @service().last_cabin <= ordered }

  // It's refused only on a closed day, or if a departure carried more than the cabin would take.
  spec fits_log = every entry in old @log { entry.riders(:departure) <= rated }
  claim succeeds == (fits_log and not old @is_closed())

  if @is_closed() { fail Refusal.closed }
  if @log.any(entry => entry.riders(:departure) > timetable.service.capacity) {
    fail Refusal.cabin_too_small
  }

  service = @service_if_mended(timetable)
  was = replace(edit @timetable, timetable)
  if was != timetable and not @log.is_empty() {
    @record(now, :mend(Mend { was, became: timetable }))
  }

  if @service() != service { @record(now, :order(service)) }
}

// An order for lighter loads repeats the timetable's last cabin, mistyped or not. So unless it was
// meant to keep the line open late, an order ends no later than the mended timetable.
pub fn Day.service_if_mended(self, timetable: Timetable) -> Service {
  service = in_force(@log, timetable)
  if service.last_cabin > @timetable.service.last_cabin { return service }
  Service { ..service, last_cabin: min(service.last_cabin, timetable.service.last_cabin) }
}
