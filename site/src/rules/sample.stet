// A busy day to practice on. As its clock moves on, a colleague records the trips, through the same
// rules as anyone else.
import json { Json }
import ./day { Day }
import ./entries { Correction, Event, Headcount, Kind, Service, Tally, Timetable, Trip }
import ./forecast { forecast }
import ./holds { is_on }
import ./minutes { Minute, Stamp, hm }
import ./shift { Shift }

pub const first_minute = hm(9, 0)
pub const final_minute = hm(19, 0)

const timetable = Timetable {
  opens: first_minute,
  interval: 15,
  notice: 15,
  service: Service { capacity: 24, last_cabin: hm(17, 30) },
}

// These two never come to the station, which leaves something to explain in the evening.
const stragglers = 2

const recount_at = hm(12, 20)
const recount = Correction { change: -3, reason: "Counted a family twice", signed_by: "Resi" }

type Quarters = [Headcount; 4]

// For each of the hour's cabins, this is how many ride up, how many of those will walk down, how
// many walkers turn up, and how many want to ride down.
table traffic(hour: Int) -> (Quarters, Quarters, Quarters, Quarters) {
  9    => ([4, 6, 7, 9], [2, 0, 1, 0], [0, 0, 0, 0], [0, 0, 0, 1])
  10   => ([12, 11, 16, 18], [2, 0, 4, 1], [0, 0, 2, 0], [2, 3, 2, 5])
  11   => ([22, 24, 24, 21], [3, 2, 0, 4], [0, 4, 0, 3], [8, 9, 12, 12])
  12   => ([24, 19, 14, 15], [2, 0, 3, 0], [0, 6, 0, 0], [14, 18, 19, 22])
  13   => ([20, 24, 24, 23], [2, 1, 0, 2], [5, 0, 2, 0], [15, 11, 12, 10])
  14   => ([22, 21, 19, 16], [0, 3, 0, 2], [0, 4, 0, 3], [13, 15, 14, 13])
  15   => ([13, 9, 6, 4], [0, 0, 0, 0], [0, 2, 0, 4], [12, 10, 11, 14])
  16   => ([2, 0, 0, 0], [0, 0, 0, 0], [0, 3, 0, 0], [14, 15, 16, 18])
  else => ([0, 0, 0, 0], [0, 0, 0, 0], [0, 0, 0, 0], [24, 24, 24, 24])
}

pub data Sample { shift: Shift, clock: Minute }
pub Sample is Json

// The sample opens in the afternoon, with the crowd near its peak.
pub fn Sample.new() -> Sample {
  var sample = Sample { shift: Shift { day: Day(timetable) }, clock: first_minute - 1 }
  sample.set_clock(hm(14, 40))
  sample
}

pub fn Sample.set_clock(edit self, to: Minute) {
  if to < @clock { @shift.day = rewound(@shift.day, to) }
  for minute in @clock + 1..=to {
    if minute == recount_at { attempt(edit @shift.day, minute, :correction(recount)) }
    if minute % timetable.interval == 0 { work_cabin(edit @shift.day, minute) }
  }

  @clock = to
}

fn rewound(day: Day, to: Minute) -> Day {
  if day.rewound_for_sample(to) is some(whole) { return whole }

  var earlier = Day(day.timetable)
  for entry in day.log {
    if entry.stamp.at <= to { attempt(edit earlier, entry.stamp.at, entry.event) }
  }

  earlier
}

// The colleague follows any order in force. Once the seats are needed she fills every cabin, and
// has the valley send nobody else up. During a hold she counts only walkers.
fn work_cabin(edit day: Day, at: Minute) {
  service = day.service()
  if at > service.last_cabin { return }

  (up, walking, walkers, down) = traffic(at / 60)
  quarter = at % 60 / timetable.interval
  is_emptying = forecast(day, service, at).cabins.first() is some(next) and next.riders > 0
  is_running = not day.holds(at).any(hold => is_on(hold, at))
  if is_running and not is_emptying {
    arriving = min(up[quarter], service.capacity)
    walking_down = min(walking[quarter], arriving)
    count(edit day, at, Tally { kind: :arrival, riders: arriving, walking_down })
  }

  count(edit day, at, Tally { kind: :on_foot, riders: walkers[quarter] })
  queue = if is_emptying { service.capacity } else { min(down[quarter], service.capacity) }
  riders = min(queue, max(0, day.up_top() - stragglers))
  if is_running and riders > 0 {
    count(edit day, at, Tally { kind: :departure, riders, cabin: at })
  }
}

fn count(edit day: Day, at: Minute, tally: Tally) {
  if tally.is_empty() or is_counted(day, at, tally.kind) { return }
  attempt(edit day, at, :trip(Trip { tally }))
}

// Whether the visitor has already tallied this cabin.
fn is_counted(day: Day, at: Minute, kind: Kind) -> Bool {
  if kind == :departure { return at < day.pace(day.service()).unused_from(day.log) }
  day.log.any(
    entry => entry.tally()?.kind == kind and at - entry.stamp.at <= timetable.interval / 2
  )
}

// The visitor may have closed the day or changed its count, and what no longer fits is left out.
fn attempt(edit day: Day, at: Minute, event: Event) {
  day.record(Stamp(at), event) catch _ {}
}
