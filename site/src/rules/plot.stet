// What the chart draws, in minutes and people.
import ./day { Day }
import ./entries { Hold }
import ./forecast { Cabin, Forecast }
import ./minutes { Minute, Stamp, last_minute }

pub data Point { at: Int, count: Int }

// The number up top after an entry. The report gives its stamp as the time of the peak.
pub data Crowd { stamp: Stamp, count: Int }

pub fn Crowd.point(self) -> Point { Point { at: @stamp.at, count: @count } }

// Each line is a staircase: a point's count holds until the next point. `planned` goes on from
// `recorded` to the last cabin, and `extra` from there until the summit is empty.
pub data Plot {
  recorded: List<Point>,
  planned: List<Point>,
  extra: List<Point>,
  held: List<Band>,
  times: Axis,
  counts: Axis,
}

pub data Band { from: Int, until: Int }

pub data Axis { low: Int, high: Int, step: Int } where low < high and step > 0

// The number up top at the end of each minute that has an entry.
fn crowd_through(day: Day) -> List<Crowd> {
  var crowds = List<Crowd>(), count = 0
  for entry in day.log {
    count += entry.change()
    if crowds.last() is some(last) and last.stamp == entry.stamp { _ = crowds.pop() }
    crowds.push(Crowd { stamp: entry.stamp, count })
  }

  crowds
}

// The first time that the crowd was at its largest.
pub fn peak(day: Day) -> Crowd? {
  crowd_through(day)
    .filter(crowd => crowd.count > 0)
    .min_by(crowd => (-crowd.count, crowd.stamp.at))
}

pub fn plot(day: Day, plan: Forecast, now: Minute) -> Plot {
  start = min(day.timetable.opens, day.log.first()?.stamp.at else now)
  present = Point { at: if day.is_closed() { day.last_entry_at() } else { now }, count: plan.crowd }
  so_far = crowd_through(day).map(crowd => crowd.point())
  recorded = [Point { at: start, count: 0 }] + so_far + [present]

  var planned = List<Point>(), extra = List<Point>()
  if not day.is_closed() {
    planned = descent(present, plan.needed_cabins())
    if plan.left_over > 0 { extra = descent(planned[planned.size - 1], plan.extra_trips) }
  }

  last_cabin = max(day.timetable.service.last_cabin, plan.service.last_cabin)
  end = max(last_cabin, extra.last()?.at else present.at)
  held = hold_bands(day, plan.holds, present.at)
  times = time_axis(start, max(end, held.map(band => band.until).max() else 0))
  Plot { times, counts: count_axis(recorded), recorded, planned, extra, held }
}

// Each hold as far as it lasted, or as it's planned if it's still `standing`. None outlasts the
// closing, and one that was lifted before it began has no band.
fn hold_bands(day: Day, standing: [Hold], now: Int) -> List<Band> {
  var bands = List<Band>()
  for entry in day.log {
    if entry.event is :hold(hold) and not standing.has(hold) {
      lifted = day.log.first_where(other => other.event == :lift(hold))
      until = lifted?.stamp.at else (hold.until else panic("only a lift ends this hold"))
      if hold.from < until { bands.push(Band { from: hold.from, until }) }
    }
  }

  bands += standing.map(hold => Band {
    from: hold.from,
    until: hold.until else max(hold.from, now),
  })

  if not day.is_closed() { return bands }
  bands.filter(band => band.from < now).map(band => Band { ..band, until: min(band.until, now) })
}

// The chart stops at midnight, even if the trips would go on. A late cabin is drawn as leaving now.
fn descent(from: Point, cabins: [Cabin]) -> List<Point> {
  var points: List<Point> = [from], count = from.count
  for cabin in cabins {
    if cabin.at > last_minute { return points + [Point { at: last_minute, count }] }
    count -= cabin.riders
    points.push(Point { at: max(cabin.at, from.at), count })
  }

  points
}

fn time_axis(start: Int, end: Int) -> Axis {
  Axis {
    low: start,
    high: max(end + 20, start + 120),
    step: if end - start > 720 { 240 } else { 120 },
  }
}

// Fixing an early trip can take part of the line below zero, and the chart shows that.
fn count_axis(points: [Point]) -> Axis {
  counts = points.map(point => point.count)
  low = counts.min() else 0
  high = max(20, counts.max() else 0)
  Axis { low, high, step: round_step((high - low) / 4) }
}

fn round_step(at_least: Int) -> Int {
  var power = 1
  loop {
    for digit in [1, 2, 5] {
      if digit * power > at_least { return digit * power }
    }

    power *= 10
  }
}

pub fn Axis.ticks(self) -> List<Int> {
  var ticks = List<Int>()
  for i in @low.ceil_div(@step)..=@high.floor_div(@step) { ticks.push(i * @step) }
  ticks
}

pub fn Axis.percent(self, value: Int) -> F64 { F64(value - @low) * 100.0 / F64(@high - @low) }

// An SVG path, in the plot's own units.
pub fn staircase(points: [Point]) -> Text {
  first = points.first() else return ""
  "M{first.at} {first.count}" + points[1..].map(point => "H{point.at}V{point.count}").join("")
}

pub fn area_under(points: [Point]) -> Text {
  first = points.first() else return ""
  "{staircase(points)}V0H{first.at}Z"
}
