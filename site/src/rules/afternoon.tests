// Plays out afternoons of departures, missed trips and holds, beside a slow model that shares no
// code with the rules.
import json
import ./day { Day }
import ./entries { Hold, Service, Tally, Timetable }
import ./forecast { forecast }
import ./headline { Tone, headline }
import ./helpers { trip }
import ./minutes { Minute, Stamp }
import ./naming { cabin_if_missed, free_cabins }
import ./shift { Shift }

const capacity = 2

data Departure { at: Int, cabin: Int? }
data Stoppage { from: Int, until: Int? }

// `holds` has only those that aren't over, and `past_holds` has them as each minute ended. Each
// departure takes one rider.
data Model {
  now: Minute,
  timetable: Timetable,
  crowd: Int,
  gone: List<Departure> = [],
  holds: List<Stoppage> = [],
  past_holds: Map<Int, List<Stoppage>> = Map(),
  is_loading: Bool = false,
  named: Int? = none,
}

fn Model.times(self) -> List<Int> {
  minutes = List.filled_by(1800, at => at)
  minutes.filter(at => (@timetable.service.last_cabin - at) % @timetable.interval == 0)
}

fn Model.unused_and_unheld(self) -> List<Int> {
  times = @times()
  var left = @times()
  for departure in @gone {
    nearest = times.min_by(at => ((at - departure.at).abs(), -at)) else panic("there are no times")
    used = if departure.cabin is some(cabin) and times.has(cabin) { cabin } else { nearest }
    left.retain(at => at > used)
  }

  for hold in @holds {
    if hold.until is some(end) { left.retain(at => at < hold.from or at >= end) }
  }

  left
}

fn Model.to_come(self) -> List<Int> {
  counts_late = @holds.all(hold => hold.from > @now)
  @unused_and_unheld()
    .filter(at => at >= @timetable.opens)
    .filter(at => at >= @now or (counts_late and @named == at and @now - at < @timetable.interval))
}

type Few = Int where 0 <= it <= 12

type Step =
  | wait(Few)
  | tap
  | step_cabin(is_later: Bool)
  | confirm
  | add_missed(minutes_ago: Few)
  | hold(starts_in: Few, length: Few)
  | stop_line
  | lift(Few)
  | mend(interval: Few)

fn play(edit shift: Shift, edit model: Model, step: Step) {
  now = model.now
  match step {
    :wait(minutes) => {
      later = min(now + minutes, 1439)
      for minute in now..later {
        model.past_holds[minute] = model.holds.filter(hold => minute < (hold.until else 9999))
      }

      model.now = later
      model.holds.retain(hold => later < (hold.until else 9999))
    }
    :tap => {
      shift.tap(shift.draft(:departure).with_riders(1), Stamp(now))
      left = model.unused_and_unheld().filter(at => at <= 1439)
      if not model.is_loading { model.named = left.min_by(at => ((at - now).abs(), at)) }
      model.is_loading = true
    }
    :step_cabin(is_later) => {
      free = model.times().filter(at => at <= 1439 and model.gone.all(other => other.cabin != at))
      expect free_cabins(shift.day).map(at => Int(at)) == free
      named = model.named else return
      next = if is_later {
        free.first_where(at => at > named)
      } else {
        free.last_where(at => at < named)
      }

      cabin = next else return
      shift.tap(Tally { ..shift.draft(:departure), cabin: Minute.of(cabin) }, Stamp(now))
      model.named = cabin
    }
    :confirm => {
      shift.confirm(:departure, Stamp(now)) catch _ {}
      is_stopped =
        model.holds.any(hold => hold.from <= now and hold.from <= (model.named else 9999))
      if not model.is_loading or is_stopped or model.crowd == 0 { return }
      model.gone.push(Departure { at: now, cabin: model.named })
      model.crowd -= 1
      model.is_loading = false
      model.named = none
    }
    :add_missed(minutes_ago) => add_missed(edit shift, edit model, now - minutes_ago)
    :hold(starts_in, length) => {
      (from, until) = (now + starts_in, now + starts_in + length + 1)
      if until > 1439 { return }
      shift.day.hold_line(Stamp(now), Hold { from, until: Minute.of(until) })
      model.holds.push(Stoppage { from, until })
    }
    :stop_line => {
      shift.day.hold_line(Stamp(now), Hold { from: now, until: none })
      model.holds.push(Stoppage { from: now, until: none })
    }
    :lift(which) => {
      if model.holds.is_empty() { return }
      index = which % model.holds.size
      shift.day.record(Stamp(now), :lift(shift.day.holds(now)[index]))
      _ = model.holds.remove(index)
    }
    :mend(interval) => {
      model.timetable.interval = 2 + interval
      shift.day.fix_timetable(Stamp(now), model.timetable)
    }
  }
}

fn add_missed(edit shift: Shift, edit model: Model, time: Minute) {
  named = cabin_if_missed(shift.day, time, shift.draft(:departure).cabin)
  tally = Tally { kind: :departure, riders: 1, cabin: named }
  shift.add_missed(time, tally, Stamp(model.now)) catch _ {}

  var then = Model { ..model, gone: model.gone.filter(other => other.at <= time) }
  if time < model.now { then.holds = model.past_holds.get(time) else [] }
  cabin = then.unused_and_unheld()
    .filter(at => at <= 1439 and model.named != at and model.gone.all(other => other.cabin != at))
    .filter(at => F64(at - time) <= F64(model.timetable.interval) / 2.0)
    .min_by(at => ((at - time).abs(), at))
  expect named.map(at => Int(at)) == cabin

  // Everyone came up a minute before the line opened.
  is_stopped = then.holds.any(hold => hold.from <= time and hold.from <= (cabin else 9999))
  if is_stopped or model.crowd == 0 or time < model.timetable.opens - 1 { return }
  model.gone.push(Departure { at: time, cabin })
  model.gone.sort_by(departure => departure.at)
  model.crowd -= 1
}

test "any afternoon agrees with the model" (steps: List<Step>, crowd: Few, is_near_midnight: Bool) {
  start = if is_near_midnight { 1410 } else { 960 }
  service = Service { capacity, last_cabin: start + 24 }
  timetable = Timetable { opens: start + 1, interval: 4, notice: 3, service }
  var shift = Shift { day: Day(timetable) }, model = Model { now: start, timetable, crowd }
  shift.day.record(Stamp(start), trip(:on_foot, crowd))
  for step in steps {
    play(edit shift, edit model, step)
    boarding = shift.draft(:departure).cabin
    expect boarding.map(at => Int(at)) == model.named and shift.day.up_top() == model.crowd

    to_come = model.to_come()
    regular = to_come.filter(at => at <= service.last_cabin)
    needed = model.crowd.ceil_div(capacity)
    plan = forecast(shift.day, service, model.now, boarding: boarding)
    expect plan.cabins.map(cabin => cabin.at) == regular
    expect plan.extra_trips.map(cabin => cabin.at)
      == to_come[regular.size..max(needed, regular.size)]

    var tone = Tone.calm
    if needed > regular.size {
      tone = :alarm
    } else if needed > 0 {
      call = regular[regular.size - needed] - timetable.notice
      expect plan.call_at == call
      if call <= model.now or model.holds.any(hold => hold.until is none) { tone = :urgent }
    }

    expect headline(shift, plan, model.now, none).tone == tone
  }

  departures = shift.day.log.filter(entry => entry.riders(:departure) > 0)
  logged = departures.map(entry => Departure {
    at: entry.stamp.at,
    cabin: entry.cabin().map(at => Int(at)),
  })

  expect logged == model.gone
  expect json.try_decode<Shift>(json.encode(shift)) == shift
}
