// What the page knows. It's saved in the browser at every change.
import json { Json }
import page
import storage
import time
import ./filing
import ./rules/day { Day }
import ./rules/entries { Closing, Event, Hold, Kind, Tally, Timetable }
import ./rules/minutes { LocalTime, Minute, Stamp, hm }
import ./rules/own_day { OwnDay }
import ./rules/sample { Sample, final_minute }
import ./rules/shift { Shift, Unsigned }

data SavedOwnDay { current: OwnDay? = none }
SavedOwnDay is Json

// The `:unsent` area outlasts a browser that's killed, as a phone's may be in a pocket. A slot's
// own notice can be dismissed for good, so the masthead says what isn't saved. The key
// stays "station", since phones already have her day under that.
live own_slot = storage.slot(
  "station",
  SavedOwnDay {},
  area: :unsent,
  shows_notice: false,
  on.outside_change: catch_up(),
)

live sample_slot = storage.slot("sample", Sample(), shows_notice: false)
live prefers_sample = storage.slot("prefers-sample", false, shows_notice: false)

pub var phone = read_phone_clock()
pub var is_playing = false

pub live own_day = @own_slot.value.current
pub live is_own_day_unreadable = @own_slot.is_unreadable
pub live is_own_day_unsaved = @own_slot.has_failed and @own_day is not none
pub live is_sample_unsaved = @sample_slot.has_failed

// Unlike `own_day`, this is none while the sample is showing.
pub live own_day_if_shown: OwnDay? = if @prefers_sample.value { none } else { @own_day }

// Whatever was begun on one day has to end when this changes, as it can from another tab.
pub live which_day = @own_day_if_shown.map(own => (own.date, own.id))

pub live shift = @own_day_if_shown?.shift else @sample_slot.value.shift
pub live day = @shift.day
pub live stamp = @own_day_if_shown?.stamp(@phone) else Stamp(@sample_slot.value.clock)
pub live now: Minute = @stamp.at
pub live log_ahead: LocalTime? = @own_day_if_shown?.log_ahead_of(@phone)

// The cabin that has riders on the pad.
pub live boarding: Minute? = @shift.to_confirm(:departure, @stamp).cabin

// A deleted report may have made room. Unlike `set`, `change` overwrites no other tab's save.
task save_what_had_no_room {
  restart on filing.reports

  if @is_own_day_unsaved {
    @own_slot.change(_ => {})
  }

  if @prefers_sample.has_failed {
    @prefers_sample.change(_ => {})
  }

  if @is_sample_unsaved {
    @sample_slot.change(_ => {})
  }
}

// Changes whichever day is showing.
fn change_shift<E>(change: pure fn(edit Shift, Stamp) fails E) {
  @phone = read_phone_clock()
  when = copy @stamp
  if @own_day_if_shown is none {
    @sample_slot.change(saved => change(edit saved.shift, when))
  } else {
    @own_slot.change(saved => if edit saved.current is some(current) {
      change(edit current.shift, when)
    })
  }
}

pub fn tap(tally: Tally) { change_shift((edit it, when) => it.tap(tally, when)) }

pub fn confirm(kind: Kind) { change_shift((edit it, when) => it.confirm(kind, when)) }

// Trips and closings go by `confirm`, `add_missed` and `close`, which mind what's on the pad.
pub fn record(event: Event) {
  proved require event is :correction(_) | :order(_) | :lift(_) | :reopening

  change_shift((edit it, when) => it.day.record(when, event))
}

pub fn hold_line(tried: Hold) {
  change_shift((edit it, when) => it.day.hold_line(when, tried))
}

pub fn fix_trip(index: Size, tally: Tally) {
  change_shift((edit it, _) => it.day.fix_trip(index, tally))
}

pub fn add_missed(at: Minute, tally: Tally) {
  change_shift((edit it, when) => it.add_missed(at, tally, when))
}

pub fn fix_timetable(timetable: Timetable) {
  change_shift((edit it, when) => it.day.fix_timetable(when, timetable))
}

pub fn set_unsigned(form: Unsigned) { change_shift((edit it, _) => it.unsigned = copy form) }

pub fn close(closing: Closing) { change_shift((edit it, when) => it.close(closing, when)) }

pub data NoRoom {}

// An open day is never replaced, since that would be a way around explaining who was left.
// Nor is a closed one, until its report is safely filed.
pub fn start_day(timetable: Timetable) {
  @own_slot.read_again()
  show_sample(false)
  if @own_day is some(previous) {
    if not previous.shift.day.is_closed() { return }
    if not filing.file(previous) { fail NoRoom {} }
  }

  @phone = read_phone_clock()
  before = copy @own_slot.value
  @own_slot.set(SavedOwnDay {
    current: OwnDay { id: page.uuid(), date: @phone.date, shift: Shift { day: Day(timetable) } },
  })

  // With no report to delete, it's better to count on, under the warning that nothing is saved.
  if @own_slot.has_failed and not filing.reports.is_empty() {
    @own_slot.set(before)
    fail NoRoom {}
  }
}

pub fn show_sample(is_shown: Bool) {
  @is_playing = false
  @prefers_sample.set(is_shown)
}

pub fn set_sample_clock(to: Minute) { @sample_slot.change(saved => saved.set_clock(to)) }

pub fn restart_sample() {
  @is_playing = false
  @sample_slot.set(Sample())
}

pub fn toggle_playing() { @is_playing = not @is_playing }

task play_sample {
  run while @is_playing

  while @sample_slot.value.clock < final_minute {
    await sleep(100ms)
    set_sample_clock(min(@sample_slot.value.clock + 1, final_minute))
  }

  @is_playing = false
}

fn read_phone_clock() -> LocalTime {
  local = Clock.now() + 1m * Window.utc_offset_minutes()
  of_day = time.time_of_day(local)
  LocalTime { date: time.date(local), minute: hm(of_day.hour, of_day.minute) }
}

// Otherwise another tab's entry could be ahead of the clock, as this tab last read it.
fn catch_up() { @phone = read_phone_clock() }

task follow_phone_clock {
  run while @own_day_if_shown is not none

  loop {
    @phone = read_phone_clock()
    await sleep(5s)
  }
}
