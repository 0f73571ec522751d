// What the page knows. It's saved in the browser at every change.
import json { Json }
import storage
import ./rules/entries { Closing, Event, Kind, Tally }
import ./rules/minutes { Minute }
import ./rules/sample { Sample, final_minute }

data Saved { sample: Sample }
Saved is Json

// This area outlasts a browser that's killed, as a phone's may be in a pocket.
live store = storage.slot("desk", Saved { sample: Sample() }, area: :unsent)

pub var is_playing = false

pub live shift = @store.value.sample.shift
pub live day = @shift.day
pub live now: Minute = @store.value.sample.clock

pub fn set_draft(tally: Tally) { @store.change(saved => saved.sample.shift.set_draft(tally)) }

pub fn confirm(kind: Kind) {
  at = @now
  @store.change(saved => saved.sample.shift.confirm(kind, at))
}

pub fn record(event: Event) {
  at = @now
  @store.change(saved => saved.sample.shift.day.record(at, event))
}

pub fn fix_trip(index: Size, tally: Tally) {
  @store.change(saved => saved.sample.shift.day.fix_trip(index, tally))
}

pub fn close(closing: Closing) {
  at = @now
  @store.change(saved => saved.sample.shift.close(closing, at))
}

pub fn set_sample_clock(to: Minute) { @store.change(saved => saved.sample.set_clock(to)) }

pub fn restart_sample() {
  @is_playing = false
  @store.change(saved => saved.sample = Sample())
}

pub fn toggle_playing() { @is_playing = not @is_playing }

task play_sample {
  run while @is_playing

  while @now < final_minute {
    await sleep(100ms)
    set_sample_clock(min(@now + 1, final_minute))
  }

  @is_playing = false
}
