// The buttons for trying a hold.
import ../rules/entries { Hold }
import ../rules/holds { step_end, step_start }
import ../rules/minutes { Minute, last_minute }
import ./time_dial { TimeDial }

const usual_length = 30

pub view HoldTrial(hold: Hold?, now: Minute, on.pick: Hold?) {
  live is_timed = hold?.until is not none

  fn try_timed() {
    if not @is_timed {
      on.pick(Hold { from: now, until: min(now + usual_length, last_minute) })
    }
  }

  <div class="hold-kinds" role="group" aria-label="Try a hold">
    <button aria-pressed={hold is none} on.click={on.pick(none)}>"No new hold"</button>
    <button aria-pressed={@is_timed} disabled={now == last_minute} on.click={try_timed()}>
      "Timed hold"
    </button>
    <button
      aria-pressed={hold is not none and not @is_timed}
      on.click={on.pick(Hold { from: now, until: none })}
    >
      "Hold until further notice"
    </button>
  </div>
  if hold is some(tried) and tried.until is some(end) {
    <TimeDial label="Hold from" at={tried.from} on.step={on.pick(step_start(tried, value, now))}/>
    <TimeDial label="Hold until" at={end} on.step={on.pick(step_end(tried, value))}/>
  }
}
