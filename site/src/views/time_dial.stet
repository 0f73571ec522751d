// Sets a time to the minute, by buttons that suit a glove.
import ../rules/minutes { Minute, clock_text }
import ../rules/wording { signed }

pub view TimeDial(label: Str, at: Minute, on.step: Int) {
  <div class="time-dial" role="group" aria-label={label}>
    <p><span class="kicker">{label}</span><output>{clock_text(at)}</output></p>
    for minutes in [-60, -10, -1, 1, 10, 60] {
      <button
        type="button"
        class="large"
        aria-label="{label} {signed(minutes)} min"
        on.click={on.step(minutes)}
      >
        {signed(minutes)}
      </button>
    }
  </div>
}
