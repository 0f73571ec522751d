import ../desk
import ../rules/forecast { Forecast }
import ../rules/headline { headline }
import ../rules/minutes { dated_text }
import ./chart { Chart }

// The headline and the chart of the day that's showing. `plan` is its forecast, or a trial's.
pub view Story(plan: Forecast, kicker: Str = "") {
  live words = headline(desk.shift, plan, desk.now, desk.log_ahead)
  live on_the_pad = desk.shift.on_the_pad()

  <section class="story">
    if not kicker.is_empty() { <p class="kicker">{kicker}</p> }
    <h1 data-tone={@words.tone.name} aria-live="polite">{@words.title}</h1>
    <ClockWarning/>
    <div class="under-headline">
      <div class="pad-line" class.unused={@on_the_pad == 0} role="status">
        if @on_the_pad > 0 {
          <p class="on-pad">"{@on_the_pad} on the pad, not yet counted"</p>
        }
      </div>
      <p class="deck">{@words.deck}</p>
    </div>
    <Chart day={desk.day} plan={plan} now={desk.now}/>
  </section>
}

view ClockWarning() {
  latest = desk.log_ahead else return
  year = desk.own_day_if_shown?.date.year else return

  <p class="clock-behind">
    // The times are left out of the alert, or a screen reader would give it again every minute.
    <b role="alert">"The phone’s clock is behind the log."</b>
    " It says {dated_text(desk.phone, year)}, and the log has {dated_text(latest, year)}."
  </p>
}
