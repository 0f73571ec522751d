import ../rules/forecast { Forecast }
import ../rules/headline { headline }
import ../rules/minutes { Minute }
import ../rules/shift { Shift }
import ./chart { Chart }

pub view Story(shift: Shift, plan: Forecast, now: Minute, kicker: Str = "") {
  live words = headline(shift, plan, now)

  <section class="story">
    if not kicker.is_empty() { <p class="kicker">{kicker}</p> }
    <h1 data-tone={@words.tone.name} aria-live="polite">{@words.title}</h1>
    <p class="deck">{@words.deck}</p>
    <Chart day={shift.day} plan={plan} now={now}/>
  </section>
}
