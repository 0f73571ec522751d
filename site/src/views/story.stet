import ../rules/forecast { Forecast }
import ../rules/headline { headline }
import ../rules/minutes { Minute }
import ../rules/shift { Shift }
import ./chart { Chart }

pub view Story(shift: Shift, plan: Forecast, now: Minute, kicker: Str = "") {
  live words = headline(shift, plan, now)
  live on_the_pad = shift.on_the_pad()

  <section class="story">
    if not kicker.is_empty() { <p class="kicker">{kicker}</p> }
    <h1 data-tone={@words.tone.name} aria-live="polite">{@words.title}</h1>
    <div class="under-headline">
      <div class="pad-line" class.unused={@on_the_pad == 0} role="status">
        if @on_the_pad > 0 {
          <p class="on-pad">"{@on_the_pad} on the pad, not yet counted"</p>
        }
      </div>
      <p class="deck">{@words.deck}</p>
    </div>
    <Chart day={shift.day} plan={plan} now={now}/>
  </section>
}
