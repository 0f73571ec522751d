// The remaining departures, with one figure for each person.
import ../rules/entries { Capacity }
import ../rules/forecast { Cabin, Forecast }
import ../rules/minutes { Minute, clock_text }
import ../rules/wording { extra_trips_text, people }

// A morning has dozens of departures to spare, and they would push the full ones out of sight.
const most_spare_shown = 4

const figure_width = 10.0
const figure_height = 16.0
const floor_width = 78.0
const headroom = 48.0

pub view Cabins(plan: Forecast, rated: Capacity) {
  var shows_all = false
  live folded = max(0, plan.cabins.size - plan.needed_cabins().size - most_spare_shown)

  <section class="departures">
    <h2 class="section-head">"The way down"</h2>
    if plan.awaits_restart() {
      <p class="gap">"The line is held. These are worked out as if it restarted now."</p>
    }
    <p class="note">{caption(plan)}</p>
    if @folded > 0 {
      <button class="link" aria-expanded={@shows_all} on.click={@shows_all = not @shows_all}>
        if @shows_all { "Hide " } else { "Show " }
        {@folded.with_noun("earlier cabin", "earlier cabins")}
      </button>
    }
    <ol class="cabins">
      for i, cabin in plan.cabins key cabin.at {
        if i < @folded and not @shows_all { continue }
        <Gap held={plan.held_before(i)}/>
        <li class="cabin" class.spare={cabin.riders == 0}>
          <CabinPicture riders={cabin.riders} rated={rated}/>
          <p>
            <b>{clock_text(cabin.at)}</b>
            if cabin.riders == 0 { " spare" } else { " {cabin.riders}/{plan.service.capacity}" }
          </p>
        </li>
      }
      <Gap held={plan.held_before(plan.cabins.size)}/>
    </ol>
    if plan.left_over > 0 { <LeftOver plan={plan}/> }
  </section>
}

fn caption(plan: Forecast) -> Text {
  if plan.cabins.is_empty() { return "No departures are left." }
  departures = plan.cabins.size.with_noun("departure", "departures")
  "{departures} left, with room for {plan.seats()}. "
    + "Each figure is someone who is up top now, leaving as late as they can."
}

view Gap(held: [Minute]) {
  first = held.first() else return

  <li class="gap">
    <b>
      {clock_text(first)}
      if held.size > 1 { " to {clock_text(held[held.size - 1])}" }
    </b>
    " held"
  </li>
}

view CabinPicture(riders: Int, rated: Capacity) {
  columns = columns_for(rated)

  <svg viewBox="0 0 100 84" aria-hidden="true">
    <path class="cable" d="M0 5H100"/>
    <path class="hanger" d="M43 5H57M50 5V13L38 21M50 13 62 21"/>
    <rect class="body" x="6" y="21" width="88" height="61" rx="9"/>
    <path class="roof" d="M6 28Q7 21 15 21H85Q93 21 94 28Z"/>
    <g transform="translate(11 79.5) scale({scale_for(columns)})">
      for i in 0..riders {
        <Figure x={F64(i % columns) * figure_width} y={F64(-1 - i / columns) * figure_height}/>
      }
    </g>
  </svg>
}

// The fewest columns, and so the largest figures, with which a full load fits under the roof.
fn columns_for(rated: Capacity) -> Int {
  var columns = 1
  while F64(rated.ceil_div(columns)) * figure_height * scale_for(columns) > headroom {
    columns += 1
  }

  columns
}

fn scale_for(columns: Int) -> F64 { floor_width / (F64(columns) * figure_width) }

view Figure(x: F64 = 0.0, y: F64 = 0.0) {
  <path
    class="figure"
    transform="translate({x} {y})"
    d="M5 .8a2 2 0 1 0 .01 0M1.5 7.5q0-2 2-2h3q2 0 2 2v3.5H7.3v4.5H5.4v-3.5h-.8v3.5H2.7V11H1.5Z"
  />
}

view LeftOver(plan: Forecast) {
  <div class="left-over">
    <div class="platform" aria-hidden="true">
      for _ in 0..plan.left_over { <svg viewBox="0 0 10 16"><Figure/></svg> }
    </div>
    <p>
      <b>"{people(plan.left_over)} left on the platform. "</b>"That’s {extra_trips_text(plan)}."
    </p>
  </div>
}
