// The lines are SVG, stretched to fit. The labels are HTML laid over it, so that they stay the same
// size on any screen.
import ../rules/day { Day }
import ../rules/forecast { Forecast }
import ../rules/minutes { Minute, clock_text, last_minute }
import ../rules/plot { Axis, Plot, Point, area_under, peak, plot, staircase }
import ../rules/wording { extra_trips_text }

pub view Chart(day: Day, plan: Forecast, now: Minute) {
  live drawn = plot(day, plan, now)

  <figure class="chart" aria-label="People up top through the day">
    <div class="plot">
      <Lines drawn={@drawn}/>
      <HoldBands drawn={@drawn}/>
      <Axes times={@drawn.times} counts={@drawn.counts}/>
      <Flags drawn={@drawn} plan={plan} now={now}/>
      <Marks drawn={@drawn} day={day}/>
    </div>
  </figure>
}

view Lines(drawn: Plot) {
  (times, counts) = (drawn.times, drawn.counts)

  <svg
    viewBox="{times.low} {-counts.high} {times.high - times.low} {counts.high - counts.low}"
    preserveAspectRatio="none"
    aria-hidden="true"
  >
    <g transform="scale(1 -1)">
      <Series name="planned" points={drawn.planned}/>
      <Series name="extra" points={drawn.extra}/>
      <Series name="recorded" points={drawn.recorded}/>
    </g>
  </svg>
}

view Series(name: Literal, points: [Point]) {
  <g class={name}>
    <path class="area" d={area_under(points)}/>
    <path class="line" d={staircase(points)}/>
  </g>
}

view HoldBands(drawn: Plot) {
  for i, band in drawn.held key i {
    (left, right) = (drawn.times.percent(band.from), drawn.times.percent(band.until))
    <div
      class="held"
      role="img"
      aria-label="Held {clock_text(band.from)} to {clock_text(band.until)}"
      style.left="{left}%"
      style.width="{right - left}%"
    ></div>
  }
}

view Axes(times: Axis, counts: Axis) {
  <div aria-hidden="true">
    for count in counts.ticks() {
      if count == 0 { continue }
      <span class="count-tick" style.bottom="{counts.percent(count)}%">"{count}"</span>
    }
    for at in times.ticks() {
      if at > last_minute { continue }
      <span class="time-tick" style.left="{times.percent(at)}%">{clock_text(at)}</span>
    }
  </div>
}

// The later of two flags flies higher, so that its words pass over the other's pole.
view Flags(drawn: Plot, plan: Forecast, now: Minute) {
  last_cabin = plan.service.last_cabin
  last_x = drawn.times.percent(last_cabin)

  <Flag
    kind="last"
    x={last_x}
    is_high={drawn.extra.is_empty()}
    label="Last cabin {clock_text(last_cabin)}"
  />
  if drawn.extra.last() is some(end) {
    end_x = drawn.times.percent(end.at)
    <div class="overtime" style.left="{last_x}%" style.width="{end_x - last_x}%"></div>
    <Flag kind="extra" x={end_x} is_high={true} label={extra_trips_text(plan)}/>
  } else if not drawn.planned.is_empty() and plan.call_at is some(call_at) {
    label = if call_at > now { "Call in {clock_text(call_at)}" } else { "Call in now" }
    <Flag kind="call" x={drawn.times.percent(max(call_at, now))} is_high={false} label={label}/>
  }

  // A band is too narrow for words, so it has a key in the top row, away from the high flag.
  if not drawn.held.is_empty() {
    high_x = drawn.times.percent(drawn.extra.last()?.at else last_cabin)
    <p class="hold-key" class.right={high_x < 78.0}>"Line held"</p>
  }
}

view Flag(kind: Literal, x: F64, is_high: Bool, label: Str) {
  <p class="flag {kind}" class.high={is_high} style.width="{x}%"><span>{label}</span></p>
}

view Marks(drawn: Plot, day: Day) {
  present = drawn.recorded.last() else return
  top = peak(day)?.point() else present
  fall = drawn.counts.percent(top.count) - drawn.counts.percent(present.count)

  // The peak is named only when its label is well clear of the other.
  if fall > 35.0 {
    <Mark kind="peak" drawn={drawn} point={top} label="at the peak"/>
  }
  <Mark
    kind={if fall > 10.0 { "present falling" } else { "present" }}
    drawn={drawn}
    point={present}
    label={if day.is_closed() { "at closing" } else { "up top" }}
  />
}

view Mark(kind: Literal, drawn: Plot, point: Point, label: Str) {
  x = drawn.times.percent(point.at)

  <p
    class="mark {kind}"
    class.early={x < 30.0}
    style.left="{x}%"
    style.bottom="{drawn.counts.percent(point.count)}%"
  >
    <span><b>"{point.count}"</b>" {label}"</span>
  </p>
}
