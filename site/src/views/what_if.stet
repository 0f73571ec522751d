// Trying an early closure, lighter loads or a hold. A trial ends when she leaves this screen, so
// the tally never shows a forecast that isn't in force.
import widgets/dialog
import ../desk
import ../rules/entries { Hold, Service }
import ../rules/forecast { forecast }
import ../rules/holds { from_now_on }
import ../rules/minutes { Minute, clock_text, last_minute }
import ../rules/wording { explain, hold_text, service_text }
import ./brief_notice { BriefNotice, brief_notice }
import ./cabins { Cabins }
import ./hold_trial { HoldTrial }
import ./story { Story }

pub view WhatIfScreen() {
  var trial: Service? = none
  var tried_hold: Hold? = none
  live service = @trial else desk.day.service()
  live order: Service? = if @service == desk.day.service() { none } else { @service }
  live hold: Hold? = if @tried_hold is some(tried) { from_now_on(tried, desk.now) } else { none }
  live is_trial = @order is not none or @hold is not none
  live plan = forecast(desk.day, @service, desk.now, boarding: desk.boarding, tried: @hold)
  live notice = brief_notice()

  action put_in_force(new_order: Service?, new_hold: Hold?) {
    skip if running

    accept = if new_order is none { "Hold the line" } else { "Give the order" }
    if await dialog.confirm("Put this in force?", detail(new_order, new_hold), accept: accept) {
      if new_order is some(order) { desk.record(:order(order)) }

      // The hold may have run out while she was being asked.
      if new_hold is some(hold) {
        desk.hold_line(hold) catch refusal { @notice.show(explain(refusal)) }
      }

      @trial = none
      @tried_hold = none
    }
  }

  // A trial from another day or timetable could promise seats that these cabins don't have.
  task drop_stale_trial {
    restart on desk.which_day, desk.day.timetable, desk.day.is_closed()

    put_in_force.stop()
    @trial = none
    @tried_hold = none
  }

  if desk.day.is_closed() {
    <p class="empty">{explain(:closed)}</p>
    return
  }

  <div class="spread what-if">
    <Story
      plan={@plan}
      kicker={if @is_trial { "Only a trial: nothing has changed" } else { "As things stand" }}
    />
    <section class="controls" aria-label="Try a change">
      <Dials service={@service} on.pick={@trial = value}/>
      <Presets service={@service} on.pick={@trial = value} on.as_usual={@tried_hold = none}/>
      <HoldTrial hold={@hold} now={desk.now} on.pick={@tried_hold = value}/>
      <button class="large primary" disabled={not @is_trial} on.click={put_in_force(@order, @hold)}>
        "Put in force"
      </button>
      <BriefNotice notice={@notice}/>
    </section>
    <Cabins plan={@plan} rated={@rated}/>
  </div>
}

fn detail(order: Service?, hold: Hold?) -> Text {
  sentences = [
    order.map(
      service => "From now on it's {service_text(service)}. Earlier trips keep the limit that they had."
    ),
    hold.map(tried => "The line will be held {hold_text(tried)}."),
  ]
  sentences.filter_map(sentence => sentence).join(" ")
}

live rated = desk.day.timetable.service.capacity
live interval = desk.day.timetable.interval

view Dials(service: Service, on.pick: Service) {
  <Dial
    label="Last cabin"
    reading={clock_text(service.last_cabin)}
    down="Close earlier"
    up="Close later"
    can_go_down={service.last_cabin >= max(desk.now, @interval)}
    can_go_up={service.last_cabin + @interval <= last_minute}
    on.step={on.pick(Service { ..service, last_cabin: service.last_cabin + value * @interval })}
  />
  <Dial
    label="People to a cabin"
    reading="{service.capacity}"
    down="Lighter loads"
    up="Heavier loads"
    can_go_down={service.capacity > 1}
    can_go_up={service.capacity < @rated}
    on.step={on.pick(Service { ..service, capacity: service.capacity + value })}
  />
}

view Dial(
  label: Str,
  reading: Str,
  down: Str,
  up: Str,
  can_go_down: Bool,
  can_go_up: Bool,
  on.step: Int,
) {
  <div class="dial" role="group" aria-label={label}>
    <button class="large" aria-label={down} disabled={not can_go_down} on.click={on.step(-1)}>
      "−"
    </button>
    <p><span class="kicker">{label}</span><output>{reading}</output></p>
    <button class="large" aria-label={up} disabled={not can_go_up} on.click={on.step(1)}>
      "+"
    </button>
  </div>
}

view Presets(service: Service, on.pick: Service, on.as_usual) {
  live before_wind = last_departure_by(desk.now + 60, service.last_cabin, @interval)

  fn back_to_usual() {
    on.pick(desk.day.timetable.service)
    on.as_usual()
  }

  <div class="presets">
    <button
      disabled={@before_wind == service.last_cabin}
      on.click={on.pick(Service { ..service, last_cabin: @before_wind })}
    >
      "Wind in an hour"
    </button>
    <button on.click={on.pick(Service { ..service, capacity: max(1, @rated / 2) })}>
      "Half loads"
    </button>
    <button on.click={back_to_usual()}>"As usual"</button>
  </div>
}

fn last_departure_by(deadline: Int, last_cabin: Minute, interval: Int) -> Minute {
  last_cabin - max(0, last_cabin - deadline).ceil_div(interval) * interval
}
