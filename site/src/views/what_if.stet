// Trying an early closure or lighter loads. A trial ends when she leaves this screen, so the tally
// never shows a forecast that isn't in force.
import widgets/dialog
import ../desk
import ../rules/entries { Service }
import ../rules/forecast { forecast }
import ../rules/minutes { Minute, clock_text, last_minute }
import ../rules/wording { explain, service_text }
import ./cabins { Cabins }
import ./story { Story }

pub view WhatIfScreen() {
  var trial: Service? = none
  live service = @trial else desk.day.service()
  live is_trial = @service != desk.day.service()
  live plan = forecast(desk.day, @service, desk.now, boarding: desk.boarding)

  action put_in_force(order: Service) {
    skip if running

    detail = "From now on it's {service_text(order)}. Earlier trips keep the limit that they had."
    if await dialog.confirm("Put this in force?", detail, accept: "Give the order") {
      desk.record(:order(order))
      @trial = none
    }
  }

  // A trial from another day or timetable could promise seats that these cabins don't have.
  task drop_stale_trial {
    restart on desk.which_day, desk.day.timetable, desk.day.is_closed()

    put_in_force.stop()
    @trial = none
  }

  if desk.day.is_closed() {
    <p class="empty">{explain(:closed)}</p>
    return
  }

  <div class="spread what-if">
    <Story
      shift={desk.shift}
      plan={@plan}
      now={desk.now}
      kicker={if @is_trial { "Only a trial: nothing has changed" } else { "As things stand" }}
    />
    <section class="controls" aria-label="Try a change">
      <Dials service={@service} on.pick={@trial = value}/>
      <Presets service={@service} on.pick={@trial = value}/>
      <button class="large primary" disabled={not @is_trial} on.click={put_in_force(@service)}>
        "Put in force"
      </button>
    </section>
    <Cabins plan={@plan} rated={@rated}/>
  </div>
}

live rated = desk.day.timetable.service.capacity
live interval = desk.day.timetable.interval

view Dials(service: Service, on.pick: Service) {
  <Dial
    label="Last cabin"
    reading={clock_text(service.last_cabin)}
    down="Close earlier"
    up="Close later"
    can_go_down={service.last_cabin >= max(desk.now, @interval)}
    can_go_up={service.last_cabin + @interval <= last_minute}
    on.step={on.pick(Service { ..service, last_cabin: service.last_cabin + value * @interval })}
  />
  <Dial
    label="People to a cabin"
    reading="{service.capacity}"
    down="Lighter loads"
    up="Heavier loads"
    can_go_down={service.capacity > 1}
    can_go_up={service.capacity < @rated}
    on.step={on.pick(Service { ..service, capacity: service.capacity + value })}
  />
}

view Dial(
  label: Str,
  reading: Str,
  down: Str,
  up: Str,
  can_go_down: Bool,
  can_go_up: Bool,
  on.step: Int,
) {
  <div class="dial" role="group" aria-label={label}>
    <button class="large" aria-label={down} disabled={not can_go_down} on.click={on.step(-1)}>
      "−"
    </button>
    <p><span class="kicker">{label}</span><output>{reading}</output></p>
    <button class="large" aria-label={up} disabled={not can_go_up} on.click={on.step(1)}>
      "+"
    </button>
  </div>
}

view Presets(service: Service, on.pick: Service) {
  live before_wind = last_departure_by(desk.now + 60, service.last_cabin, @interval)

  <div class="presets">
    <button
      disabled={@before_wind == service.last_cabin}
      on.click={on.pick(Service { ..service, last_cabin: @before_wind })}
    >
      "Wind in an hour"
    </button>
    <button on.click={on.pick(Service { ..service, capacity: max(1, @rated / 2) })}>
      "Half loads"
    </button>
    <button on.click={on.pick(desk.day.timetable.service)}>"As usual"</button>
  </div>
}

fn last_departure_by(deadline: Int, last_cabin: Minute, gap: Int) -> Minute {
  last_cabin - max(0, last_cabin - deadline).ceil_div(gap) * gap
}
