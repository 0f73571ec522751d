import icons { Icon }
import ../rules/minutes { Minute, clock_text }

// Steps a departure's cabin through `free`, which is in order.
pub view CabinPicker(cabin: Minute, free: [Minute], on.pick: Minute, children: view()) {
  <div class="cabin-picker" role="group" aria-label="Which cabin">
    <Step label="Earlier cabin" to={free.last_where(at => at < cabin)} on.pick={on.pick(value)}>
      <Icon name={icons.chevron_left}/>
    </Step>
    <div><output>"The {clock_text(cabin)} cabin"</output> children()</div>
    <Step label="Later cabin" to={free.first_where(at => at > cabin)} on.pick={on.pick(value)}>
      <Icon name={icons.chevron_right}/>
    </Step>
  </div>
}

view Step(label: Str, to: Minute?, on.pick: Minute, children: view()) {
  <button
    type="button"
    class="large"
    aria-label={label}
    disabled={to is none}
    on.click={if to is some(cabin) { on.pick(cabin) }}
  >
    children()
  </button>
}
