// The big buttons, with which she tallies a trip, fixes one or adds one that she missed.
import icons { Icon }
import ../rules/entries { Headcount, Kind, Tally, max_headcount }
import ../rules/wording { kind_name, riders_label, walking_label }

// A dot marks each kind in `waiting`.
pub view KindPicker(kind: Kind, on.pick: Kind, waiting: [Kind] = []) {
  <div class="kinds" role="group" aria-label="What to count">
    for choice in Kind.all {
      <button
        type="button"
        data-kind={choice.name}
        aria-pressed={choice == kind}
        on.click={on.pick(choice)}
      >
        <Icon
          name={match choice {
            :arrival => icons.arrow_up_right
            :departure => icons.arrow_down_right
            :on_foot => icons.footprints
          }}
        />
        {kind_name(choice)}
        if waiting.has(choice) { <span class="waiting"></span> }
      </button>
    }
  </div>
}

pub view Counters(tally: Tally, capacity: Int, on.count: Tally) {
  <div class="counters" data-kind={tally.kind.name}>
    <Counter
      label={riders_label(tally.kind)}
      count={tally.riders}
      limit={if tally.kind == :departure { some(capacity) } else { none }}
      is_main={true}
      on.count={on.count(tally.with_riders(value))}
    />
    <Counter
      label={walking_label(tally.kind)}
      count={tally.walking_down}
      on.count={on.count(Tally { ..tally, walking_down: value })}
    />
  </div>
}

view Counter(
  label: Str,
  count: Headcount,
  on.count: Headcount,
  limit: Int? = none,
  is_main: Bool = false,
) {
  fn add(more: Int) { on.count((count + more).clamp(0, max_headcount)) }

  <div class="counter" class.main={is_main} class.over={limit is some(most) and count > most}>
    <button type="button" aria-label="One fewer {label}" disabled={count == 0} on.click={add(-1)}>
      "−1"
    </button>
    <button type="button" class="add" aria-label="One more {label}" on.click={add(1)}>
      <b>"{count}"</b>
      <span class="label">
        {label}
        if limit is some(most) { <small>"limit {most}"</small> }
      </span>
      "+1"
    </button>
    if is_main {
      <button type="button" aria-label="Five more {label}" on.click={add(5)}>"+5"</button>
    }
    <output class="sr-only">"{count} {label}"</output>
  </div>
}
