// The form that Fix and a missed trip share.
import ../desk
import ../rules/corrections { corrections_if_fixed, corrections_if_missed }
import ../rules/day { Refusal }
import ../rules/entries { Entry, Kind, Tally }
import ../rules/minutes { Minute }
import ../rules/naming { free_cabins }
import ../rules/wording { explain }
import ./cabin_picker { CabinPicker }
import ./counters { Counters, KindPicker }
import ./double_count { agrees_despite }

// The trip that a form saves is either at this place in the log, or was missed at this time.
pub type Target = logged(index: Size) | missed(at: Minute)

// What she has counted in the form. A departure is for the `named` cabin until she steps it.
pub helper trip_draft(first: Tally, named: Minute?) {
  // The cabin is kept apart, so that a slip onto Strike out or another kind doesn't lose it.
  var figures = Tally { ..first, cabin: none }
  var stepped_to: Minute? = none
  live cabin = if @stepped_to is none { named } else { @stepped_to }

  pub live tally = if @figures.takes_a_cabin() {
    Tally { ..@figures, cabin: @cabin }
  } else {
    @figures
  }

  pub fn set_kind(kind: Kind) { @figures.kind = kind }

  pub fn set_figures(counted: Tally) { @figures = Tally { ..counted, cabin: none } }

  pub fn step_to(due: Minute) { @stepped_to = due }

  pub fn forget_step() { @stepped_to = none }
}

// `outcome` shows if there's no objection. `rows` go under the counts, and `buttons` before Cancel.
pub view TripForm(
  target: Target,
  draft: trip_draft,
  objection: Refusal?,
  outcome: Str,
  rows: view(),
  on.done,
  buttons: view() = view() {},
  is_unchanged: Bool = false,
) {
  action save(trip: Target, tally: Tally) {
    skip if running

    if not await agrees_despite(corrections_since(trip, tally)) { return }
    match trip {
      :logged(index) => desk.fix_trip(index, tally)
      :missed(at) => desk.add_missed(at, tally)
    }

    on.done()
  }

  // Her yes is for the trip and the corrections that she was shown. While she's being asked,
  // another tab can sign one more, get the trip refused, or take the cabin that a missed departure
  // was named for, which changes its tally.
  task drop_stale_question {
    restart on draft.tally, objection, corrections_since(target, draft.tally)

    on_exit(() => save.stop())
    await sleep(forever)
  }

  <form on.submit={save(target, draft.tally)}>
    <KindPicker kind={draft.tally.kind} on.pick={draft.set_kind(value)}/>
    <Counters
      tally={draft.tally}
      capacity={capacity_for(target)}
      on.count={draft.set_figures(value)}
    />
    rows()
    match objection {
      none => <p class="note" role="status">{outcome}</p>
      some(:nobody_counted) => <p class="note" role="status">{explain(:nobody_counted)}</p>
      some(refusal) => <p class="problem" role="alert">{explain(refusal)}</p>
    }
    <footer>
      buttons()
      <button type="button" class="large" on.click={on.done()}>"Cancel"</button>
      <button class="large primary" disabled={is_unchanged or objection is not none}>"Save"</button>
    </footer>
  </form>
}

fn corrections_since(target: Target, tally: Tally) -> List<Entry> {
  match target {
    :logged(index) => corrections_if_fixed(desk.day, index, tally)
    :missed(at) => corrections_if_missed(desk.day, at, tally)
  }
}

fn capacity_for(target: Target) -> Int {
  match target {
    :logged(index) => desk.day.capacity_at(index)
    :missed(at) => desk.day.capacity_at(desk.day.place_for(at))
  }
}

// It steps over the pad's cabin, or that count couldn't be confirmed. `except` is the place of a
// trip that's being fixed, whose own cabin is free for it.
pub view CabinRow(draft: trip_draft, except: Size? = none, ...div) {
  live free = free_cabins(desk.day, except: except).filter(due => desk.boarding != due)

  <div class="cabin-row" ...>
    if draft.tally.cabin is some(cabin) {
      <CabinPicker cabin={cabin} free={@free} on.pick={draft.step_to(value)}></CabinPicker>
    }
  </div>
}
