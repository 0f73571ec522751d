// Adding a trip that she missed. It's counted apart from the pad, which keeps its own counts.
import ../desk
import ../rules/corrections { corrections_if_missed }
import ../rules/entries { Added, Tally }
import ../rules/minutes { Minute }
import ../rules/naming { cabin_if_missed, free_cabins }
import ../rules/wording { explain }
import ./cabin_picker { CabinPicker }
import ./counters { Counters, KindPicker }
import ./dialog_button { DialogButton }
import ./double_count { agrees_despite }
import ./time_dial { TimeDial }

pub view MissedTripButton() {
  var is_open = false

  <DialogButton
    class="large"
    label="Add a missed trip"
    name="Missed trip"
    heading="A missed trip"
    is_open={edit @is_open}
  >
    <MissedTripForm on.done={@is_open = false}/>
  </DialogButton>
}

view MissedTripForm(on.done) {
  var figures = Tally { kind: :arrival }
  var at: Minute = desk.now
  var stepped_to: Minute? = none
  live cabin = if @stepped_to is none {
    cabin_if_missed(desk.day, @at, desk.boarding)
  } else {
    @stepped_to
  }

  live tally = if @figures.takes_a_cabin() { Tally { ..@figures, cabin: @cabin } } else { @figures }
  live free = free_cabins(desk.day).filter(due => desk.boarding != due)
  live objection =
    desk.shift.objection_to_missed(@at, @tally, Added { at: desk.now, late: desk.later_date })

  fn step_time(minutes: Int) {
    to = (@at + minutes).clamp(0, desk.now)
    if to != @at { @stepped_to = none }
    @at = to
  }

  action save(time: Minute, trip: Tally) {
    skip if running

    if await agrees_despite(corrections_if_missed(desk.day, time, trip)) {
      desk.add_missed(time, trip)
      on.done()
    }
  }

  // Her yes is for this form, and the corrections that she was shown.
  task drop_stale_question {
    restart on @tally, @objection, corrections_if_missed(desk.day, @at, @tally)

    on_exit(() => save.stop())
    await sleep(forever)
  }

  <form on.submit={save(@at, @tally)}>
    <KindPicker kind={@tally.kind} on.pick={@figures.kind = value}/>
    <Counters
      tally={@figures}
      capacity={desk.day.capacity_at(desk.day.place_for(@at))}
      on.count={@figures = value}
    />
    <TimeDial label="Time" at={@at} on.step={step_time(value)}/>
    <div class="cabin-row">
      if @tally.cabin is some(cabin) {
        <CabinPicker cabin={cabin} free={@free} on.pick={@stepped_to = value}></CabinPicker>
      }
    </div>
    match @objection {
      none => <p class="note" role="status">
        "That leaves {desk.day.up_top() + @tally.change()} up top."
      </p>
      some(:nobody_counted) => <p class="note" role="status">{explain(:nobody_counted)}</p>
      some(refusal) => <p class="refusal" role="alert">{explain(refusal)}</p>
    }
    <footer>
      <button type="button" class="large" on.click={on.done()}>"Cancel"</button>
      <button class="large primary" disabled={@objection is not none}>"Save"</button>
    </footer>
  </form>
}
