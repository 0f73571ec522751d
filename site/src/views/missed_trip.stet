// Adding a trip that she missed. It's counted apart from the pad, which keeps its own counts.
import ../desk
import ../rules/entries { Tally }
import ../rules/minutes { Minute }
import ../rules/naming { cabin_if_missed }
import ./dialog_button { DialogButton }
import ./time_dial { TimeDial }
import ./trip_form { CabinRow, TripForm, trip_draft }

pub view MissedTripButton() {
  var is_open = false

  <DialogButton
    class="large"
    label="Add a missed trip"
    name="Missed trip"
    heading="A missed trip"
    is_open={edit @is_open}
  >
    <MissedTripForm on.done={@is_open = false}/>
  </DialogButton>
}

view MissedTripForm(on.done) {
  var at: Minute = desk.now

  // Until she steps it, the name follows the time, the log and the pad.
  live named = cabin_if_missed(desk.day, @at, desk.boarding)
  live draft = trip_draft(Tally { kind: :arrival }, @named)
  live objection = desk.shift.objection_to_missed(@at, @draft.tally, desk.stamp)

  fn step_time(minutes: Int) {
    to = (@at + minutes).clamp(0, desk.now)
    if to != @at { @draft.forget_step() }
    @at = to
  }

  <TripForm
    target={:missed(@at)}
    draft={@draft}
    objection={@objection}
    outcome="That leaves {desk.day.up_top() + @draft.tally.change()} up top."
    on.done={on.done()}
  >
    view rows() {
      <TimeDial label="Time" at={@at} on.step={step_time(value)}/>
      <CabinRow draft={@draft}/>
    }
  </TripForm>
}
