import widgets/dialog
import ../desk
import ../rules/entries { Entry, Tally }
import ../rules/naming { cabin_if_fixed }
import ../rules/wording { event_name }
import ./trip_form { CabinRow, TripForm, trip_draft }

// The trip that's being fixed, and its place in the log.
var chosen: (Size, Entry)? = none

fn title(entry: Entry) -> Text {
  "Fix the {entry.stamp.time_text()} {event_name(entry.event).lower_ascii()}"
}

pub view FixButton(index: Size) {
  entry = desk.day.log.get(index) else return

  if entry.event is :trip(_) and not desk.day.is_closed() {
    <button class="fix" aria-label={title(entry)} on.click={@chosen = (index, entry)}>"Fix"</button>
  }
}

// If another tab changes the trip meanwhile, the dialog goes, so that nothing is saved over that.
task close_if_changed {
  run while @chosen is some((index, entry)) and desk.day.log.get(index) != entry

  @chosen = none
}

task close_if_day_changes {
  restart on desk.which_day

  @chosen = none
}

pub view FixDialog() {
  (index, entry) = @chosen else return
  recorded = desk.day.log.get(index)?.tally() else return

  <dialog.AlertDialog aria-label={title(entry)} on.close={@chosen = none}>
    <h2>{title(entry)}</h2>
    <FixForm index={index} recorded={recorded}/>
  </dialog.AlertDialog>
}

view FixForm(index: Size, recorded: Tally) {
  // It's named once, as the form opens.
  var named = cabin_if_fixed(desk.day, index, boarding: desk.boarding)
  live draft = trip_draft(recorded, @named)
  live up_top = desk.day.up_top() - recorded.change() + @draft.tally.change()

  fn strike_out() { @draft.set_figures(Tally { kind: @draft.tally.kind }) }

  <TripForm
    target={:logged(index)}
    draft={@draft}
    objection={desk.day.objection_to_fix(index, @draft.tally)}
    outcome="That leaves {@up_top} up top. No other trip changes."
    is_unchanged={@draft.tally == recorded}
    on.done={@chosen = none}
  >
    view rows() {
      if @named is not none { <CabinRow class="snug" draft={@draft} except={index}/> }
    }
    view buttons() {
      <button type="button" class="large" on.click={strike_out()}>"Strike out"</button>
    }
  </TripForm>
}
