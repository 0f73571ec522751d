import widgets/dialog
import ../desk
import ../rules/corrections { corrections_if_fixed }
import ../rules/entries { Entry, Tally }
import ../rules/naming { cabin_if_fixed, free_cabins }
import ../rules/wording { event_name, explain }
import ./cabin_picker { CabinPicker }
import ./counters { Counters, KindPicker }
import ./double_count { agrees_despite }

// The trip that's being fixed, and its place in the log.
var chosen: (Size, Entry)? = none

fn title(entry: Entry) -> Text {
  "Fix the {entry.time()} {event_name(entry.event).lower_ascii()}"
}

pub view FixButton(index: Size) {
  entry = desk.day.log.get(index) else return

  if entry.event is :trip(_) and not desk.day.is_closed() {
    <button class="fix" aria-label={title(entry)} on.click={@chosen = (index, entry)}>"Fix"</button>
  }
}

// If another tab changes the trip meanwhile, the dialog goes, so that nothing is saved over that.
task close_if_changed {
  run while @chosen is some((index, entry)) and desk.day.log.get(index) != entry

  @chosen = none
}

task close_if_day_changes {
  restart on desk.which_day

  @chosen = none
}

pub view FixDialog() {
  (index, entry) = @chosen else return
  recorded = desk.day.log.get(index)?.tally() else return

  <dialog.AlertDialog aria-label={title(entry)} on.close={@chosen = none}>
    <h2>{title(entry)}</h2>
    <FixForm index={index} recorded={recorded}/>
  </dialog.AlertDialog>
}

view FixForm(index: Size, recorded: Tally) {
  // The cabin is kept apart, so that a slip onto Strike out or another kind doesn't lose it.
  var figures = Tally { ..recorded, cabin: none }
  var cabin = cabin_if_fixed(desk.day, index, boarding: desk.boarding)
  live tally = if @figures.takes_a_cabin() { Tally { ..@figures, cabin: @cabin } } else { @figures }
  live free = free_cabins(desk.day, except: index).filter(at => desk.boarding != at)
  live objection = desk.day.objection_to_fix(index, @tally)
  live up_top = desk.day.up_top() - recorded.change() + @tally.change()

  action save(fixed: Tally) {
    skip if running

    if await agrees_despite(corrections_if_fixed(desk.day, index, fixed)) {
      desk.fix_trip(index, fixed)
      @chosen = none
    }
  }

  // Her yes is for this form, and the corrections that she was shown.
  task drop_stale_question {
    restart on @objection, corrections_if_fixed(desk.day, index, @tally)

    on_exit(() => save.stop())
    await sleep(forever)
  }

  <form on.submit={save(@tally)}>
    <KindPicker kind={@tally.kind} on.pick={@figures.kind = value}/>
    <Counters
      tally={@tally}
      capacity={desk.day.capacity_at(index)}
      on.count={@figures = Tally { ..value, cabin: none }}
    />
    if @cabin is some(cabin) {
      <div class.unnamed={@tally.cabin is none}>
        <CabinPicker cabin={cabin} free={@free} on.pick={@cabin = value}></CabinPicker>
      </div>
    }
    if @objection is some(refusal) {
      <p class="refusal" role="alert">{explain(refusal)}</p>
    } else {
      <p class="note" role="status">"That leaves {@up_top} up top. No other trip changes."</p>
    }
    <footer>
      <button type="button" class="large" on.click={@figures = Tally { kind: @tally.kind }}>
        "Strike out"
      </button>
      <button type="button" class="large" on.click={@chosen = none}>"Cancel"</button>
      <button class="large primary" disabled={@tally == recorded or @objection is not none}>
        "Save"
      </button>
    </footer>
  </form>
}
