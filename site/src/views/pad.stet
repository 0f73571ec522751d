import icons { Icon }
import notices { Notices }
import page
import ../desk
import ../rules/entries { Kind, Tally, Trip }
import ../rules/naming { free_cabins }
import ../rules/wording { event_name, event_text, explain, kind_name }
import ./cabin_picker { CabinPicker }
import ./counters { Counters, KindPicker }
import ./fix_trip { FixButton }
import ./hold_list { HoldList }

// This outlasts a visit to another tab, so that she comes back to the count she left.
var kind = Kind.arrival

// The counts that Undo can bring back, with the latest last.
data Cleared { id: Text, tally: Tally }
var cleared: List<Cleared> = []

pub view Pad() {
  live draft = desk.shift.to_confirm(@kind, desk.stamp)
  live objection = desk.day.objection_to(desk.now, :trip(Trip { tally: @draft }))

  <section class="pad" aria-label="Tally pad">
    <fieldset disabled={desk.day.is_closed()}>
      <KindPicker
        kind={@kind}
        waiting={desk.shift.unconfirmed.map(tally => tally.kind)}
        on.pick={@kind = value}
      />
      <Counters tally={@draft} capacity={desk.day.service().capacity} on.count={desk.tap(value)}/>
      <div class="finish">
        <UndoButton/>
        <button class="large" disabled={@draft.is_empty()} on.click={clear(@draft)}>"Clear"</button>
        <button
          class="large primary"
          disabled={@draft.is_empty() or @objection is not none}
          on.click={desk.confirm(@kind)}
        >
          "Confirm {kind_name(@kind).lower_ascii()}"
        </button>
      </div>
      if @draft.cabin is some(cabin) {
        <CabinPicker
          cabin={cabin}
          free={free_cabins(desk.day)}
          on.pick={desk.tap(Tally { ..@draft, cabin: value })}
        >
          if @objection is some(refusal) {
            <p class="problem between-steps" role="alert">{explain(refusal)}</p>
          }
        </CabinPicker>
      }
    </fieldset>
    if @draft.cabin is none and @objection is some(refusal) {
      <p class="problem" role="alert">{explain(refusal)}</p>
    } else {
      <LastEntry/>
    }
    <HoldList/>
    // Stet's own would float over the foot of the window.
    <Notices class="problem"/>
    if desk.own_day_if_shown is none {
      <p class="note">
        "This is a sample day. Drag its clock on, and a colleague keeps the tally. "
        "Drag it back, and the later entries go."
      </p>
    }
  </section>
}

// Clear is next to Confirm, and a glove can hit either.
action clear(draft: Tally) {
  overlap if running

  desk.tap(Tally { kind: draft.kind })
  id = page.uuid()
  @cleared.push(Cleared { id, tally: draft })
  await sleep(10s)
  @cleared.retain(count => count.id != id)
}

fn undo() {
  latest = @cleared.pop() else return
  desk.tap(latest.tally.plus(desk.shift.draft(latest.tally.kind)))
}

// A cleared count belongs to no other day, nor to this one once she has signed for it.
task withdraw_undo {
  restart on desk.which_day, desk.day.is_closed()

  @cleared = []
}

// Its place is always kept, so it covers and moves nothing, and a tap that's too late hits nothing.
view UndoButton() {
  <p class="sr-only" role="status">
    if not @cleared.is_empty() { "The count was cleared." }
  </p>
  if @cleared.is_empty() {
    <span class="no-undo"><Icon name={icons.undo_2}/></span>
  } else {
    <button id="undo" class="large" on.click={undo()}>"Undo"</button>
  }
}

view LastEntry() {
  if desk.day.log.last() is some(entry) {
    <div class="latest">
      <p class="note last-entry" role="status">
        // The masthead's warning may be scrolled out of sight.
        if desk.own_day_if_shown is not none and desk.is_own_day_unsaved {
          <b class="not-saved">"Day not saved. "</b>
        }
        "Last entry, {entry.stamp.time_text()}. {event_name(entry.event)}: {event_text(entry.event)}."
      </p>
      <FixButton index={desk.day.log.size - 1}/>
    </div>
  } else {
    <p class="note">"Tap once for each person, and then confirm."</p>
  }
}
