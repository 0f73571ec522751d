import ../desk
import ../rules/day { Refusal }
import ../rules/entries { Closing, Words }
import ../rules/shift { StillOnThePad, Unsigned }
import ../rules/wording { explain, kind_name, people }

pub view SignOff() {
  if desk.day.is_closed() {
    <div class="stack">
      <button class="large" on.click={desk.record(:reopening)}>"Reopen the day"</button>
    </div>
  } else {
    <ClosingForm/>
  }
}

view ClosingForm() {
  var problem: Text? = none
  live form = desk.shift.unsigned

  fn refuse(message: Str) { @problem = message }

  fn write(changed: Unsigned) {
    desk.set_unsigned(changed)
    @problem = none
  }

  fn close() {
    signed_by = Words.of(@form.name.trim()) else return refuse("Sign with your name or initials.")
    explanation = Words.of(@form.explanation.trim())
    if explanation is none and not @form.explanation.is_blank() and desk.day.up_top() == 0 {
      return refuse("Put the remarks in words, or leave them out.")
    }

    desk.close(Closing { explanation, signed_by }) catch failure {
      return match failure {
        Refusal(refusal) => refuse(explain(refusal))
        StillOnThePad(count) => refuse(
          "The pad still has a count under {kind_name(count.kind)}. Confirm it or clear it first."
        )
      }
    }

    Window.scroll_to("top")
  }

  <form on.submit={close()}>
    <h2 class="section-head">"Sign off"</h2>
    <label>
      if desk.day.up_top() > 0 {
        "What happened to the {people(desk.day.up_top())} unaccounted for?"
      } else {
        "Any remarks?"
      }
      <textarea
        maxlength="2000"
        value={@form.explanation}
        on.input={write(Unsigned { ..@form, explanation: value })}
      ></textarea>
    </label>
    <label>
      "Signed by"
      <input
        maxlength="60"
        autocomplete="name"
        value={@form.name}
        on.input={write(Unsigned { ..@form, name: value })}
      />
    </label>
    if @problem is some(message) { <p class="problem" role="alert">{message}</p> }
    <button class="large primary">"Close the day"</button>
  </form>
}
