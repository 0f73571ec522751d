import ../desk
import ../rules/day { Refusal }
import ../rules/entries { Closing, Words }
import ../rules/headline { people }
import ../rules/shift { StillOnThePad }
import ../rules/wording { explain, kind_name }

// These outlast the form, since she may look at the log halfway through her explanation.
var explanation = ""
var name = ""

task forget_other_days_words {
  restart on desk.which_day

  (@explanation, @name) = ("", "")
}

pub view SignOff() {
  if desk.day.is_closed() {
    <div class="stack">
      <button class="large" on.click={desk.record(:reopening)}>"Reopen the day"</button>
    </div>
  } else {
    <ClosingForm/>
  }
}

view ClosingForm() {
  var problem: Text? = none

  fn refuse(message: Str) { @problem = message }

  fn close() {
    signed_by = Words.of(@name.trim()) else return refuse("Sign with your name or initials.")
    desk.close(Closing { explanation: Words.of(@explanation.trim()), signed_by }) catch failure {
      return match failure {
        Refusal(refusal) => refuse(explain(refusal))
        StillOnThePad(count) => refuse(
          "The pad still has a count under {kind_name(count.kind)}. Confirm it or clear it first."
        )
      }
    }

    (@explanation, @name) = ("", "")
    Window.scroll_to("top")
  }

  <form on.submit={close()}>
    <h2 class="section-head">"Sign off"</h2>
    <label>
      if desk.day.up_top() > 0 {
        "What happened to the {people(desk.day.up_top())} unaccounted for?"
      } else {
        "Any remarks?"
      }
      <textarea maxlength="2000" value={edit @explanation} on.input={@problem = none}></textarea>
    </label>
    <label>
      "Signed by"
      <input maxlength="60" autocomplete="name" value={edit @name} on.input={@problem = none}/>
    </label>
    if @problem is some(message) { <p class="refusal" role="alert">{message}</p> }
    <button class="large primary">"Close the day"</button>
  </form>
}
