import ../desk
import ../rules/entries { Adjustment, Correction, Words, max_headcount }
import ../rules/wording { explain, signed }
import ./dialog_button { DialogButton }

pub view CorrectionButton() {
  var is_open = false

  <DialogButton
    class="large primary"
    disabled={desk.day.is_closed()}
    label="Correct the count"
    name="Correction"
    heading="Sign a correction"
    is_open={edit @is_open}
  >
    <CorrectionForm on.done={@is_open = false}/>
  </DialogButton>
}

view CorrectionForm(on.done) {
  var difference = 0
  var why = ""
  var name = ""
  var problem: Text? = none

  fn refuse(message: Str) { @problem = message }

  fn adjust(step: Int) {
    @difference = (@difference + step).clamp(-min(desk.day.up_top(), max_headcount), max_headcount)
    @problem = none
  }

  fn sign() {
    change = Adjustment.of(@difference) else return refuse("Add or take away at least one person.")
    reason = Words.of(@why.trim()) else return refuse("Write why the count was wrong.")
    signed_by = Words.of(@name.trim()) else return refuse("Sign with your name or initials.")
    desk.record(:correction(Correction { change, reason, signed_by })) catch refusal {
      return refuse(explain(refusal))
    }

    on.done()
  }

  <form on.submit={sign()}>
    <p class="sum" role="status">
      <b>{signed(@difference)}</b>
      " makes it {desk.day.up_top() + @difference} up top"
    </p>
    <div class="steps">
      for step in [-5, -1, 1, 5] {
        <button type="button" class="large" on.click={adjust(step)}>{signed(step)}</button>
      }
    </div>
    <label>"Reason" <input maxlength="200" value={edit @why} on.input={@problem = none}/></label>
    <label>
      "Signed by"
      <input maxlength="60" autocomplete="name" value={edit @name} on.input={@problem = none}/>
    </label>
    if @problem is some(message) { <p class="problem" role="alert">{message}</p> }
    <footer>
      <button type="button" class="large" on.click={on.done()}>"Cancel"</button>
      <button class="large primary">"Sign"</button>
    </footer>
  </form>
}
