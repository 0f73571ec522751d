// The holds that are on or to come.
import widgets/dialog
import ../desk
import ../rules/entries { Hold }
import ../rules/holds { is_on }
import ../rules/minutes { clock_text }
import ../rules/wording { explain, hold_text }
import ./brief_notice { BriefNotice, brief_notice }

pub view HoldList() {
  live notice = brief_notice()

  // She's asked first, or a double tap would also lift the hold that slides into this one's place.
  action lift(hold: Hold) {
    skip if running

    if await dialog.confirm(
      "Lift this hold?",
      "It lasts {hold_text(hold)}.",
      accept: "Lift the hold",
    ) {
      desk.record(:lift(hold)) catch refusal { @notice.show(explain(refusal)) }
    }
  }

  task drop_stale_question {
    restart on desk.which_day, desk.day.is_closed()

    lift.stop()
  }

  for hold in desk.day.holds(desk.now) key hold.number {
    <div class="standing-hold">
      <p>
        <b>
          if is_on(hold, desk.now) { "Line held " } else { "Hold to come " }
        </b>
        if hold.until is none and desk.stamp.later_date is none { "from {clock_text(hold.from)} " }
        {hold_text(hold)}
      </p>
      <button
        class="large"
        aria-label="Lift the hold {hold_text(hold)}"
        disabled={desk.day.is_closed()}
        on.click={lift(hold)}
      >
        "Lift"
      </button>
    </div>
  }
  <BriefNotice notice={@notice}/>
}
