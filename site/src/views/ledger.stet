// The sum behind the number up top.
import ../rules/day { Day }
import ../rules/entries { totals }
import ../rules/wording { signed }

pub view Ledger(day: Day) {
  live all = totals(day.log)

  <dl class="ledger">
    <div><dt>"Rode up"</dt><dd>"{@all.rode_up}"</dd></div>
    <div><dt>"Walkers who wanted a ride"</dt><dd>{signed(@all.walked_up)}</dd></div>
    <div><dt>"Rode down"</dt><dd>{signed(-@all.rode_down)}</dd></div>
    <div><dt>"Chose to walk down"</dt><dd>{signed(-@all.walked_down)}</dd></div>
    <div><dt>"Signed corrections"</dt><dd>{signed(@all.corrected)}</dd></div>
    <div class="total">
      <dt>
        if day.is_closed() { "Unaccounted for" } else { "Still up top" }
      </dt>
      <dd>"{day.up_top()}"</dd>
    </div>
  </dl>
}
