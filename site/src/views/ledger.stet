import ../rules/day { Day }
import ../rules/report { ledger }

pub view Ledger(day: Day) {
  <dl class="ledger">
    for (label, figure) in ledger(day) key label {
      <div><dt>{label}</dt><dd>{figure}</dd></div>
    }
  </dl>
}
