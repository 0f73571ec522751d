import fields
import extra/data_table
import ../desk
import ../rules/entries { Entry }
import ../rules/wording { event_name, event_text }
import ./correction { CorrectionButton }
import ./fix_trip { FixButton }
import ./ledger { Ledger }
import ./missed_trip { MissedTripButton }

data Line { index: Size, time: Text, is_dated: Bool, name: Text, detail: Text, up_top: Int }
pub Line is fields.Fields

fn newest_first(log: [Entry]) -> List<Line> {
  var lines = List<Line>(), up_top = 0
  for index, entry in log {
    up_top += entry.change()
    (name, detail) = (event_name(entry.event), event_text(entry.event))
    is_dated = entry.stamp.later_date is not none
    lines.push(Line { index, time: entry.stamp.time_text(), is_dated, name, detail, up_top })
  }

  lines.reversed()
}

pub view LogScreen() {
  <div class="spread">
    <header>
      <h1 class="page-head">"How the count adds up"</h1>
      <p class="note">
        "Fix a miscounted trip, or add a missed one. For anything else, sign a correction."
      </p>
    </header>
    <section class="stack">
      <Ledger day={desk.day}/>
      if not desk.day.is_closed() { <MissedTripButton/> }
      <CorrectionButton/>
    </section>
    <LogTable/>
  </div>
}

// The running count only makes sense in order, so no column sorts.
view LogTable() {
  live columns = [
    data_table.column("time", "Time", sortable: false),
    data_table.column("name", "Entry", sortable: false),
    data_table.column("up_top", "Up top", sortable: false, numeric: true),
    data_table.actions_column("Fix", width: 72),
  ]
  live table = data_table.table(newest_first(desk.day.log), line => "{line.index}", @columns)

  <section class="stack">
    <data_table.Table
      table={@table}
      label="The day’s log"
      empty="Nothing has been recorded yet."
      cards={false}
    >
      view cell(line, field) {
        match field {
          "time" => <span class.dated={line.is_dated}>{line.time}</span>
          "name" => <p class="entry"><b>"{line.name} "</b>{line.detail}</p>
          "up_top" => <span class="running">"{line.up_top}"</span>
          else => <FixButton index={line.index}/>
        }
      }
    </data_table.Table>
    <data_table.Footer table={@table}/>
  </section>
}
