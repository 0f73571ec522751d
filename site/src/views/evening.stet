import browser
import icons { Icon }
import locale
import widgets/dialog
import ../desk
import ../filing
import ../rules/archive { Filed }
import ../rules/day { Day }
import ../rules/forecast { forecast }
import ../rules/minutes { Minute }
import ../rules/report
import ../rules/wording { event_name, event_text }
import ./brief_notice { BriefNotice, brief_notice }
import ./chart { Chart }
import ./ledger { Ledger }
import ./sign_off { SignOff }

pub view ReportScreen() {
  var days_back: Size? = none

  // They're kept off the sample, unless she has no day of her own, and may need room to start one.
  live shows_filed = desk.own_day_if_shown is not none or desk.own_day is none

  // Otherwise another report would slide into the place of the one that she was reading.
  task return_to_current_day {
    restart on filing.reports

    @days_back = none
  }

  if @shows_filed and not filing.reports.is_empty() {
    <select class="editions screen-only" aria-label="Which day" value={edit @days_back}>
      <option value="">"The current day"</option>
      for i, earlier in filing.reports key i {
        <option value="{i}">{edition_name(earlier)}</option>
      }
    </select>
  }
  if @shows_filed and @days_back is some(i) and filing.reports.get(i) is some(filed) {
    <FiledReport filed={filed}/>
  } else {
    dateline = desk.own_day_if_shown.map(today => locale.date(today.date)) else "sample day"
    <Report day={desk.day} now={desk.now} boarding={desk.boarding} dateline={dateline}>
      <SignOff/>
    </Report>
  }
}

fn date_text(filed: Filed) -> Text {
  filed.date().map(date => locale.date(date, :full)) else "an unknown date"
}

fn edition_name(filed: Filed) -> Text {
  if filed.day is none { "Damaged: {date_text(filed)}" } else { date_text(filed) }
}

view FiledReport(filed: Filed) {
  if filed.day is some(earlier) {
    day = earlier.shift.day
    <Report day={day} now={day.last_entry_at()} dateline={locale.date(earlier.date)}>
      <div class="stack">
        <p class="note">"This report has been filed, and can’t be changed."</p>
        <DeleteButton filed={filed}/>
      </div>
    </Report>
  } else {
    <div class="stack">
      <p class="empty">"This report is damaged, and can’t be read."</p>
      <DeleteButton filed={filed}/>
    </div>
  }
}

view DeleteButton(filed: Filed) {
  live notice = brief_notice()

  action ask_to_delete(chosen: Filed) {
    skip if running

    (name, detail) = match chosen.day {
      some(earlier) => (
        "report",
        "It says that {report.title(earlier.shift.day)}. To keep a copy, download it first.",
      )
      none => ("damaged report", Text("It can’t be brought back."))
    }

    question = "Delete the {name} for {date_text(chosen)}?"
    if await dialog.confirm(question, detail, accept: "Delete", is_destructive: true) {
      if not filing.delete(chosen) { @notice.show("This browser wouldn’t delete the report.") }
    }
  }

  <button class="large" on.click={ask_to_delete(filed)}>"Delete this report"</button>
  <BriefNotice notice={@notice}/>
}

view Report(day: Day, now: Minute, dateline: Str, children: view(), boarding: Minute? = none) {
  <article class="spread">
    <header>
      <p class="kicker">
        if day.is_closed() { "Evening report, " } else { "The day so far, " } {dateline}
      </p>
      <h1 class="page-head">{report.title(day)}</h1>
      <p class="summary">{report.summary(day)}</p>
      <Signature day={day}/>
      <Chart day={day} plan={forecast(day, day.service(), now, boarding: boarding)} now={now}/>
    </header>
    <section class="stack">
      <Ledger day={day}/>
      <div class="screen-only">children()</div>
    </section>
    <section class="stack">
      <Notes day={day}/>
      <Copies day={day} dateline={dateline}/>
    </section>
  </article>
}

view Signature(day: Day) {
  closing = day.closing() else return
  signed = day.log.last() else return

  <blockquote class.unaccounted={day.up_top() > 0}>
    if closing.explanation is some(explanation) { <p>"“{explanation}”"</p> }
    <footer class="note">
      "Closed {signed.stamp.when_text()}, and signed by {closing.signed_by}"
    </footer>
  </blockquote>
}

view Notes(day: Day) {
  live notes = report.notable_entries(day)

  <h2 class="section-head">"Corrections, fixes and orders"</h2>
  if @notes.is_empty() { <p class="note">"There were none."</p> }
  <ul class="notes">
    for i, entry in @notes key i {
      <li>
        <b>"{entry.stamp.time_text()} {event_name(entry.event)}: "</b>{event_text(entry.event)}
      </li>
    }
  </ul>
}

view Copies(day: Day, dateline: Str) {
  fn download() {
    Files.download(File([report.as_text(day, dateline)], "Summit report, {dateline}.txt"))
  }

  <div class="row screen-only">
    <button class="large" on.click={download()}><Icon name={icons.download}/>"Download"</button>
    <button class="large" on.click={Window.print()}><Icon name={icons.printer}/>"Print"</button>
  </div>
}
