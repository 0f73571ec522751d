import ./entries { Closing }
import ./helpers { new_day, trip }
import ./minutes { LocalTime, Stamp }
import ./shift { Shift }

// Its remarks and its late closing look like the start of a report. Days from before there were ids
// have none.
fn closed_day(number: Int) -> OwnDay {
  var day = new_day()
  day.record(Stamp(600), trip(:arrival, number))
  closing = Closing { explanation: `Über {"id":"x"},{"date":`, signed_by: "AB" }
  late = LocalTime { date: time.Date.from_day_number(20_001 + number), minute: 540 }
  day.record(Stamp { at: 1439, later_date: late }, :closing(closing))
  id: Text? = if number % 2 == 0 { "day-{number}" } else { none }
  OwnDay { id, date: time.Date.from_day_number(20_000 + number), shift: Shift { day } }
}

fn archive_of(count: Int) -> List<Filed> {
  var filed = List<Filed>()
  for number in 1..=count { file_report(edit filed, closed_day(number)) }
  filed
}

test "whatever replaces a part of one report, the others are read, and again after a save" (
  which: u8,
  from: u16,
  length: u16,
  junk: Text,
) {
  var filed = archive_of(4)
  at = Int(which) % filed.size
  others = filed[..at] + filed[at + 1..]
  whole = copy filed[at].text
  start = whole.first_bytes(Int(from) % whole.size).size
  end = whole.first_bytes(start + Int(length) % whole.size).size
  filed[at].text = whole[..start] + junk + whole[end..]

  found = read_reports(write_reports(filed))
  expect found.filter(report => others.has(report)) == others
  expect read_reports(write_reports(found)).filter(report => others.has(report)) == others
}

test "an archive that's cut off anywhere keeps each report that's whole" {
  filed = archive_of(2)
  saved = write_reports(filed)
  for size in 0..=saved.size {
    kept = saved.first_bytes(size)
    found = read_reports(kept)
    expect found.filter(report => report.day is not none)
      == filed.filter(report => kept.contains(report.text))
    expect found.count(report => report.day is none) <= 1
  }
}

test "damage outside any report is owned up to, and pushes no report out" {
  var filed = read_reports(write_reports(archive_of(59)).replace("days", "daze"))
  file_report(edit filed, closed_day(60))
  expect filed.filter(report => report.day is not none) == archive_of(60)
  expect filed.count(report => report.day is none) == 1
}

test "a report with every kind of entry opens as an earlier release saved it" {
  saved = `{"days":[{"id":"f0a8375f","date":"2027-03-02","shift":{"day":{"timetable":{"opens":540,`
    + `"interval":10,"notice":20,"service":{"capacity":6,"last_cabin":1025}},"log":[`
    + `{"at":960,"event":{"trip":{"tally":{"kind":"arrival","riders":14,"walking_down":0},`
    + `"original":{"kind":"arrival","riders":13,"walking_down":0}}}},`
    + `{"at":960,"event":{"order":{"capacity":5,"last_cabin":1025}}},`
    + `{"at":960,"event":{"trip":{"tally":{"kind":"departure","riders":5,"walking_down":0}}}},`
    + `{"at":960,"event":{"correction":{"change":-1,"reason":"Recount","signed_by":"AK"}}},`
    + `{"at":960,"event":{"closing":{"explanation":"At the hut","signed_by":"AK"}}},`
    + `{"at":960,"event":"reopening"},`
    + `{"at":960,"event":{"closing":{"explanation":"By road","signed_by":"AK"}}}]},`
    + `"unconfirmed":[],"unsigned":{"explanation":"","name":""}}}]}`
  days = read_reports(saved).filter_map(report => report.day?.shift.day)
  expect days.map(day => (day.log.size, day.up_top())) == [(7, 8)]
  expect write_reports(read_reports(saved)) == saved
}
