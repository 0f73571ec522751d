// The filed reports. They aren't in a slot, since that takes a whole text or none of it, and goes
// on showing a change that it had no room to save.
import storage
import ./rules/archive { Filed, delete_report, file_report, read_reports, write_reports }
import ./rules/own_day { OwnDay }

const archive_key = "archive"

// The newest is first.
pub var reports = read_all()

live other_tabs = storage.watch(archive_key, on.outside_change: read_again())

fn read_again() { @reports = read_all() }

// If one report was damaged, earlier releases moved them all to "archive.unread", and the next time
// to "archive.unread.2". They're read where they are, as there may be no room to move them back.
fn keys() -> List<Text> {
  set_aside = Storage.keys(:unsent).filter(key => key.starts_with("{archive_key}.unread"))
  [archive_key] + set_aside.reversed()
}

fn read_all() -> List<Filed> { keys().flat_map(key => load(key)) }

fn load(key: Str) -> List<Filed> { read_reports(Storage.get(:unsent, key) else return []) }

fn save(key: Str, filed: [Filed]) -> Bool {
  text: Text? = if filed.is_empty() { none } else { write_reports(filed) }
  is_saved = Storage.set(:unsent, key, text)
  read_again()
  is_saved
}

// Returns false, and changes nothing, if there's no room.
pub fn file(closed: OwnDay) -> Bool {
  var filed = load(archive_key)
  file_report(edit filed, closed)
  save(archive_key, filed)
}

// Returns false if the browser refuses the change.
pub fn delete(report: Filed) -> Bool {
  for key in keys() {
    var filed = load(key)
    if delete_report(edit filed, report.text) { return save(key, filed) }
  }

  read_again()
  true
}
