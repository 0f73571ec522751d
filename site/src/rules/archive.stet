// The filed reports, as they're saved. Each is read by itself, so that a damaged one hides no
// other.
import json { Json }
import time
import ./own_day { OwnDay }

// This many stay well within the few megabytes that a browser gives a page.
const reports_kept = 60

// `day` is none if the text can't be read. Either way, the text is saved again as it was found.
pub data Filed { text: Text, day: OwnDay? }

data Archive { days: List<json.RawJson> }
Archive is Json

const opening = `{"days":[`
const ending = `]}`

pub fn read_reports(saved: Str) -> List<Filed> {
  texts = match json.try_decode<Archive>(saved) {
    some(archive) => archive.days.map(day => Text(day.text()))
    none => salvage(saved)
  }

  texts.map(text => Filed { day: json.try_decode<OwnDay>(text), text })
}

pub fn write_reports(filed: [Filed]) -> Text {
  opening + filed.map(report => report.text).join(",") + ending
}

// Text that's no longer JSON is cut wherever a report begins, and wherever a whole one ends.
fn salvage(saved: Str) -> List<Text> {
  opened = saved.strip_prefix(opening) else saved
  inside = opened.strip_suffix(ending) else opened
  var texts = List<Text>(), start = 0
  for at in 1..=inside.size {
    if at < inside.size and not begins_report(inside.bytes[at..]) { continue }
    piece = inside[start..at]
    end = end_of_report(piece)
    for part in [piece[..end], piece[end..]] {
      if not part.bytes.all(byte => byte is ',' | ']' | '}') { texts.push(without_commas(part)) }
    }

    start = at
  }

  texts
}

// Nothing that she writes can look like this, since its quotes are escaped.
fn begins_report(rest: [u8]) -> Bool {
  if rest.starts_with(`{"id":`) { return true }
  rest.starts_with(`{"date":`) and rest.cut(',').1 is some(next) and next.starts_with(`"shift":`)
}

// What follows a whole report is one that has lost its beginning.
fn end_of_report(piece: Str) -> Size {
  end = json.find_error(piece, false)?.offset else return piece.size
  if json.find_error(piece.bytes[..end], false) is none { end } else { piece.size }
}

fn without_commas(part: Str) -> Str {
  rest = part.strip_prefix(",") else part
  rest.strip_suffix(",") else rest
}

// A damaged report may still show its date, by which she can tell it from another.
pub fn Filed.date(self) -> time.Date? {
  if @day is some(day) { return day.date }
  time.Date.parse((try @text.cut_text(`"date":"`).1).cut('"').0)
}

fn Filed.id(self) -> Text? { try @day?.id }

// The newest is first. That can be this day already, if the next one then failed to start.
pub fn file_report(edit filed: List<Filed>, closed: OwnDay) {
  spec damaged = (old filed).count(report => report.day is none)
  claim filed.size > 0 and filed[0].day == closed and filed.size <= 60 + damaged

  // Filing a day again leaves no earlier report of it.
  claim if closed.id is not none
      and every i in 1..old filed.size { (old filed)[i].id() != closed.id } {
    every i in 1..filed.size { filed[i].id() != closed.id }
  }

  // No other day is lost from among the newest 59, and damaged ones take none of those places.
  claim every i, earlier in old filed {
    if i < 59 + damaged
        and earlier.day != closed
        and (earlier.id() is none or earlier.id() != closed.id) {
      filed.has(earlier)
    }
  }

  kept = reports_kept + filed.count(report => report.day is none)
  newest = Filed { text: json.encode(closed), day: closed }
  is_refiled = filed.first() is some(first)
    and (first.day == closed or (closed.id is not none and first.id() == closed.id))
  if is_refiled { filed[0] = newest } else { filed.insert(0, newest) }
  filed.truncate(kept)
}

// It's found by its text, since another tab may have moved it. Returns false if it isn't here.
pub fn delete_report(edit filed: List<Filed>, text: Str) -> Bool {
  claim result == (old filed).any(report => report.text == text)
  claim filed.size == old filed.size - (if result { 1 } else { 0 })
  claim filed.filter(report => report.text != text)
    == (old filed).filter(report => report.text != text)

  index = filed.find_where(report => report.text == text) else return false
  _ = filed.remove(index)
  true
}
