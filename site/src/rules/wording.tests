import ./entries { Timetable }
import ./helpers { new_day }
import ./minutes { hm }

test "a mend gives the old and new value of each field that changed, and of no other" {
  was = new_day().timetable
  var became = copy was, changes = List<Str>()
  if each(false, true) {
    became.opens = hm(8, 30)
    changes.push("opening from 09:00 to 08:30")
  }

  if each(false, true) {
    became.service.last_cabin = hm(16, 5)
    changes.push("last cabin from 17:00 to 16:05")
  }

  if each(false, true) {
    became.interval = 10
    changes.push("time between cabins from 15 to 10 minutes")
  }

  if each(false, true) {
    became.service.capacity = 6
    changes.push("capacity from 24 to 6")
  }

  if each(false, true) {
    became.notice = 30
    changes.push("notice from 15 to 30 minutes")
  }

  expect event_text(:mend(Mend { was, became })) == changes.join(", ")
}
