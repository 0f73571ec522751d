import ./entries { Closing, Event }
import ./helpers { new_day, trip }

test "the notes keep a closing that was undone, and leave out only the final one" {
  var day = new_day()
  closing = Event.closing(Closing { explanation: "At the hut", signed_by: "AB" })
  expect notable_entries(day).is_empty()
  for event in [trip(:arrival, 2), closing, :reopening] { day.record(1020, event) }
  expect notable_entries(day).map(entry => entry.event) == [closing, :reopening]
  day.record(1030, closing)
  expect notable_entries(day).map(entry => entry.event) == [closing, :reopening]
}
