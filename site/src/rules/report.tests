import ./entries { Closing, Event, Tally }
import ./helpers { new_day, trip }
import ./minutes { Stamp }

test "the notes keep a closing that was undone, and leave out only the final one" {
  var day = new_day()
  closing = Event.closing(Closing { explanation: "At the hut", signed_by: "AB" })
  expect notable_entries(day).is_empty()
  for event in [trip(:arrival, 2), closing, :reopening] { day.record(Stamp(1020), event) }
  expect notable_entries(day).map(entry => entry.event) == [closing, :reopening]
  day.record(Stamp(1030), closing)
  expect notable_entries(day).map(entry => entry.event) == [closing, :reopening]
}

test "however a missed trip is fixed, the notes say when it was added" {
  var day = new_day()
  day.add_missed(600, Tally { kind: :arrival, riders: 4 }, Stamp(720))
  for (tally, text) in [
    (Tally { kind: :on_foot, riders: 3 }, "3 wanting a ride (was 4 got off; added at 12:00)"),
    (Tally { kind: :on_foot }, "struck out (was 4 got off; added at 12:00)"),
    (Tally { kind: :arrival, riders: 4 }, "4 got off (added at 12:00)"),
  ] {
    day.fix_trip(0, tally)
    expect notable_entries(day).map(entry => event_text(entry.event)) == [text]
  }
}
