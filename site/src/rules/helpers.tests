import ./day { Day }
import ./entries { Event, Headcount, Kind, Service, Tally, Timetable, Trip }
import ./minutes { Minute, hm }

pub fn new_day() -> Day {
  service = Service { capacity: 24, last_cabin: hm(17, 0) }
  Day(Timetable { opens: hm(9, 0), interval: 15, notice: 15, service })
}

pub fn trip(kind: Kind, riders: Headcount, walking_down: Headcount = 0) -> Event {
  :trip(Trip { tally: Tally { kind, riders, walking_down } })
}

pub fn departure_on(cabin: Minute, riders: Headcount = 1) -> Event {
  :trip(Trip { tally: Tally { kind: :departure, riders, cabin } })
}
