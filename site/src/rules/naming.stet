// Which cabin a departure names at first, and which it can be stepped to.
import ./day { Day }
import ./minutes { Minute }

// This is none if no cabin is left before midnight.
pub fn nearest_cabin(day: Day, now: Minute) -> Minute? {
  line = day.pace(day.service())
  unused_from = line.unused_from(day.log)
  line.all_day().filter(at => at >= unused_from).min_by(at => ((at - now).abs(), at))
}

// The cabins that no departure in the log has, in order.
pub fn free_cabins(day: Day) -> List<Minute> {
  taken = Set.of(day.log.filter_map(entry => entry.cabin()))
  day.pace(day.service()).all_day().filter(at => not taken.has(at))
}
