// Putting right a timetable that was entered wrongly.
part of day

// The timetable is taken to have been so since the morning, so this also moves the limit for fixing
// an earlier departure. A change during the day is an order.
pub fn Day.fix_timetable(edit self, now: Stamp, timetable: Timetable) {
  claim if fails { identical(self, old self) }
  claim @timetable == if succeeds { timetable } else { old @timetable }

  // The load in force is then the smaller of the latest order's and the mended one.
  spec rated = timetable.service.capacity
  spec load = min(service_after(old @log, timetable.service).capacity, rated)
  claim if succeeds { @service().capacity == load }

  // No entry changes. Once there's one, a mend that changes anything is logged. If the last cabin
  // of an order has to move, a new order says so.
  spec stamp = Stamp { ..now, at: max(now.at, old @last_entry_at()) }
  spec logged = Entry { stamp, event: :mend(Mend { was: old @timetable, became: timetable }) }
  spec reissued = Service { capacity: load, last_cabin: timetable.service.last_cabin }
  claim if fails or (old @log).is_empty() or timetable == old @timetable {
    @log == old @log
  } else {
    @log == old @log + [logged]
      or @log == old @log + [logged, Entry { stamp, event: :order(reissued) }]
  }

  // No cabin is promised after the mended last one, unless she has ordered the line to run late.
  spec has_order = old @log.any(entry => entry.event is :order(_))
  spec ordered = old @service().last_cabin
  spec mended = timetable.service.last_cabin
  claim if succeeds {
    stands = has_order and (ordered < mended or ordered > old @timetable.service.last_cabin)
    @service().last_cabin == if stands { ordered } else { mended }
  }

  // However many mends there are, none keeps the line open past the time that she ordered.
  claim if has_order { @service().last_cabin <= ordered }

  // It's refused only on a closed day, or if a departure carried more than the cabin would take.
  spec fits_log = every entry in old @log { entry.riders(:departure) <= rated }
  claim succeeds == (fits_log and not old @is_closed())

  if @is_closed() { fail Refusal.closed }
  if @log.any(entry => entry.riders(:departure) > timetable.service.capacity) {
    fail Refusal.cabin_too_small
  }

  service = @service_if_mended(timetable)
  was = replace(edit @timetable, timetable)
  if was != timetable and not @log.is_empty() {
    @record(now, :mend(Mend { was, became: timetable }))
  }

  if @service() != service { @record(now, :order(service)) }
}

// An order for lighter loads repeats the timetable's last cabin, mistyped or not. So unless it was
// meant to keep the line open late, an order ends no later than the mended timetable.
pub fn Day.service_if_mended(self, timetable: Timetable) -> Service {
  service = in_force(@log, timetable)
  if service.last_cabin > @timetable.service.last_cabin { return service }
  Service { ..service, last_cabin: min(service.last_cabin, timetable.service.last_cabin) }
}
