import ./helpers { trip }

fn log_of(events: [Event]) -> List<Entry> {
  events.map(event => Entry { stamp: Stamp(600), event })
}

fn limit(capacity: Capacity) -> Service { Service { capacity, last_cabin: 1000 } }

test "the number up top follows from every kind of trip and the corrections" {
  recount = Correction { change: -1, reason: "Recount", signed_by: "AB" }
  log = log_of([
    trip(:arrival, 20, walking_down: 3),
    trip(:on_foot, 5),
    trip(:departure, 8, walking_down: 4),
    :correction(recount),
    :order(limit(9)),
  ])
  expect up_top(log) == 9
  expect totals(log)
    == Totals { rode_up: 20, walked_up: 5, rode_down: 8, walked_down: 7, corrected: -1 }
  expect up_top([]) == 0
}

test "the latest order is the one in force" {
  log = log_of([:order(limit(9)), :order(limit(12)), trip(:arrival, 1)])
  expect service_after(log[..0], limit(24)).capacity == 24
  expect service_after(log[..1], limit(24)).capacity == 9
  expect service_after(log, limit(24)).capacity == 12
}

test "words need a letter, in any script" {
  expect not has_letter(each("", " \n", "\u{a0}\u{200b}", "-", "..."))
  expect has_letter(each("ok", "Ö", "下山"))
}

test "two counts add up on both counters, as far as a counter goes" {
  few = Tally { kind: :departure, riders: 5, walking_down: 2 }
  most = Tally { ..few, riders: 999, walking_down: 999 }
  expect few.plus(Tally { ..few, riders: 3, walking_down: 1 })
    == Tally { ..few, riders: 8, walking_down: 3 }
  expect few.plus(most) == most
}
