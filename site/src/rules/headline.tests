import ./entries { Closing, Headcount, Hold, Tally }
import ./helpers { new_day, trip }
import ./minutes { Stamp, hm }

// Cabins for 24 leave every 15 minutes until 17:00, and people need 15 minutes' notice.
fn day_with(crowd: Headcount) -> Day {
  var day = new_day()
  day.record(Stamp(0), trip(:on_foot, crowd))
  day
}

fn read_at(day: Day, now: Minute) -> Headline {
  headline(Shift { day }, forecast(day, day.service(), now), now, none)
}

fn tone_and_title(crowd: Headcount, now: Minute) -> Text {
  words = read_at(day_with(crowd), now)
  "{words.tone.name}: {words.title}"
}

test tone_and_title {
  0, hm(17, 1)   => "calm: Nobody needs a ride down"
  48, hm(16, 29) => "calm: Start calling people in at 16:30"
  48, hm(16, 30) => "urgent: Start calling people in now"
  49, hm(16, 15) => "urgent: Start calling people in now"
  48, hm(16, 45) => "urgent: Start calling people in now"
  49, hm(16, 45) => "alarm: Call them in now: 1 won’t fit"
  48, hm(16, 46) => "alarm: Call them in now: 24 won’t fit"
  1, hm(17, 0)   => "urgent: Start calling people in now"
  1, hm(17, 1)   => "alarm: 1 still on the mountain"
  792, hm(0, 0)  => "calm: Start calling people in at 08:45"
  793, hm(0, 0)  => "alarm: Call them in now: 1 won’t fit"
}

test "a last cabin that leaves early raises the alarm at once" {
  var day = day_with(5)
  day.record(Stamp(hm(16, 55)), trip(:departure, 4))
  expect read_at(day, hm(16, 55)) == Headline {
    title: "1 still on the mountain",
    deck: "The last cabin has gone. It would take 1 extra trip, until 17:15.",
    tone: :alarm,
  }
}

test "an empty summit says whether the last cabin has gone" {
  expect read_at(day_with(0), hm(17, 0)).deck
    == "Tally each cabin as it arrives. The last one down leaves at 17:00."
  expect read_at(day_with(0), hm(17, 1)).deck
    == "The last cabin has gone. Close the day under Report."
}

test "a closed day is calm only if everyone is accounted for" {
  (crowd, title, tone) = each(
    (0, "Everyone is accounted for", Tone.calm),
    (1, "Closed with 1 unaccounted for", Tone.alarm),
  )
  var day = day_with(crowd)
  day.record(Stamp(hm(12, 0)), :closing(Closing { explanation: "Storm", signed_by: "AB" }))
  expect read_at(day, hm(13, 0))
    == Headline { title, deck: "The day was signed off at 12:00.", tone }
}

test "a sample that's dragged back to its closing still owns up to those on the pad" {
  var day = day_with(0)
  day.record(Stamp(hm(12, 0)), :closing(Closing { explanation: none, signed_by: "AB" }))
  shift = Shift { day, unconfirmed: [Tally { kind: :on_foot, riders: 2 }] }
  plan = forecast(day, day.service(), hm(12, 5))
  expect headline(shift, plan, hm(12, 5), none).title == "Confirm the 2 on the pad"
}

// The hold begins at 16:40.
fn words_under_hold(crowd: Headcount, until: Minute?, now: Minute) -> Text {
  var day = day_with(crowd)
  day.hold_line(Stamp(min(now, hm(16, 40))), Hold { from: hm(16, 40), until })
  words = read_at(day, now)
  "{words.tone.name}: {words.title}. {words.deck}"
}

test "under a timed hold, no held cabin is said to leave or to have gone" {
  expect words_under_hold(0, hm(17, 20), hm(16, 0))
    == "calm: Nobody needs a ride down. The last cabin not held leaves at 16:30."
  expect words_under_hold(0, hm(17, 20), hm(16, 31))
    == "calm: Nobody needs a ride down. A hold stops every cabin that’s left."
  expect words_under_hold(1, hm(17, 20), hm(16, 0))
    == "calm: Start calling people in at 16:15. "
      + "Bringing 1 person down takes the last cabin not held, at 16:30."
  expect words_under_hold(1, hm(17, 20), hm(17, 10))
    == "alarm: 1 still on the mountain. "
      + "A hold stops every cabin that’s left. It would take 1 extra trip, until 17:30."
}

test "under a hold until further notice, it's calm only if nobody is up top" {
  expect words_under_hold(0, none, hm(16, 40))
    == "calm: Nobody needs a ride down. The line is held until further notice."
  expect words_under_hold(1, none, hm(16, 40))
    == "urgent: Line held: restart by 17:00. "
      + "Start calling people in at 16:45. That’s worked out as if the line restarted now."
  expect words_under_hold(1, none, hm(17, 1))
    == "alarm: Line held: 1 won’t fit. "
      + "Call them in now. Even with a restart now, it would take 1 extra trip, until 17:15."
}
