import test_tabs { css, open_tab }
import ../steps { click_all, open_own_day, put_hold_in_force, set_clock, shown }

with test_tabs

test "the chart draws the recorded crowd, and the way down from it" {
  tab = open_tab("/")
  set_clock(tab, 10, 5)
  expect tab.attribute(css(".recorded .line"), "d")
    == "M540 0H540V2H555V8H570V14H585V22H600V30H605V30"
  expect tab.attribute(css(".planned .line"), "d") == "M605 30H1035V6H1050V0"
  expect tab.attribute(css(".chart svg"), "viewBox") == "540 -30 530 30"
  expect shown(tab, ".mark") == "30 up top"
  expect shown(tab, ".flag") == "Last cabin 17:30 | Call in 17:00"
  expect shown(tab, ".count-tick") == "10 | 20 | 30"
  expect shown(tab, ".time-tick") == "10:00 | 12:00 | 14:00 | 16:00"
}

test "in the evening it names the peak, and the trip that the stragglers need" {
  tab = open_tab("/")
  set_clock(tab, 17, 50)
  expect shown(tab, ".mark") == "179 at the peak | 2 up top"
  expect shown(tab, ".flag") == "Last cabin 17:30 | 1 extra trip, until 18:00"
  expect tab.attribute(css(".extra .line"), "d") == "M1070 2H1080V0"
}

test "the labels stand where their numbers say" {
  tab = open_tab("/")
  set_clock(tab, 9, 15)
  area = tab.bounding_box(css(".chart svg"))

  // The chart spans 530 minutes from 09:00, and 20 people.
  for (label, minutes) in [(".flag.call", 495.0), (".flag.last", 510.0)] {
    expect (tab.bounding_box(css(label)).width - area.width * minutes / 530.0).abs() < 1.0
  }

  dot = tab.bounding_box(css(".present"))
  expect (dot.x + dot.width / 2.0 - area.x - area.width * 15.0 / 530.0).abs() < 1.0
  expect (dot.y + dot.height / 2.0 - area.y - area.height * (1.0 - 8.0 / 20.0)).abs() < 1.0
}

fn is_near(pixels: F64, expected: F64) -> Bool { (pixels - expected).abs() < 1.0 }

test "the axes' labels and the marks for extra trips are in their places" {
  tab = open_tab("/")
  set_clock(tab, 17, 50)
  area = tab.bounding_box(css(".chart svg"))

  // The chart spans 560 minutes from 09:00, and 179 people.
  (minute, person) = (area.width / 560.0, area.height / 179.0)
  for (label, minutes) in [("10:00", 60.0), ("18:00", 540.0)] {
    tick = tab.bounding_box(css(".time-tick", text: label))
    expect is_near(tick.x + tick.width / 2.0, area.x + minutes * minute)
  }

  for count in [50, 150] {
    tick = tab.bounding_box(css(".count-tick", text: "{count}"))
    expect is_near(tick.y + tick.height, area.y + area.height - F64(count) * person)
  }

  overtime = tab.bounding_box(css(".overtime"))
  expect is_near(overtime.x, area.x + 510.0 * minute) and is_near(overtime.width, 30.0 * minute)
  expect is_near(tab.bounding_box(css(".flag.extra")).width, 540.0 * minute)
}

test "once the call is due, its flag says so and keeps up with the clock" {
  tab = open_tab("/")
  minute = each(30, 40)
  set_clock(tab, 15, minute)
  expect shown(tab, ".flag.call") == "Call in now"
  width = tab.bounding_box(css(".chart svg")).width
  expect is_near(tab.bounding_box(css(".flag.call")).width, width * F64(360 + minute) / 530.0)
}

test "a hold's shading has a key, which covers no label wherever the flags stand" {
  set_time_limit(120s)
  tab = open_own_day()
  expect shown(tab, ".hold-key") == ""
  click_all(tab, ["What if", "Timed hold"])
  put_hold_in_force(tab)
  tab.resize(360, 640)
  for (opens, last_cabin) in [
    ("16:00", "16:05"), ("16:00", "17:30"), ("16:00", "17:35"), ("15:20", "16:05"),
    ("09:00", "10:00"), ("09:00", "23:55"),
  ] {
    tab.click("Timetable")
    tab.type("Line opens", opens)
    tab.type("Last cabin down", last_cabin)
    tab.click("Save")
    expect shown(tab, ".hold-key") == "Line held"
    key = tab.bounding_box(css(".hold-key"))
    labels = tab.bounding_boxes(css(".flag span, .mark span, .count-tick, .time-tick"))
    expect labels.size > 3 and not labels.any(label => label.overlaps(key))
  }
}
