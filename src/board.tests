import ./baseline { Usual }
import ./episodes { Episode }
import ./helpers { judgment_of, london, row_with, setup_for, shift_of, texts, utc }
import ./shift { Shift }

fn axis(period: Shift) -> Text {
  ticks_of(setup_for(period, local: london())).map(tick => tick.label).join(" ")
}

fn lone_section(name: Str, values: [F64?]) -> Section {
  usual = Usual { level: 40.0, spread: 4.0 }
  episode = Episode { start: 1, end: 2, weight: 1000 }
  row = row_with(name, :astray(episode), judgment_of(values, [usual, usual]))
  Section { heading: :alone, rows: [row] }
}

fn row_words(section: Section) -> Text {
  setup = setup_for(shift_of(2m))
  texts(Board.new([section], setup).draw(section).text(), "y='11'").join("|")
}

test "a row gives its onset, its peak and how it ended" {
  expect row_words(lone_section("a<b", [40.0, 80.0])) == "a&lt;b|06:01|+10.0|80|40|still astray"
  expect row_words(lone_section("a", [none, 0.0])) == "a|by 06:01|−10.0|0|40|still astray"
}

test "a long name widens the page" {
  setup = setup_for(shift_of(2m))
  expect Board.new([lone_section("x".repeat(100), [40.0, 80.0])], setup).names_width == 720
}

test "the axis shows round local times" {
  expect axis(Shift.between(utc("2027-01-07T06:50"), utc("2027-01-07T08:10")))
    == "07:00 07:15 07:30 07:45 08:00"
  expect axis(Shift.between(utc("2026-10-24T21:00"), utc("2026-10-25T04:00")))
    == "22:00 23:00 00:00 01:00 01:00 02:00 03:00 04:00"
  expect axis(shift_of(168h)).starts_with("Fri 00:00 Sat 00:00")
}

test "a time has its weekday if it's on an earlier day on the local clocks" {
  // The shift begins at 00:30 on Thursday in London, when it's still Wednesday in UTC.
  setup =
    setup_for(Shift.between(utc("2027-06-30T23:30"), utc("2027-07-01T07:30")), local: london())
  expect [-31, -30, 60].map(minute => clock(setup, minute)) == ["Wed 23:59", "00:00", "01:30"]
}
