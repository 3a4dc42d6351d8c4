// Polls that move to other minutes raise no false alarm, and hide no fault.
import random
import zone { Zone }
import server/scenarios
import ./baseline { Range, learn }
import ./command { about, feed, minutes, page_of }
import ./helpers { cells_of, earlier_weeks, row_of, setup_for, shift_of, weekly_at }
import ./history { History }
import ./rows { Row }

// The range at 06:30, as a metric rises from about 50 to about 500 and gets ten times as noisy. Its
// four weeks are read every five minutes, at these minutes past, but for any at the minute `lost`.
fn range_at_rise(phases: [Int], lost: Int? = none) -> Range {
  readings = earlier_weeks(4, -30, 90, (back, minute) => {
    if minute.floor_mod(5) != phases[4 - back] or minute == lost { return none }
    F64([48, 49, 51, 52][4 - back] * if minute < 30 { 1 } else { 10 })
  })

  learn(History.of(readings, shift_of(1h), []), 8, Zone.new_utc()).at(30)
    else panic("it has four weeks")
}

test "between two polls any level is usual, and beyond them the nearer has its own spread" {
  range = range_at_rise(each([2, 2, 2, 2], [1, 2, 3, 4]))
  expect [0.0, 50.0, 51.0, 499.0, 600.0].map(value => range.nearest(value).level)
    == [50.0, 50.0, 51.0, 499.0, 500.0]

  // The weeks miss each other by 2 or 3 before the rise, and by 20 or 30 after it.
  expect [0.0, 600.0].map(value => range.nearest(value).spread) == [3.0 * 1.4826, 20.0 * 1.4826]
}

test "the range is one level if most weeks were read in the minute, and stops at half's" {
  most = range_at_rise([2, 0, 0, 0])
  expect most.before == most.after
  half = range_at_rise([0, 0, 2, 2])
  expect (half.before.level, half.after.level) == (266.0, 485.0)
}

test "a range doesn't reach across a gap" {
  expect range_at_rise([2, 2, 2, 2], lost: 32).after.level == 50.0
}

type Second = Int where 0 <= it < 60
type AnyPace = Int where 2 <= it <= 60
type Phases = List<Second> where 3 <= it.size <= 9

// A poller reads every `pace` minutes. It has a phase in the shift, and one in each earlier week.
data Poller { pace: AnyPace, phases: Phases }

fn Poller.row(self, value: fn(Int, Int) -> Int) -> Row {
  offsets = List.filled_by(660, i => 1m * (i - 300)).flat_map(start => [start, start + 9s])
  readings = weekly_at(@phases.size - 1, offsets, (back, after) => {
    minute = after.round_down(1m) / 1m
    if (minute - @phases[back]) % @pace == 0 { F64(value(back, minute)) } else { none }
  })

  row_of(readings, setup_for(shift_of(1h)))
}

test "however polls move, a metric that rises or falls as it always does has no departure" (
  drawn: Poller,
  restart: u8,
  step_at: Second,
  change: i8,
) {
  // In the second, the poller restarted just once.
  since = 1 + Int(restart) % drawn.phases.size
  once = List.filled_by(drawn.phases.size, back => drawn.phases[Int(back >= since)])
  (poller, slope) = (each(drawn, Poller { ..drawn, phases: once }), each(0, 1))
  row = poller.row((_, minute) => Int(change) * (slope * minute + 100 * Int(minute >= step_at)))
  expect row.judged.cells == cells_of("0".repeat(60))
}

test "a reading has one departure for as long as it stands" (poller: Poller, seed: u64) {
  var rng = random.new(seed)
  cells = poller.row((_, minute) => minute + rng.below(200)).judged.cells
  for minute in 1..60 {
    if (minute - poller.phases[0]) % poller.pace != 0 { expect cells[minute] == cells[minute - 1] }
  }
}

test "however polls move, a reading beyond the polls on both sides is a departure" (
  poller: Poller,
) {
  side = each(-1, 1)
  row = poller.row((back, minute) => minute + if back == 0 { side * 9 * poller.pace } else { 0 })
  expect row.judged.cells.all(cell => cell is :measured(amount) and side * amount > 300)
}

fn opens_at_nine(back: Int, minute: Int) -> F64? {
  about(if minute < 180 { 50 } else { 500 }, back)
}

test "polls that move raise no false alarm, and hide no fault" with scenarios {
  (later, earlier) = ([2, 0, 0, 0, 0], [0, 2, 2, 2, 2])
  feeds = [
    feed("later", -180, 510, opens_at_nine, pace: 5, phases: later),
    feed("earlier", -180, 510, opens_at_nine, pace: 5, phases: earlier),
    feed("hourly", -180, 510, pace: 60, phases: [24, 0, 0, 0, 0], value: (back, minute) => {
      about(720 + 2 * minute, back)
    }),
    feed("broken", -180, 510, pace: 5, phases: later, value: (back, minute) => {
      if back == 0 and minute >= 212 { 50.0 } else { opens_at_nine(back, minute) }
    }),
    feed("missed", -180, 510, pace: 5, value: (back, minute) => {
      about(if back > 0 and minute == 150 { 500 } else { 50 }, back)
    }),
  ]

  view = page_of(feeds, minutes(120, 240))
  expect view.contents() == [
    "2 went astray separately",
    "missed",
    "broken",
    "3 ran as usual",
    "earlier",
    "hourly",
    "later",
  ]
  expect ["missed", "broken"].map(name => view.caption(name, "From")) == ["08:30", "09:32"]
}

test "if polls moved halfway through the weeks, a rise is usual as far as half of them read"
    with scenarios {
  feeds = [("within", 0), ("beyond", 5)].map(((name, excess)) => {
    feed(name, -40, 100, pace: 5, phases: [0, 0, 0, 2, 2], value: (back, minute) => {
      F64(500 + 10 * minute + if (back, minute) == (0, 30) { excess } else { 0 })
    })
  })

  view = page_of(feeds)
  expect view.contents() == ["2 ran as usual", "beyond", "within"]
  expect view.caption("within", "Peak") == "0.0"
  expect ["Read", "Usual"].map(title => view.caption("beyond", title)) == ["805", "800"]
}
