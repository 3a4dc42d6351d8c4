// Metrics that went astray together are grouped, with the earliest mover first.
import server/scenarios
import ./command { about_50, minutes, page_of }
import ./helpers { setup_for, shift_of, six_am, weekly }
import ./incidents { Incident }
import ./metrics { Metric, Reading }
import ./page { draw, lay_out }
import ./viewer { View }

test "a chain of faults is one group, but for a metric whose worse episode came later"
    with scenarios {
  feeds = [
    about_50("san", [(5, 20, 70.0)]),
    about_50("db", [(15, 35, 90.0)]),
    about_50("cards", [(30, 45, 90.0)]),
    about_50("web", [(6, 12, 70.0), (50, 60, 90.0)]),
  ]

  view = page_of(feeds)
  expect view.contents()
    == ["3 went astray together", "| san", "| db", "| cards", "1 went astray alone", "web"]
  expect ["san", "db", "cards", "web"].map(name => view.caption(name, "From"))
    == ["06:05", "06:15", "06:30", "06:50"]
}

test "a cause that moved before the shift is above its effect, even in an incident" with scenarios {
  cause = about_50("cause", [(-40, 30, 80.0)], from: -60)
  effect = about_50("effect", [(-10, 30, 95.0)], from: -60)
  view = page_of([cause, effect], listed: ["start,end\n{each("", "2027-01-07T05:15,\n")}"])
  expect view.contents() == ["2 went astray together", "| cause", "| effect"]
  expect ["cause", "effect"].map(name => view.caption(name, "From")) == ["05:20", "05:50"]
  expect ["cause", "effect"].all(name => view.pointer(name) == 0.0)
}

test "trouble is followed back to the day before, as far as 12 hours or a gap" with scenarios {
  // The shift is from midnight to two, and the feeds begin at half past nine on Wednesday.
  older = about_50("old", [(-1200, -300, 80.0)], from: -1230, to: -240, pace: 15)
  late =
    about_50("late", [(-1230, -390, none), (-390, -300, 95.0)], from: -1230, to: -240, pace: 15)
  view = page_of([older, late], minutes(-360, -240))
  expect view.contents() == ["2 went astray together", "| old", "| late"]
  expect ["old", "late"].map(name => view.caption(name, "From")) == ["by Wed 12:00", "by Wed 23:30"]
}

type Lead = Int where -10 <= it <= 780
type Lull = Int where 0 <= it <= 15
type Height = Int where 7 <= it <= 99

// A metric is `spreads` above usual from `lead` minutes before the shift until 06:20. In the 12
// hours before the shift, a `lull` follows its first such minute, and then it may be silent.
data Mover { lead: Lead, spreads: Height, lull: Lull, is_silent: Bool }
type Movers = List<Mover> where 2 <= it.size <= 3

// Its level changes by the minute. It did the same a week ago, and the two weeks before are usual.
fn Mover.readings(self) -> List<Reading> {
  first = -min(@lead, 720)
  weekly(3, -790, 40, (back, minute) => {
    is_interrupted = first < minute < 0
    if back == 0 and @is_silent and is_interrupted and minute > first + @lull { return none }
    is_calm = minute < -@lead or minute >= 20 or (is_interrupted and minute <= first + @lull)
    departure = if is_calm { 0.0 } else { F64(@spreads) * 2.9652 }
    F64(1000 + 7 * minute) + [departure, departure, 1.0, -1.0][back]
  })
}

// When it moved, or the time 12 hours before the shift if it was sooner.
fn Mover.shown_from(self) -> Text {
  minute = 6 * 60 - min(@lead, 720)
  time = "{(minute.floor_mod(1440) / 60).zero_pad(2)}:{minute.floor_mod(60).zero_pad(2)}"
  "{if @lead >= 720 { "by " } else { "" }}{if minute < 0 { "Wed " } else { "" }}{time}"
}

test "a group's earliest mover is first, whenever in the last 12 hours it moved" (movers: Movers) {
  last_week = Incident { start: six_am() - 192h, end: six_am() - 144h }
  setup = setup_for(shift_of(40m), listed: [last_week])
  all = List.filled_by(movers.size, i => Metric { name: "{i}", readings: movers[i].readings() })
  view = View.of(draw(lay_out(all, setup), setup))
  expect view.flaws() == []

  // Of two that moved at once, the worse is first.
  order = List
    .filled_by(movers.size, i => i)
    .sorted_by(i => { (-min(movers[i].lead, 720), -movers[i].spreads) })

  expect view.contents() == ["{movers.size} went astray together"] + order.map(i => "| {i}")
  for i, mover in movers {
    expect view.caption("{i}", "From") == mover.shown_from()
    expect view.pointer("{i}") == F64(max(-mover.lead, 0)) / 40.0
  }
}
