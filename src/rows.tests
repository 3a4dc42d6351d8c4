import random
import ./helpers {
  cells_of, earlier_weeks, reading, row_of, setup_for, shift_of, showing, six_am, weekly, weekly_at,
}
import ./metrics { Reading, Value }

// Three weeks of a metric that's read every minute and is 10, or `last_week` a week ago.
fn judged(during: [Reading], last_week: Value = 10.0, listed: [Incident] = []) -> Row {
  readings = earlier_weeks(3, -60, 60, (back, _) => if back == 1 { last_week } else { 10.0 })
  setup = setup_for(shift_of(4m), listed: listed)
  row_of(readings + during, setup)
}

fn steady(value: Value) -> List<Reading> {
  List.filled_by(4, minute => reading(1m * minute, value))
}

test "a metric at its usual level is usual" { expect judged(steady(10.0)).status == :usual }

test "a repeat of last week's incident stands out once that is listed" {
  incident = Incident { start: six_am() - 170h, end: six_am() - 166h }
  expect judged(steady(90.0), 90.0).status == :usual
  expect judged(steady(90.0), 90.0, [incident]).status is :astray(Episode { start: 0, end: 4, .. })
}

test "a silent metric isn't usual" {
  expect judged([]).judged.cells == cells_of("....")
  expect judged([]).status == :incomplete(0)
}

test "a feed that slows down shows gaps" {
  row = judged(List.filled_by(100, i => reading(2m * i, 10.0)))
  expect row.judged.cells == cells_of("0.0.")
  expect row.status == :incomplete(1)
}

test "a metric whose history is all incidents isn't usual" {
  row = judged(steady(10.0), listed: [Incident { start: six_am() - 1000h, end: none }])
  expect row.judged.cells == cells_of("????")
  expect row.status == :incomplete(0)
}

test "the worst episode counts, or the earlier of two that tie" {
  found =
    [(0, 5), (20, 9), (40, 9)].map(((start, weight)) => Episode { start, end: start + 1, weight })
  expect Status.of([], found, found) is :astray(Episode { start: 20, .. })
}

// The From of a shift's worst episode, in minutes, given sketches of it and of the time before it.
fn followed_back(before: Str, during: Str) -> Text {
  shift = showing(cells_of(during))
  :astray(worst) = Status.of(shift.cells, episodes.find(shift.verdicts, shift.paces), [])
    else panic("it went astray")
  onset = follow_back(worst, showing(cells_of(before)), shift, none)
  "{if onset.was_seen { "" } else { "by " }}{onset.minute}"
}

test "an episode is followed back through a dip, a lull or a gap, and no farther" {
  expect followed_back("0400", "44444") == "-3"
  expect followed_back("04000", "44444") == "0"
  expect followed_back("09{"0".repeat(10)}", "000009") == "-11"
  expect followed_back("09{"0".repeat(10)}", "0000009") == "6"
  expect followed_back("09{".?".repeat(50)}", "..9") == "-101"
}

test "a burst that the handover cuts in two still leads into an episode" {
  expect followed_back("0444", "44000009") == "-3"
}

test "only the worst episode is followed back" {
  expect followed_back("099", "7{"0".repeat(16)}9") == "17"
}

test "an onset isn't known after a gap, or as far back as it's followed" {
  expect ["99", ".9", "?9", "09", "0.", "00"].map(before => followed_back(before, "9"))
    == ["by -2", "by -1", "by -1", "-1", "by 0", "0"]
  expect ["09", ".9"].map(during => followed_back("00", during)) == ["1", "by 1"]
}

type Pace = Int where 1 <= it <= 10
type Sketch = List<(u8, Pace)> where it.size <= 10

fn cells_in(sketch: Sketch) -> List<Cell> {
  sketch.flat_map(((kind, length)) => List.filled(length, cells_of("0049.?")[kind % 6]))
}

test "any episode begins before the shift, or just where it did" (
  before: Sketch,
  during: Sketch,
  pace: Pace,
  lasting: LastingMinutes?,
) {
  (lead_in, shift) = (showing(cells_in(before), 1m * pace), showing(cells_in(during), 1m * pace))
  for i, episode in episodes.find(shift.verdicts, shift.paces, lasting) {
    began = follow_back(episode, lead_in, shift, lasting).minute
    expect began == episode.start or (i == 0 and began < 0)
  }
}

// An hour of a metric that's read every five minutes. It's 4 spreads up in its first `high`
// readings, and usual after that.
fn slow_metric(high: Int, weeks_of_data: Int = 2) -> Row {
  readings = weekly(weeks_of_data, 0, 60, pace: 5, value: (back, minute) => {
    usually_0(back, now: if minute < 5 * high { four_spreads } else { 0.0 })
  })

  row_of(readings, setup_for(shift_of(1h)))
}

test "a slow metric has no gaps between its readings, and one high reading isn't an episode" {
  expect slow_metric(1).judged.cells == cells_of("44444{"0".repeat(55)}")
  expect slow_metric(1).status == :usual
  expect slow_metric(2).status == :astray(Episode { start: 0, end: 10, weight: 4000 })
}

test "a new slow metric lacks a baseline, and not readings" {
  expect slow_metric(0, weeks_of_data: 0).judged.cells == cells_of("?".repeat(60))
}

// Four hours of a metric whose history has a reading every `before`.
fn after_history_of(before: Duration, during: [Reading]) -> Row {
  readings = earlier_weeks(2, 0, 241, (back, _) => usually_0(back), pace: before / 1m)
  row_of(readings + during, setup_for(shift_of(4h)))
}

// With two earlier weeks, this metric's level is 0 and its spread is 2.9652.
fn usually_0(back: Int, now: F64 = 0.0) -> F64 { [now, 1.0, -1.0][back] }

const four_spreads = 11.8608

test "an outage shows in a feed that's read every minute, though its history is hourly" {
  minutes = List.filled_by(240, minute => minute).filter(minute => not (100 <= minute < 180))
  row = after_history_of(1h, minutes.map(minute => reading(1m * minute, 0.0)))
  expect row.status == :incomplete(100)
}

test "an hour of high readings is an episode, though the history is hourly" {
  during = List.filled_by(240, i => reading(1m * i, if i < 60 { four_spreads } else { 0.0 }))
  expect after_history_of(1h, during).status is :astray(Episode { start: 0, end: 60, .. })
}

type Few = Int where 0 <= it <= 2
type Slack = Int where 0 <= it <= 50

// A feed is read every `pace + slack` minutes until `slow_polls` into the shift, and then every
// `pace`. After six of those, it has trouble for `troubled_polls`.
data Feed { pace: Pace, slack: Slack, slow_polls: Few, troubled_polls: Slack }

fn Feed.slow_pace(self) -> Int { @pace + @slack }
fn Feed.quickens_at(self) -> Int { @slow_polls * @slow_pace() }
fn Feed.trouble_start(self) -> Int { @quickens_at() + 6 * @pace }
fn Feed.trouble_end(self) -> Int { min(@trouble_start() + @troubled_polls * @pace, 240) }

fn Feed.row(self, in_trouble: Value?) -> Row {
  var during = List<Reading>(), minute = 0
  while minute < 240 {
    polled: Value? = if @trouble_start() <= minute < @trouble_end() { in_trouble } else { 0.0 }
    if polled is some(value) { during.push(reading(1m * minute, value)) }
    minute += if minute < @quickens_at() { @slow_pace() } else { @pace }
  }

  after_history_of(1m * @slow_pace(), during)
}

test "however a feed speeds up, each lost reading leaves a gap, and no other does" (feed: Feed) {
  for minute, cell in feed.row(in_trouble: none).judged.cells {
    is_next_due = (minute + 1 - feed.trouble_start()) % feed.pace == 0
    if not (feed.trouble_start() <= minute < feed.trouble_end()) {
      expect cell == :measured(0)
    } else if is_next_due {
      expect cell == :no_reading
    }
  }
}

test "however a feed speeds up, two readings and five minutes make an episode" (feed: Feed) {
  length = feed.trouble_end() - feed.trouble_start()
  status = feed.row(in_trouble: four_spreads).status
  if length >= 5 and feed.troubled_polls >= 2 {
    expect status is :astray(episode)
      and (episode.start, episode.end) == (feed.trouble_start(), feed.trouble_end())
  } else {
    expect status == :usual
  }
}

type Second = Int where 0 <= it < 60
type SlowPace = Int where 2 <= it <= 20
type Extras = Int where 1 <= it <= 70

test "however many extra readings a slower feed has within a minute, it's judged the same" (
  pace: SlowPace,
  second: Second,
  extras: Extras,
  seed: u64,
) {
  // The extras are cut to the minute or fall anywhere in it, with each poll or with half of them.
  (seconds, one_in) = (each(1, 60), each(1, 2))
  polls = List.filled_by(12, poll => 1m * pace * poll + 1s * second)
  plain = weekly_at(2, polls, (back, after) => {
    poll = after / (1m * pace)
    if back == 0 and poll == 9 { return none }
    usually_0(back, now: if poll is 1 | 5 | 6 | 7 { four_spreads } else { 0.0 })
  })

  var rng = random.new(seed), more = List<Reading>()
  for Reading { at, value } in plain {
    if rng.below(one_in) > 0 { continue }
    for _ in 0..extras {
      more.push(Reading { at: at.round_down(1m) + 1s * rng.below(seconds), value })
    }
  }

  setup = setup_for(shift_of(13m * pace))
  alone = row_of(plain, setup)
  both = row_of((plain + more).sorted_by(taken => taken.at), setup)
  expect both.judged.cells == alone.judged.cells
  expect both.episodes == alone.episodes
}

type FastPace = Int where 1 <= it <= 59

test "however fast a feed is read, a minute that lost its readings is a gap" (
  pace: FastPace,
  second: Second,
  lost: Pace,
) {
  polls = List.filled_by(1200 / pace, poll => 1s * (poll * pace - second))
  readings = weekly_at(2, polls, (back, after) => {
    if back == 0 and after / 1m == lost { none } else { 1.0 }
  })

  expect row_of(readings, setup_for(shift_of(15m))).judged.cells
    == cells_of("{"0".repeat(lost)}.{"0".repeat(14 - lost)}")
}

type AnyPace = Int where 2 <= it <= 60
type Phases = List<Second> where 3 <= it.size <= 9

// A poller reads every `pace` minutes. It has a phase in the shift, and one in each earlier week.
data Poller { pace: AnyPace, phases: Phases }

fn Poller.row(self, value: fn(Int, Int) -> Int) -> Row {
  offsets = List.filled_by(660, i => 1m * (i - 300)).flat_map(start => [start, start + 9s])
  readings = weekly_at(@phases.size - 1, offsets, (back, after) => {
    minute = after.round_down(1m) / 1m
    if (minute - @phases[back]) % @pace == 0 { F64(value(back, minute)) } else { none }
  })

  row_of(readings, setup_for(shift_of(1h)))
}

test "however polls move, a metric that rises or falls as it always does has no departure" (
  drawn: Poller,
  restart: u8,
  step_at: Second,
  change: i8,
) {
  // In the second, the poller restarted just once.
  since = 1 + Int(restart) % drawn.phases.size
  once = List.filled_by(drawn.phases.size, back => drawn.phases[Int(back >= since)])
  (poller, slope) = (each(drawn, Poller { ..drawn, phases: once }), each(0, 1))
  row = poller.row((_, minute) => Int(change) * (slope * minute + 100 * Int(minute >= step_at)))
  expect row.judged.cells == cells_of("0".repeat(60))
}

test "a reading has one departure for as long as it stands" (poller: Poller, seed: u64) {
  var rng = random.new(seed)
  cells = poller.row((_, minute) => minute + rng.below(200)).judged.cells
  for minute in 1..60 {
    if (minute - poller.phases[0]) % poller.pace != 0 { expect cells[minute] == cells[minute - 1] }
  }
}

test "however polls move, a reading beyond the polls on both sides is a departure" (
  poller: Poller,
) {
  side = each(-1, 1)
  row = poller.row((back, minute) => minute + if back == 0 { side * 9 * poller.pace } else { 0 })
  expect row.judged.cells.all(cell => cell is :measured(amount) and side * amount > 300)
}
