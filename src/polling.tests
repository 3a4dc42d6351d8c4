// A feed's pace decides how long a reading stands, and extra readings don't change that.
import random
import server/scenarios
import ./command { about, about_50, captions_of, feed, minutes, page_of }
import ./episodes { Episode }
import ./helpers {
  cells_of, earlier_weeks, reading, row_of, setup_for, shift_of, usual_by_minute, weekly, weekly_at,
}
import ./metrics { Reading, Value }
import ./rows { Row }

// With two earlier weeks, this metric's level is 0 and its spread is 2.9652.
fn usually_0(back: Int, now: F64 = 0.0) -> F64 { [now, 1.0, -1.0][back] }

const four_spreads = 11.8608

// An hour of a metric that's read every five minutes. It's 4 spreads up in its first `high`
// readings, and usual after that.
fn slow_metric(high: Int, weeks_of_data: Int = 2) -> Row {
  readings = weekly(weeks_of_data, 0, 60, pace: 5, value: (back, minute) => {
    usually_0(back, now: if minute < 5 * high { four_spreads } else { 0.0 })
  })

  row_of(readings, setup_for(shift_of(1h)))
}

test "a slow metric has no gaps between its readings, and one high reading isn't an episode" {
  expect slow_metric(1).judged.cells == cells_of("44444{"0".repeat(55)}")
  expect slow_metric(1).status == :usual
  expect slow_metric(2).status == :astray(Episode { start: 0, end: 10, weight: 4000 })
}

test "a new slow metric lacks a baseline, and not readings" {
  expect slow_metric(0, weeks_of_data: 0).judged.cells == cells_of("?".repeat(60))
}

// Four hours of a metric whose history has a reading every `before`.
fn after_history_of(before: Duration, during: [Reading]) -> Row {
  readings = earlier_weeks(2, 0, 241, (back, _) => usually_0(back), pace: before / 1m)
  row_of(readings + during, setup_for(shift_of(4h)))
}

test "an outage shows in a feed that's read every minute, though its history is hourly" {
  minutes = List.filled_by(240, minute => minute).filter(minute => not (100 <= minute < 180))
  row = after_history_of(1h, minutes.map(minute => reading(1m * minute, 0.0)))
  expect row.status == :incomplete(100)
}

test "an hour of high readings is an episode, though the history is hourly" {
  during = List.filled_by(240, i => reading(1m * i, if i < 60 { four_spreads } else { 0.0 }))
  expect after_history_of(1h, during).status is :astray(Episode { start: 0, end: 60, .. })
}

type Pace = Int where 1 <= it <= 10
type Few = Int where 0 <= it <= 2
type Slack = Int where 0 <= it <= 50

// A feed is read every `pace + slack` minutes until `slow_polls` into the shift, and then every
// `pace`. After six of those, it has trouble for `troubled_polls`.
data Feed { pace: Pace, slack: Slack, slow_polls: Few, troubled_polls: Slack }

fn Feed.slow_pace(self) -> Int { @pace + @slack }
fn Feed.quickens_at(self) -> Int { @slow_polls * @slow_pace() }
fn Feed.trouble_start(self) -> Int { @quickens_at() + 6 * @pace }
fn Feed.trouble_end(self) -> Int { min(@trouble_start() + @troubled_polls * @pace, 240) }

fn Feed.row(self, in_trouble: Value?) -> Row {
  var during = List<Reading>(), minute = 0
  while minute < 240 {
    polled: Value? = if @trouble_start() <= minute < @trouble_end() { in_trouble } else { 0.0 }
    if polled is some(value) { during.push(reading(1m * minute, value)) }
    minute += if minute < @quickens_at() { @slow_pace() } else { @pace }
  }

  after_history_of(1m * @slow_pace(), during)
}

test "however a feed speeds up, each lost reading leaves a gap, and no other does" (feed: Feed) {
  for minute, cell in feed.row(in_trouble: none).judged.cells {
    is_next_due = (minute + 1 - feed.trouble_start()) % feed.pace == 0
    if not (feed.trouble_start() <= minute < feed.trouble_end()) {
      expect cell == :measured(0)
    } else if is_next_due {
      expect cell == :no_reading
    }
  }
}

test "however a feed speeds up, two readings and five minutes make an episode" (feed: Feed) {
  length = feed.trouble_end() - feed.trouble_start()
  status = feed.row(in_trouble: four_spreads).status
  if length >= 5 and feed.troubled_polls >= 2 {
    expect status is :astray(episode)
      and (episode.start, episode.end) == (feed.trouble_start(), feed.trouble_end())
  } else {
    expect status == :usual
  }
}

test "an outage in an earlier week isn't filled in because the feed has since slowed" {
  var readings = earlier_weeks(2, 0, 10, (_, _) => 1.0)
  pace = 1m * each(2, 5, 60)
  for back in reverse 1..=60 { readings.push(reading(-pace * back, 1.0)) }
  usual = usual_by_minute(readings, setup_for(shift_of(1h)))
  expect usual.count(minute => minute is not none) == 10
}

test "a minute's mean stands, and a feed that changes pace is held to the faster" with scenarios {
  mean = about_50("mean", [(20, 30, 90.0)], from: -30, to: 65, pace: 5)
  retries = "2027-01-07T06:20:10,mean,50\n2027-01-07T06:25:10,mean,50\n"
  slowed = feed("slowed", -30, 65, (back, minute) => {
    is_fast = back > 0 or minute < 30
    if is_fast or minute % 5 == 0 { about(50, back) } else { none }
  })

  quickened = feed("quickened", -30, 65, (back, minute) => {
    is_fast = back == 0 and minute >= 0 and minute is not 41..=43
    if is_fast or minute % 5 == 0 { about(50, back) } else { none }
  })

  view = page_of([mean, retries, slowed, quickened])
  expect view.contents()
    == ["1 went astray alone", "mean", "2 can’t be fully judged", "slowed", "quickened"]
  expect captions_of(view, "mean") == "06:20|+5.4|70|50|back to usual"
  expect ["slowed", "quickened"].map(name => view.caption(name, "From")) == ["06:31", "06:41"]
}

type Second = Int where 0 <= it < 60
type SlowPace = Int where 2 <= it <= 20
type Extras = Int where 1 <= it <= 70

test "however many extra readings a slower feed has within a minute, it's judged the same" (
  pace: SlowPace,
  second: Second,
  extras: Extras,
  seed: u64,
) {
  // The extras are cut to the minute or fall anywhere in it, with each poll or with half of them.
  (seconds, one_in) = (each(1, 60), each(1, 2))
  polls = List.filled_by(12, poll => 1m * pace * poll + 1s * second)
  plain = weekly_at(2, polls, (back, after) => {
    poll = after / (1m * pace)
    if back == 0 and poll == 9 { return none }
    usually_0(back, now: if poll is 1 | 5 | 6 | 7 { four_spreads } else { 0.0 })
  })

  var rng = random.new(seed), more = List<Reading>()
  for Reading { at, value } in plain {
    if rng.below(one_in) > 0 { continue }
    for _ in 0..extras {
      more.push(Reading { at: at.round_down(1m) + 1s * rng.below(seconds), value })
    }
  }

  setup = setup_for(shift_of(13m * pace))
  alone = row_of(plain, setup)
  both = row_of((plain + more).sorted_by(taken => taken.at), setup)
  expect both.judged.cells == alone.judged.cells
  expect both.episodes == alone.episodes
}

test "a second export, with its times cut to the minute, changes nothing" with scenarios {
  cut = feed("ms", 60, 300, pace: 5, value: (back, minute) => match (back, minute) {
    (0, 180..=224) => 5000.0
    else => 100.0
  })

  (exact, watch) = (cut.replace(":00.000Z", ":07Z"), "metric,minutes\nms,10\n")
  view = page_of([exact, cut], minutes(120, 240), watch: [watch])
  expect view.contents() == ["1 went astray alone", "ms"]
  expect view.caption("ms", "From") == "09:00"
  expect view.cells("ms", 120).all(cell => cell is :measured(_))
  for alone in [exact, cut] {
    expect page_of([alone], minutes(120, 240), watch: [watch]) == view
  }
}

test "sixty readings to a timestamp have a baseline" with scenarios {
  feeds = List.filled_by(60, second => {
    feed(
      "ms",
      0,
      4,
      (back, minute) => F64(second + if back == 0 and minute >= 2 { 5000 } else { 20 }),
    )
  })

  expect captions_of(page_of(feeds, minutes(0, 4)), "ms")
    == "06:02|+off scale|5.03k|49.5|still astray"
}

type FastPace = Int where 1 <= it <= 59

test "however fast a feed is read, a minute that lost its readings is a gap" (
  pace: FastPace,
  second: Second,
  lost: Pace,
) {
  polls = List.filled_by(1200 / pace, poll => 1s * (poll * pace - second))
  readings = weekly_at(2, polls, (back, after) => {
    if back == 0 and after / 1m == lost { none } else { 1.0 }
  })

  expect row_of(readings, setup_for(shift_of(15m))).judged.cells
    == cells_of("{"0".repeat(lost)}.{"0".repeat(14 - lost)}")
}
