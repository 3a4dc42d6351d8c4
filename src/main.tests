// The command's options, its files and its refusals.
import server/scenarios { CommandResult, check_all_or_nothing, read_file, run_command, write_file }
import ./command {
  about_50, captions_of, feed, hour, lines_of, minutes, outline, page_of, printed_by, refused,
  with_tool,
}
import ./helpers { cells_of, six_am, weekly }
import ./metrics { Reading }
import ./scale { Cell }
import ./viewer { View }

test "the incidents and the weeks decide what's usual" with scenarios {
  with_tool(() => {
    expect outline("draw in.csv {hour}")
      == "disk cpu queue: 1 can’t be fully judged, 2 ran as usual"
    expect outline("draw in.csv {hour} --incidents incidents.csv")
      == "queue disk cpu: 1 went astray alone, 1 can’t be fully judged, 1 ran as usual"
    expect outline("draw in.csv {hour} --incidents incidents.csv --weeks 2")
      == "cpu disk queue: 3 can’t be fully judged"
  })
}

// New York's clocks went back the day before this shift, so each earlier 09:00 was 13:00 in UTC,
// and this one is 14:00. Either incident would move the median if it were let in.
test "every file's incidents are left out, and all times follow the zone" with scenarios {
  with_tool(() => {
    var csv = "time,logins\n2026-11-02T09:00,900\n"
    for (day, value) in [("05", 10), ("12", 900), ("19", 12), ("26", 900)] {
      csv.add("2026-10-{day}T09:00,{value}\n2026-10-{day}T10:00,5\n")
    }

    write_file("logins.csv", csv)
    for day in ["12", "26"] {
      write_file("./{day}.csv", "start,end\n2026-10-{day}T09:00,2026-10-{day}T09:30\n")
    }

    period = "--from 2026-11-02T09:00 --to 2026-11-02T09:01 --zone America/New_York"
    view = printed_by("draw logins.csv {period} --incidents 12.csv --incidents 26.csv")
    expect ["From", "Read", "Usual"].map(title => view.caption("logins", title))
      == ["by 09:00", "900", "11"]
  })
}

test "with two files' incidents left out, their repeat is astray" with scenarios {
  db = feed("db", -10, 60, pace: 5, weeks: 8, value: (back, minute) => {
    is_bad = back % 2 == 1 or (back == 0 and 20 <= minute < 40)
    if is_bad { 90.0 } else { [50.0, 48.0, 49.0, 51.0, 52.0][back / 2] }
  })

  files = [["11-19", "12-03"], ["12-31", "12-17"]].map(days => {
    "start,end\n{days.map(day => "2026-{day}T05:50,2026-{day}T06:55\n").join("")}"
  })

  view = page_of([db], listed: [files[0], files[1]])
  expect view.contents() == ["1 went astray alone", "db"]
  expect captions_of(view, "db") == "06:20|+10.8|90|50|back to usual"
}

test "it learns from eight weeks unless it's told otherwise" with scenarios {
  with_tool(() => {
    weeks = List.filled_by(12, back => "{six_am() - 168h * back},{back}\n")
    write_file("age.csv", "time,age\n{weeks.join("")}")
    expect printed_by("draw age.csv {hour}").caption("age", "Usual") == "4.5"
    expect printed_by("draw age.csv {hour} --weeks 99").caption("age", "Usual") == "6"
  })
}

test "the page is in the zone's time" with scenarios {
  with_tool(() => {
    expect run_command("draw in.csv {hour} --zone Asia/Tokyo").stdout.contains("06:00 JST")
  })
}

test "each metric of each file is on the page once" with scenarios {
  with_tool(() => {
    write_file("more.csv", "time,metric,value\n2027-01-07T06:00,disk,5\n2027-01-07T06:00,fan,\n")
    for files in ["in.csv more.csv empty.csv", "empty.csv more.csv in.csv"] {
      expect outline("draw {files} {hour}")
        == "fan cpu disk queue: 1 can’t be fully judged, 3 ran as usual"
    }
  })
}

test "the saved page is the printed one" with scenarios {
  with_tool(() => {
    expect run_command("draw in.csv {hour} -o page.svg") == CommandResult {}
    expect read_file("page.svg") == run_command("draw in.csv in.csv {hour}").stdout
  })
}

test "whatever fails, a page is saved whole or not at all" with scenarios {
  with_tool(() => check_all_or_nothing("draw in.csv {hour} -o page.svg"))
}

test "bad input is refused, with the reason" with scenarios {
  with_tool(() => {
    expect run_command("draw in.csv bad.csv {hour}")
      == refused("bad.csv, line 2: cpu is \"high\", which isn't a number from -1e100 to 1e100")
    expect run_command("draw in.csv {hour} --incidents in.csv")
      == refused("in.csv, line 1: the first columns have to be named start and end")
    expect run_command("draw empty.csv {hour}") == refused("the files name no metrics")
    expect run_command("draw in.csv {hour} -o in.csv") == refused("--out is one of the inputs")
    expect run_command("draw in.csv {hour} --incidents incidents.csv -o incidents.csv")
      == refused("--out is one of the inputs")
    expect run_command("draw in.csv {hour} --zone Mars")
      == refused("--zone isn't a name such as Europe/London")
    expect run_command("draw in.csv --from dawn --to dusk")
      == refused("--from isn't a time such as 2027-01-07T06:00")
    expect run_command("draw in.csv --from 2027-01-07T22:00 --to 2027-01-07T06:00")
      == refused("a shift has to end after it starts")
    expect run_command("draw in.csv {hour} --weeks 1").exit_code == 2
    expect run_command("draw in.csv {hour} --incidents x")
      == CommandResult { exit_code: 1, stderr: "horizon: \"x\": no such file or folder\n" }
  })
}

test "a time that came twice is refused, with its file and line" with scenarios {
  with_tool(() => {
    write_file("r.csv", "time,db\n2026-10-25T00:30,50\n2026-10-25T01:30,50\n")
    period = "--from 2026-10-25T06:00 --to 2026-10-25T07:00 --zone Europe/London"
    reason = "came twice as the clocks went back, so it needs an offset such as +01:00"
    expect run_command("draw r.csv {period} -o page.svg")
      == refused("r.csv, line 3: \"2026-10-25T01:30\" {reason}")
    expect read_file("page.svg") is none
  })
}

// The page for metrics m0, m1 and so on that make these departures.
fn page_showing(planted: [List<Cell>]) -> View {
  feeds = List.filled_by(planted.size, i => lines_of("m{i}", readings_for(planted[i], i)))
  page_of(feeds, minutes(0, planted[0].size))
}

// Each `number` has units of its own, and a level that changes by the minute.
fn readings_for(cells: [Cell], number: Int) -> List<Reading> {
  unit = 10.0.powi(3 * (number % 4) - 3)
  weekly(2, -60, cells.size, (back, minute) => {
    // The hour before the shift sets the polling interval.
    if minute < 0 {
      return if back == 0 { 1e6 * unit } else { none }
    }

    // The two earlier weeks are 2 apart, which makes the spread 2 × 1.4826.
    change = match (back, cells[minute]) {
      (0, :no_reading) | (1, :no_baseline) => return none
      (0, :measured(amount)) => F64(amount) / 100.0 * 2.9652
      else => [0.0, 1.0, -1.0][back]
    }

    (F64(50 + 7 * minute + number) + change) * unit
  })
}

// The deepest shade fills its row at 12 spreads.
fn as_far_as_shown(cells: [Cell]) -> List<Cell> {
  cells.map(cell => if cell is :measured(amount) {
    Cell.measured(amount.clamp(-1200, 1200))
  } else {
    cell
  })
}

// A row of every kind, out of order, with gaps in those that went astray too.
fn eventful() -> List<List<Cell>> {
  [
    "000000000000000000000000",
    "0123000..000??0000000v00",
    "000007999..9900000000000",
    "0000000000000000000vvvvv",
    "........................",
    "004444444?44000000000000",
    "????????????????????????",
    "012100000000000000001210",
    "00000000000000007000000.",
  ].map(sketch => cells_of(sketch))
}

test "beside each name are that metric's own shades and gaps" with scenarios {
  view = page_showing(eventful())
  for i, cells in eventful() { expect view.cells("m{i}", cells.size) == cells }
}

test "from the top down, the page has each group with its earliest mover first" with scenarios {
  view = page_showing(eventful())
  expect view.flaws() == []
  expect view.contents() == [
    "2 went astray together",
    "| m5",
    "| m2",
    "2 went astray separately",
    "m8",
    "m3",
    "3 can’t be fully judged",
    "m4",
    "m6",
    "m1",
    "2 ran as usual",
    "m0",
    "m7",
  ]
}

test "a row's pointer, its From and the axis agree on when its trouble began" with scenarios {
  view = page_showing(eventful())
  for (name, minute) in [("m5", 2), ("m2", 5), ("m8", 16), ("m3", 19)] {
    expect view.pointer(name) == F64(minute) / 24.0
    expect view.caption(name, "From") == "06:{minute.zero_pad(2)}"
    expect view.axis(name) == [0, 5, 10, 15, 20].map(at => (F64(at) / 24.0, "06:{at.zero_pad(2)}"))
  }

  expect ["m4", "m6", "m1", "m0"].all(name => view.pointer(name) is none)
  expect ["m4", "m1", "m0"].map(name => view.caption(name, "From")) == ["by 06:00", "06:07", ""]
}

test "a row's other captions are under their own titles" with scenarios {
  view = page_showing(eventful())
  titles = ["Peak", "Read", "Usual", "At the end"]
  expect titles.map(title => view.caption("m8", title)) == ["+7.0", "0.191", "0.17", "no reading"]
  expect titles.map(title => view.caption("m4", title)) == ["", "", "", "no reading"]
  expect ["m5", "m3", "m6", "m0"].map(name => view.caption(name, "At the end"))
    == ["back to usual", "still astray", "no baseline", ""]
  expect Set.of(view.labels.filter(label => label.class == "alert").map(label => label.words))
    == Set.of(["still astray", "no reading", "no baseline"])
}

// These are mostly within the shades, as a generated Cell seldom is.
type Shade = Int where -1300 <= it <= 1300
type Planted = shaded(Shade) | other(Cell)
type Plan = List<[Planted; 12]> where 1 <= it.size <= 5

fn cells_in(plan: Plan) -> List<List<Cell>> {
  plan.map(row => {
    row.map(minute => match minute {
      :shaded(amount) => Cell.measured(amount)
      :other(cell) => cell
    })
  })
}

test "any departures and gaps can be read back from the page by its key" (plan: Plan)
    with scenarios {
  planted = cells_in(plan)
  view = page_showing(planted)
  expect view.flaws() == []
  for i, cells in planted {
    expect view.cells("m{i}", cells.size) == as_far_as_shown(cells)
  }
}

test "a cause that moved before the shift is above its effect, even in an incident" with scenarios {
  cause = about_50("cause", [(-40, 30, 80.0)], from: -60)
  effect = about_50("effect", [(-10, 30, 95.0)], from: -60)
  view = page_of([cause, effect], listed: ["start,end\n{each("", "2027-01-07T05:15,\n")}"])
  expect view.contents() == ["2 went astray together", "| cause", "| effect"]
  expect ["cause", "effect"].map(name => view.caption(name, "From")) == ["05:20", "05:50"]
  expect ["cause", "effect"].all(name => view.pointer(name) == 0.0)
}

test "trouble is followed back to the day before, as far as 12 hours or a gap" with scenarios {
  // The shift is from midnight to two, and the feeds begin at half past nine on Wednesday.
  older = about_50("old", [(-1200, -300, 80.0)], from: -1230, to: -240, pace: 15)
  late =
    about_50("late", [(-1230, -390, none), (-390, -300, 95.0)], from: -1230, to: -240, pace: 15)
  view = page_of([older, late], minutes(-360, -240))
  expect view.contents() == ["2 went astray together", "| old", "| late"]
  expect ["old", "late"].map(name => view.caption(name, "From")) == ["by Wed 12:00", "by Wed 23:30"]
}

test "Read and Usual have enough figures to differ" with scenarios {
  uptime = feed("uptime", 0, 30, (back, minute) => {
    if back == 0 and 10 <= minute < 20 {
      99.96
    } else {
      [99.99, 99.988, 99.989, 99.991, 99.992][back]
    }
  })

  bytes = feed("bytes", 0, 30, (back, minute) => {
    1_204_000.0
      + if back == 0 and 10 <= minute < 20 {
        -3000.0
      } else {
        [0.0, -200.0, -100.0, 100.0, 200.0][back]
      }
  })

  view = page_of([uptime, bytes], minutes(0, 30))
  expect ["Read", "Usual"].map(title => view.caption("uptime", title)) == ["99.96", "99.99"]
  expect ["Read", "Usual"].map(title => view.caption("bytes", title)) == ["1.201M", "1.204M"]
}

test "one mild minute long after an episode isn't still astray" with scenarios {
  spells = [
    ("db", 30, 70, 119),
    ("queue", 31, 70, 117),
    ("cards", 32, 104, 119),
    ("web", 33, 103, 119),
  ]
  feeds = spells.map(((name, start, end, mild)) => {
    about_50(name, [(start, end, 90.0), (mild, mild + 1, 65.0)], from: -30, to: 150)
  })

  view = page_of(feeds, minutes(0, 120))
  expect ["db", "web", "queue", "cards"].map(name => view.caption(name, "At the end"))
    == ["just moved", "just moved", "back to usual", "still astray"]
}

type Lull = Int where 9 <= it <= 18

test "a metric is still astray only if it counts near the end, within a lull of its episode" (
  lull: Lull,
  closing: [Bool; 5],
) with scenarios {
  // The closing minutes are too few for an episode. Neither a gap nor a mild minute is calm, and
  // nor does the mild one begin a new lull.
  mild = closing.map(is_mild => if is_mild { "4" } else { "0" }).join("").replace("44444", "44044")
  view = page_showing([cells_of("9000{each("", "...", "4")}{"0".repeat(lull - 3)}{mild}")])
  expect view.caption("m0", "At the end")
    == if mild.find('4') is some(calm) and lull + calm <= 15 {
      "still astray"
    } else if mild.ends_with("4") {
      "just moved"
    } else {
      "back to usual"
    }
}

test "a chain of faults is one group, but for a metric whose worse episode came later"
    with scenarios {
  feeds = [
    about_50("san", [(5, 20, 70.0)]),
    about_50("db", [(15, 35, 90.0)]),
    about_50("cards", [(30, 45, 90.0)]),
    about_50("web", [(6, 12, 70.0), (50, 60, 90.0)]),
  ]

  view = page_of(feeds)
  expect view.contents()
    == ["3 went astray together", "| san", "| db", "| cards", "1 went astray alone", "web"]
  expect ["san", "db", "cards", "web"].map(name => view.caption(name, "From"))
    == ["06:05", "06:15", "06:30", "06:50"]
}
