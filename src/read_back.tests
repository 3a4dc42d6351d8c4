// What's planted in the readings can be read back from the saved page.
import server/scenarios
import ./command { about_50, feed, lines_of, minutes, page_of }
import ./helpers { cells_of, weekly }
import ./metrics { Reading }
import ./scale { Cell }
import ./viewer { View }

// The page for metrics m0, m1 and so on that make these departures.
fn page_showing(planted: [List<Cell>]) -> View {
  feeds = List.filled_by(planted.size, i => lines_of("m{i}", readings_for(planted[i], i)))
  page_of(feeds, minutes(0, planted[0].size))
}

// Each `number` has units of its own, and a level that changes by the minute.
fn readings_for(cells: [Cell], number: Int) -> List<Reading> {
  unit = 10.0.powi(3 * (number % 4) - 3)
  weekly(2, -60, cells.size, (back, minute) => {
    // The hour before the shift sets the polling interval.
    if minute < 0 {
      return if back == 0 { 1e6 * unit } else { none }
    }

    // The two earlier weeks are 2 apart, which makes the spread 2 × 1.4826.
    change = match (back, cells[minute]) {
      (0, :no_reading) | (1, :no_baseline) => return none
      (0, :measured(amount)) => F64(amount) / 100.0 * 2.9652
      else => [0.0, 1.0, -1.0][back]
    }

    (F64(50 + 7 * minute + number) + change) * unit
  })
}

// A row of every kind, out of order, with gaps in those that went astray too.
fn eventful() -> List<List<Cell>> {
  [
    "000000000000000000000000",
    "0123000..000??0000000v00",
    "000007999..9900000000000",
    "0000000000000000000vvvvv",
    "........................",
    "004444444?44000000000000",
    "????????????????????????",
    "012100000000000000001210",
    "00000000000000007000000.",
  ].map(sketch => cells_of(sketch))
}

test "beside each name are that metric's own shades and gaps" with scenarios {
  view = page_showing(eventful())
  for i, cells in eventful() { expect view.cells("m{i}", cells.size) == cells }
}

test "from the top down, the page has each group with its earliest mover first" with scenarios {
  view = page_showing(eventful())
  expect view.flaws() == []
  expect view.contents() == [
    "2 went astray together",
    "| m5",
    "| m2",
    "2 went astray separately",
    "m8",
    "m3",
    "3 can’t be fully judged",
    "m4",
    "m6",
    "m1",
    "2 ran as usual",
    "m0",
    "m7",
  ]
}

test "a row's pointer, its From and the axis agree on when its trouble began" with scenarios {
  view = page_showing(eventful())
  for (name, minute) in [("m5", 2), ("m2", 5), ("m8", 16), ("m3", 19)] {
    expect view.pointer(name) == F64(minute) / 24.0
    expect view.caption(name, "From") == "06:{minute.zero_pad(2)}"
    expect view.axis(name) == [0, 5, 10, 15, 20].map(at => (F64(at) / 24.0, "06:{at.zero_pad(2)}"))
  }

  expect ["m4", "m6", "m1", "m0"].all(name => view.pointer(name) is none)
  expect ["m4", "m1", "m0"].map(name => view.caption(name, "From")) == ["by 06:00", "06:07", ""]
}

test "a row's other captions are under their own titles" with scenarios {
  view = page_showing(eventful())
  titles = ["Peak", "Read", "Usual", "At the end"]
  expect titles.map(title => view.caption("m8", title)) == ["+7.0", "0.191", "0.17", "no reading"]
  expect titles.map(title => view.caption("m4", title)) == ["", "", "", "no reading"]
  expect ["m5", "m3", "m6", "m0"].map(name => view.caption(name, "At the end"))
    == ["back to usual", "still astray", "no baseline", ""]
  expect Set.of(view.labels.filter(label => label.class == "alert").map(label => label.words))
    == Set.of(["still astray", "no reading", "no baseline"])
}

test "Read and Usual have enough figures to differ" with scenarios {
  uptime = feed("uptime", 0, 30, (back, minute) => {
    if back == 0 and 10 <= minute < 20 {
      99.96
    } else {
      [99.99, 99.988, 99.989, 99.991, 99.992][back]
    }
  })

  bytes = feed("bytes", 0, 30, (back, minute) => {
    1_204_000.0
      + if back == 0 and 10 <= minute < 20 {
        -3000.0
      } else {
        [0.0, -200.0, -100.0, 100.0, 200.0][back]
      }
  })

  view = page_of([uptime, bytes], minutes(0, 30))
  expect ["Read", "Usual"].map(title => view.caption("uptime", title)) == ["99.96", "99.99"]
  expect ["Read", "Usual"].map(title => view.caption("bytes", title)) == ["1.201M", "1.204M"]
}

// These are mostly within the shades, as a generated Cell seldom is.
type Shade = Int where -1300 <= it <= 1300
type Planted = shaded(Shade) | other(Cell)
type Plan = List<[Planted; 12]> where 1 <= it.size <= 5

fn cells_in(plan: Plan) -> List<List<Cell>> {
  plan.map(row => {
    row.map(minute => match minute {
      :shaded(amount) => Cell.measured(amount)
      :other(cell) => cell
    })
  })
}

// The deepest shade fills its row at 12 spreads.
fn as_far_as_shown(cells: [Cell]) -> List<Cell> {
  cells.map(cell => if cell is :measured(amount) {
    Cell.measured(amount.clamp(-1200, 1200))
  } else {
    cell
  })
}

test "any departures and gaps can be read back from the page by its key" (plan: Plan)
    with scenarios {
  planted = cells_in(plan)
  view = page_showing(planted)
  expect view.flaws() == []
  for i, cells in planted {
    expect view.cells("m{i}", cells.size) == as_far_as_shown(cells)
  }
}

test "one mild minute long after an episode isn't still astray" with scenarios {
  spells = [
    ("db", 30, 70, 119),
    ("queue", 31, 70, 117),
    ("cards", 32, 104, 119),
    ("web", 33, 103, 119),
  ]
  feeds = spells.map(((name, start, end, mild)) => {
    about_50(name, [(start, end, 90.0), (mild, mild + 1, 65.0)], from: -30, to: 150)
  })

  view = page_of(feeds, minutes(0, 120))
  expect ["db", "web", "queue", "cards"].map(name => view.caption(name, "At the end"))
    == ["just moved", "just moved", "back to usual", "still astray"]
}

type Lull = Int where 9 <= it <= 18

test "a metric is still astray only if it counts near the end, within a lull of its episode" (
  lull: Lull,
  closing: [Bool; 5],
) with scenarios {
  // The closing minutes are too few for an episode. Neither a gap nor a mild minute is calm, and
  // nor does the mild one begin a new lull.
  mild = closing.map(is_mild => if is_mild { "4" } else { "0" }).join("").replace("44444", "44044")
  view = page_showing([cells_of("9000{each("", "...", "4")}{"0".repeat(lull - 3)}{mild}")])
  expect view.caption("m0", "At the end")
    == if mild.find('4') is some(calm) and lull + calm <= 15 {
      "still astray"
    } else if mild.ends_with("4") {
      "just moved"
    } else {
      "back to usual"
    }
}
