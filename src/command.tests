// What the tests use to run the real main on a simulated machine, and to read its page.
import server/scenarios { CommandResult, read_file, run_command, write_file }
import ./helpers { six_am, texts, weekly }
import ./main
import ./metrics { Reading }
import ./viewer { View }

pub const hour: Str = "--from 2027-01-07T06:00 --to 2027-01-07T07:00"

// The options for a shift from the minute `from` up to `to`, counted from six on Thursday.
pub fn minutes(from: Int, to: Int) -> Text {
  "--from {six_am() + 1m * from} --to {six_am() + 1m * to}"
}

// The queue was long last week, as it is in the shift, and the disk has stopped reporting.
const readings: Str = """
  time,queue,disk,cpu
  2026-12-17T06:00,1,5,9
  2026-12-24T06:00,1,5,9
  2026-12-31T06:00,80,5,9
  2027-01-07T06:00,80,,9
  """

pub fn with_tool(scene: fn()) {
  scenarios.run(
    main.main,
    autostart: false,
    files: [
      ("in.csv", readings),
      ("incidents.csv", "start,end\n2026-12-31T05:00,2026-12-31T07:00\n"),
      ("bad.csv", "time,cpu\n2027-01-07T06:00,high\n"),
      ("empty.csv", "time,metric,value\n"),
    ],
    scene,
  )
}

pub fn outline(command: Str) -> Text {
  svg = run_command(command).stdout
  "{texts(svg, "'name'").join(" ")}: {texts(svg, "'heading'").join(", ")}"
}

pub fn refused(message: Str) -> CommandResult {
  CommandResult { exit_code: 2, stderr: "horizon: {message}\n" }
}

pub fn printed_by(command: Str) -> View { View.of(run_command(command).stdout) }

// A metric's lines in a file of readings.
pub fn lines_of(name: Str, taken: [Reading]) -> Text {
  taken.map(reading => "{reading.at},{name},{reading.value}\n").join("")
}

// The lines of a metric whose readings are as `weekly` makes them.
pub fn feed(
  name: Str,
  from: Int,
  to: Int,
  value: fn(Int, Int) -> F64?,
  pace: Int = 1,
  weeks: Int = 4,
  phases: [Int] = [],
) -> Text {
  lines_of(name, weekly(weeks, from, to, value, pace, phases))
}

// It's just `level` now. Over four earlier weeks, that's its median, and its spread is 3.7.
pub fn about(level: Int, back: Int) -> F64 { F64(level + [0, -2, -1, 1, 2][back]) }

// A feed that's about 50, but for each spell's value from its start up to its end in this week.
pub fn about_50(
  name: Str,
  spells: [(Int, Int, F64?)],
  from: Int = 0,
  to: Int = 60,
  pace: Int = 1,
) -> Text {
  feed(name, from, to, pace: pace, value: (back, minute) => {
    spell = spells.first_where(((start, end, _)) => back == 0 and start <= minute < end)
      else return about(50, back)
    spell.2
  })
}

// A metric that's read every `pace` minutes from `start`, and has each value for so many minutes in
// turn.
pub fn spells_from(start: Moment, name: Str, spells: [(Int, Int)], pace: Int = 1) -> Text {
  values = spells.flat_map(((length, value)) => List.filled(length / pace, F64(value)))
  taken = List.filled_by(values.size, i => Reading { at: start + 1m * pace * i, value: values[i] })
  lines_of(name, taken)
}

// The page that's saved for these feeds, which has to be readable. `watch` and `listed` have the
// text of each watch list and each file of incidents.
pub fn page_of(feeds: [Text], options: Str = hour, watch: [Str] = [], listed: [Str] = []) -> View {
  var svg = ""
  scenarios.run(main.main, autostart: false, () => {
    var command = "draw r.csv {options} -o page.svg"
    write_file("r.csv", "time,metric,value\n{feeds.join("")}")
    for (option, files) in [("watch", watch), ("incidents", listed)] {
      for i, text in files {
        write_file("./{option}{i}.csv", text)
        command.add(" --{option} {option}{i}.csv")
      }
    }

    expect run_command(command) == CommandResult {}
    svg = read_file("page.svg") else panic("it was saved")
  })

  view = View.of(svg)
  expect view.flaws() == []
  view
}

pub fn captions_of(view: View, name: Str) -> Text {
  ["From", "Peak", "Read", "Usual", "At the end"].map(title => view.caption(name, title)).join("|")
}
