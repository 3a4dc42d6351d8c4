// The command: it reads the arguments and the files, and writes the page.
import cli
import io
import system
import time { Date }
import tzdata
import zone { Zone }
import ./incidents { Incident }
import ./lookback { Weeks }
import ./metrics { Collection, Metric }
import ./page
import ./rows { Setup }
import ./sample
import ./sections
import ./sheet { Mistake, Source }
import ./shift { Shift }
import ./times
import ./watch_list { WatchList }

// Draws a shift's metrics as horizon charts of their departures from the usual weekly pattern.
type Command =
  | draw(Draw)  // make the SVG page for a shift
  // print a made-up bank's CSV, where FILE is readings, incidents or watch
  | sample(file: SampleFile)

type SampleFile = readings | incidents | watch

data Draw {
  files: Files,  // CSV, with the columns time,metric,value, or time and one for each metric
  from: Text,  // when the shift starts, as in 2027-01-07T06:00
  to: Text,  // when it ends
  incidents: List<cli.File>,  // CSV, with the columns start,end: periods not to learn from
  watch: List<cli.File>,  // CSV, with a metric column and any of side,margin,minutes,low,high,note
  zone: Text = "UTC",  // whose clocks the week follows, as in Europe/London
  weeks: Weeks = 8,  // how many earlier weeks to learn from
  holidays: List<Date>,  // a date to judge as a Sunday, as in 2026-12-28
  out: cli.File?,  // save the page here instead of printing it
}

type Files = List<cli.File> where it.size > 0

Command is cli.Cli

Draw is cli.Cli {
  files as "FILE",
  from as "--from TIME",
  to as "--to TIME",
  zone as "--zone NAME",
  holidays as "--holiday DATE",
  out as "-o --out"
}

// What's wrong with the input, in words for the user, when no line of a file is at fault.
data Refusal { message: Text }

fn main() -> u8 {
  command = cli.read<Command>("horizon") catch e { return cli.report(e) }
  run(command) catch e {
    return match e {
      Refusal(refusal) => refuse(refusal.message)
      Mistake(mistake) => refuse("{mistake.place}: {mistake.message}")
      io.Error(problem) => io.report(1, "horizon: {problem}")
    }
  }

  0
}

fn refuse(message: Str) -> u8 { io.report(2, "horizon: {system.unquoted_line(message)}") }

fn run(command: Command) {
  match command {
    :draw(options) => draw(options)
    :sample(:readings) => io.write_stdout(sample.readings())
    :sample(:incidents) => io.write_stdout(sample.incidents())
    :sample(:watch) => io.write_stdout(sample.watch)
  }
}

fn draw(options: Draw) {
  // So what's claimed of `page.lay_out` holds of every page that's drawn.
  claim before page.draw(shown, drawn_by) {
    any page.lay_out(_, judged_by) returned found {
      identical(shown, found) and identical(drawn_by, judged_by)
    }
  }

  claim before page.lay_out(all, _) {
    every metric in all { metrics.is_in_order(metric.readings) }
  }

  // Nothing is dropped or changed between reading the files and laying them out.
  claim before page.lay_out(all, judged_by) {
    (any Collection.into_metrics(_) returned collected { identical(all, collected) })
      and (any read_setup(_) returned given { identical(judged_by, given) })
  }

  // Each metric that was read has one row, however many files name it.
  claim before page.draw(shown, _) {
    any Collection.into_metrics(_) returned all {
      every name: Text {
        sections.times_listed(shown, name) == Int(all.any(metric => metric.name == name))
      }
    }
  }

  if options.out is some(out) {
    for input in options.files + options.incidents + options.watch {
      if io.is_same_file(input.path(), out.path()) {
        fail Refusal { message: "--out is one of the inputs" }
      }
    }
  }

  setup = read_setup(options)
  all = read_metrics(options.files, setup)
  check_watch_list(setup.watch_list, all)
  svg = page.draw(page.lay_out(all, setup), setup)
  io.save_or_print(options.out?.path(), add => add(svg))
}

fn read_setup(options: Draw) -> Setup {
  local = tzdata.load(options.zone)
    else fail Refusal { message: "--zone isn't a name such as Europe/London" }
  (start, end) = (read_time("--from", options.from, local), read_time("--to", options.to, local))
  period = Shift.between(start, end) catch e { fail Refusal { message: e.message } }

  var listed = List<Incident>()
  for file in options.incidents { listed.append(incidents.parse(read_source(file), local)) }

  var watched = WatchList {}
  for file in options.watch {
    watched.entries.append(watch_list.parse(read_source(file)).entries)
  }

  Setup {
    shift: period,
    incidents: listed,
    weeks: options.weeks,
    local,
    holidays: Set.of(options.holidays),
    watch_list: watched,
  }
}

fn read_time(option: Str, text: Str, local: Zone) -> Moment {
  times.parse(text, local) catch e { fail Refusal { message: "{option} {e.message}" } }
}

fn read_metrics(files: [cli.File], setup: Setup) -> List<Metric> {
  var collection = Collection.new()
  for file in files { collection.add_file(read_source(file), setup.local) }

  // An empty page would say that nothing went astray.
  if collection.is_empty() { fail Refusal { message: "the files name no metrics" } }

  for entry in setup.watch_list.entries {
    if not entry.is_pattern() { collection.add_name(entry.name) }
  }

  collection.into_metrics()
}

// Reports what can only be seen to be wrong with the list once the metrics are known.
fn check_watch_list(list: WatchList, all: [Metric]) {
  for metric in all { list.check_limits(metric.name) }

  for entry in list.entries {
    if entry.is_pattern() and not all.any(metric => entry.matches(metric.name)) {
      warning = "{entry.place}: {entry.name} matches no metric"
      Log.line("horizon: warning: {system.unquoted_line(warning)}")
    }
  }
}

fn read_source(file: cli.File) -> Source {
  Source { name: file.text(), text: io.read_text(file.path()) }
}
