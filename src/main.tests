// These tests run the real main on a simulated machine.
import server/scenarios { CommandResult, check_all_or_nothing, read_file, run_command }
import ./helpers { texts }

// The queue was long last week, as it is in the shift, and the disk has stopped reporting.
const readings: Str = """
  time,queue,disk,cpu
  2026-12-17T06:00,1,5,9
  2026-12-24T06:00,1,5,9
  2026-12-31T06:00,80,5,9
  2027-01-07T06:00,80,,9
  """

const hour: Str = "--from 2027-01-07T06:00 --to 2027-01-07T07:00"

fn with_tool(scene: fn()) {
  scenarios.run(
    main,
    autostart: false,
    files: [
      ("in.csv", readings),
      ("incidents.csv", "start,end\n2026-12-31T05:00,2026-12-31T07:00\n"),
      ("bad.csv", "time,cpu\n2027-01-07T06:00,high\n"),
      ("empty.csv", "time,metric,value\n"),
    ],
    scene,
  )
}

fn outline(command: Str) -> Text {
  svg = run_command(command).stdout
  "{texts(svg, "'name'").join(" ")}: {texts(svg, "'heading'").join(", ")}"
}

fn refused(message: Str) -> CommandResult {
  CommandResult { exit_code: 2, stderr: "horizon: {message}\n" }
}

test "the incidents and the weeks decide what's usual" with scenarios {
  with_tool(() => {
    expect outline("draw in.csv {hour}")
      == "disk cpu queue: 1 can’t be fully judged, 2 ran as usual"
    expect outline("draw in.csv {hour} --incidents incidents.csv")
      == "queue disk cpu: 1 went astray alone, 1 can’t be fully judged, 1 ran as usual"
    expect outline("draw in.csv {hour} --incidents incidents.csv --weeks 2")
      == "cpu disk queue: 3 can’t be fully judged"
  })
}

test "the page is in the zone's time" with scenarios {
  with_tool(() => {
    expect run_command("draw in.csv {hour} --zone Asia/Tokyo").stdout.contains("06:00 JST")
  })
}

test "the saved page is the printed one" with scenarios {
  with_tool(() => {
    expect run_command("draw in.csv {hour} -o page.svg") == CommandResult {}
    expect read_file("page.svg") == run_command("draw in.csv in.csv {hour}").stdout
  })
}

test "whatever fails, a page is saved whole or not at all" with scenarios {
  with_tool(() => check_all_or_nothing("draw in.csv {hour} -o page.svg"))
}

test "bad input is refused, with the reason" with scenarios {
  with_tool(() => {
    expect run_command("draw in.csv bad.csv {hour}")
      == refused("bad.csv, line 2: cpu is \"high\", which isn't a number from -1e100 to 1e100")
    expect run_command("draw in.csv {hour} --incidents in.csv")
      == refused("in.csv, line 1: the first columns have to be named start and end")
    expect run_command("draw empty.csv {hour}") == refused("the files name no metrics")
    expect run_command("draw in.csv {hour} -o in.csv") == refused("--out is one of the inputs")
    expect run_command("draw in.csv {hour} --zone Mars")
      == refused("--zone isn't a name such as Europe/London")
    expect run_command("draw in.csv --from dawn --to dusk")
      == refused("--from isn't a time such as 2027-01-07T06:00")
    expect run_command("draw in.csv --from 2027-01-07T22:00 --to 2027-01-07T06:00")
      == refused("a shift has to end after it starts")
    expect run_command("draw in.csv {hour} --weeks 1").exit_code == 2
    expect run_command("draw in.csv {hour} --incidents x")
      == CommandResult { exit_code: 1, stderr: "horizon: \"x\": no such file or folder\n" }
  })
}
