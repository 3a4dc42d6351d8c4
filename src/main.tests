// The command's options, its files and its refusals.
import server/scenarios { CommandResult, check_all_or_nothing, read_file, run_command, write_file }
import ./command { captions_of, feed, hour, outline, page_of, printed_by, refused, with_tool }
import ./helpers { six_am }

test "the incidents and the weeks decide what's usual" with scenarios {
  with_tool(() => {
    expect outline("draw in.csv {hour}")
      == "disk cpu queue: 1 can’t be fully judged, 2 ran as usual"
    expect outline("draw in.csv {hour} --incidents incidents.csv")
      == "queue disk cpu: 1 went astray alone, 1 can’t be fully judged, 1 ran as usual"
    expect outline("draw in.csv {hour} --incidents incidents.csv --weeks 2")
      == "cpu disk queue: 3 can’t be fully judged"
  })
}

// New York's clocks went back the day before this shift, so each earlier 09:00 was 13:00 in UTC,
// and this one is 14:00. Either incident would move the median if it were let in.
test "every file's incidents are left out, and all times follow the zone" with scenarios {
  with_tool(() => {
    var csv = "time,logins\n2026-11-02T09:00,900\n"
    for (day, value) in [("05", 10), ("12", 900), ("19", 12), ("26", 900)] {
      csv.add("2026-10-{day}T09:00,{value}\n2026-10-{day}T10:00,5\n")
    }

    write_file("logins.csv", csv)
    for day in ["12", "26"] {
      write_file("./{day}.csv", "start,end\n2026-10-{day}T09:00,2026-10-{day}T09:30\n")
    }

    period = "--from 2026-11-02T09:00 --to 2026-11-02T09:01 --zone America/New_York"
    view = printed_by("draw logins.csv {period} --incidents 12.csv --incidents 26.csv")
    expect ["From", "Read", "Usual"].map(title => view.caption("logins", title))
      == ["by 09:00", "900", "11"]
  })
}

test "with two files' incidents left out, their repeat is astray" with scenarios {
  db = feed("db", -10, 60, pace: 5, weeks: 8, value: (back, minute) => {
    is_bad = back % 2 == 1 or (back == 0 and 20 <= minute < 40)
    if is_bad { 90.0 } else { [50.0, 48.0, 49.0, 51.0, 52.0][back / 2] }
  })

  files = [["11-19", "12-03"], ["12-31", "12-17"]].map(days => {
    "start,end\n{days.map(day => "2026-{day}T05:50,2026-{day}T06:55\n").join("")}"
  })

  view = page_of([db], listed: [files[0], files[1]])
  expect view.contents() == ["1 went astray alone", "db"]
  expect captions_of(view, "db") == "06:20|+10.8|90|50|back to usual"
}

test "it learns from eight weeks unless it's told otherwise" with scenarios {
  with_tool(() => {
    weeks = List.filled_by(12, back => "{six_am() - 168h * back},{back}\n")
    write_file("age.csv", "time,age\n{weeks.join("")}")
    expect printed_by("draw age.csv {hour}").caption("age", "Usual") == "4.5"
    expect printed_by("draw age.csv {hour} --weeks 99").caption("age", "Usual") == "6"
  })
}

test "the page is in the zone's time" with scenarios {
  with_tool(() => {
    expect run_command("draw in.csv {hour} --zone Asia/Tokyo").stdout.contains("06:00 JST")
  })
}

test "each metric of each file is on the page once" with scenarios {
  with_tool(() => {
    write_file("more.csv", "time,metric,value\n2027-01-07T06:00,disk,5\n2027-01-07T06:00,fan,\n")
    for files in ["in.csv more.csv empty.csv", "empty.csv more.csv in.csv"] {
      expect outline("draw {files} {hour}")
        == "fan cpu disk queue: 1 can’t be fully judged, 3 ran as usual"
    }
  })
}

test "the saved page is the printed one" with scenarios {
  with_tool(() => {
    expect run_command("draw in.csv {hour} -o page.svg") == CommandResult {}
    expect read_file("page.svg") == run_command("draw in.csv in.csv {hour}").stdout
  })
}

test "whatever fails, a page is saved whole or not at all" with scenarios {
  with_tool(() => check_all_or_nothing("draw in.csv {hour} -o page.svg"))
}

test "bad input is refused, with the reason" with scenarios {
  with_tool(() => {
    expect run_command("draw in.csv bad.csv {hour}")
      == refused("bad.csv, line 2: cpu is \"high\", which isn't a number from -1e100 to 1e100")
    expect run_command("draw in.csv {hour} --incidents in.csv")
      == refused("in.csv, line 1: the first columns have to be named start and end")
    expect run_command("draw empty.csv {hour}") == refused("the files name no metrics")
    expect run_command("draw in.csv {hour} -o in.csv") == refused("--out is one of the inputs")
    expect run_command("draw in.csv {hour} --incidents incidents.csv -o incidents.csv")
      == refused("--out is one of the inputs")
    expect run_command("draw in.csv {hour} --zone Mars")
      == refused("--zone isn't a name such as Europe/London")
    expect run_command("draw in.csv --from dawn --to dusk")
      == refused("--from isn't a time such as 2027-01-07T06:00")
    expect run_command("draw in.csv --from 2027-01-07T22:00 --to 2027-01-07T06:00")
      == refused("a shift has to end after it starts")
    expect run_command("draw in.csv {hour} --weeks 1").exit_code == 2
    expect run_command("draw in.csv {hour} --incidents x")
      == CommandResult { exit_code: 1, stderr: "horizon: \"x\": no such file or folder\n" }
  })
}

test "a time that came twice is refused, with its file and line" with scenarios {
  with_tool(() => {
    write_file("r.csv", "time,db\n2026-10-25T00:30,50\n2026-10-25T01:30,50\n")
    period = "--from 2026-10-25T06:00 --to 2026-10-25T07:00 --zone Europe/London"
    reason = "came twice as the clocks went back, so it needs an offset such as +01:00"
    expect run_command("draw r.csv {period} -o page.svg")
      == refused("r.csv, line 3: \"2026-10-25T01:30\" {reason}")
    expect read_file("page.svg") is none
  })
}
