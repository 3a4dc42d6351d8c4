// What the watch list changes on the page, and how its files add up.
import server/scenarios { read_file, run_command, write_file }
import ./command {
  about_50, captions_of, feed, hour, outline, page_of, printed_by, refused, with_tool,
}
import ./helpers { cells_of }

test "a spike that's shorter than its minutes is excused" with scenarios {
  feeds = [
    about_50("web.ms", [(10, 14, 90.0)]),
    about_50("atm.ms", [(20, 25, 70.0)]),
    about_50("db.ms", [(40, 41, 90.0)]),
    about_50("cpu", []),
  ]

  view = page_of(feeds, watch: ["metric,minutes,note\n*.ms,5,jumpy\ndb.ms,none,any spike\n"])
  expect view.contents() == [
    "2 went astray separately",
    "atm.ms",
    "db.ms",
    "1 excused by the watch list",
    "web.ms",
    "1 ran as usual",
    "cpu",
  ]

  expect ["atm.ms", "db.ms"].map(name => view.caption(name, "From")) == ["06:20", "06:40"]
  expect captions_of(view, "web.ms") == "|+10.8|90|50|"
  expect view.pointer("web.ms") is none
  expect view.labels.filter(label => label.class == "summary")[1].words
    == "4 metrics: 2 went astray, 0 can’t be fully judged, 1 excused by the watch list, 1 ran as usual"
}

test "a calm minute is no part of an episode, of its peak or of how it ends" with scenarios {
  storm = feed("storm", 0, 60, (back, minute) => match (back, minute) {
    (0, 45..=49) => 2.0
    (0, 50) => 3.0
    else => 0.0
  })

  feeds = [
    about_50("latency", [(5, 15, 10.0), (20, 30, 70.0), (58, 60, 10.0)]),
    about_50("faster", [(10, 40, 10.0)]),
    feed("errors", 0, 60, (back, minute) => if back == 0 and 10 <= minute < 20 {
      2.0
    } else {
      0.0
    }),
    storm,
  ]

  view = page_of(feeds, watch: ["metric,margin,side\n*,,above\nerrors,2,\nstorm,2,\n"])
  expect view.contents() == [
    "2 went astray separately",
    "latency",
    "storm",
    "2 excused by the watch list",
    "errors",
    "faster",
  ]
  expect captions_of(view, "latency") == "06:20|+5.4|70|50|back to usual"
  expect captions_of(view, "faster") == "|−10.8|10|50|"
  expect view.caption("storm", "From") == "06:50"
}

test "a metric with a gap isn't excused, and one that is may have just moved" with scenarios {
  holed = about_50("holed", [(10, 11, 90.0), (30, 35, none)])
  view = page_of([holed, about_50("late", [(55, 60, 90.0)])], watch: ["metric,minutes\n*,10\n"])
  expect view.contents()
    == ["1 can’t be fully judged", "holed", "1 excused by the watch list", "late"]
  expect view.caption("holed", "From") == "06:30"
  expect view.caption("late", "At the end") == "just moved"
}

test "a spike that's too short doesn't date the episode after the handover" with scenarios {
  jumpy = about_50("jumpy", [(-10, -9, 90.0), (0, 30, 70.0)], from: -60)
  expect page_of([jumpy]).caption("jumpy", "From") == "05:50"
  expect page_of([jumpy], watch: ["metric,minutes\n*,2\n"]).caption("jumpy", "From") == "06:00"
}

test "a limit makes an episode, whatever the other settings" with scenarios {
  disk = about_50("disk", [(10, 20, 55.0), (20, 40, 56.0), (40, 60, 58.0)])
  watch = "metric,high,side,margin,minutes\ndisk,55,,,\ndisk*,,below,20,120\n"
  view = page_of([disk, about_50("db", [(25, 45, 90.0)])], watch: [watch])
  expect view.lined("disk", 60) == List.filled_by(40, i => 20 + i)
  expect view.lined("db", 60) == []
  expect view.contents() == ["2 went astray together", "| disk", "| db"]
  expect captions_of(view, "disk") == "06:20|+2.2|58|50|over limit"
  expect view.caption("db", "From") == "06:25"
  expect view.labels.any(label => label.class == "alert" and label.words == "over limit")
}

test "a limit needs no baseline" with scenarios {
  new = feed("new", 0, 60, (back, minute) => if back > 0 {
    none
  } else if minute < 30 {
    20.0
  } else {
    5.0
  })

  view = page_of([new], watch: ["metric,low\nnew,10\ngone,\n"])
  expect view.contents() == ["1 went astray alone", "new", "1 can’t be fully judged", "gone"]
  expect captions_of(view, "new") == "by 06:30||5||under limit"
  expect captions_of(view, "gone") == "by 06:00||||no reading"
  expect view.lined("new", 60) == List.filled_by(30, i => 30 + i)
  expect view.cells("new", 60) == cells_of("?".repeat(60))
  expect view.labels.any(label => label.class == "alert" and label.words == "under limit")
}

test "one minute past a limit is enough, if it's in the shift" with scenarios {
  feeds = [about_50("early", [(-9, 0, 56.0)], from: -60), about_50("late", [(55, 56, 56.0)])]
  view = page_of(feeds, watch: ["metric,high,minutes\n*,55,120\n"])
  expect view.contents() == ["1 went astray alone", "late", "1 ran as usual", "early"]
  expect captions_of(view, "late") == "06:55|+1.6|56|50|still astray"
}

test "trouble is followed back through the minutes that count" with scenarios {
  disk = about_50("disk", [(-40, 30, 56.0)], from: -60)
  db = about_50("db", [(-50, -10, 10.0), (-10, 30, 90.0)], from: -60)
  view = page_of([disk, db], watch: ["metric,high,side\ndisk,55,\ndb,,above\n"])
  expect view.contents() == ["2 went astray together", "| disk", "| db"]
  expect ["disk", "db"].map(name => view.caption(name, "From")) == ["05:20", "05:50"]
}

test "a plain name always has one row, and a pattern that matches none is warned of"
    with scenarios {
  with_tool(() => {
    write_file("w.csv", "metric\ngo*\ngone\ntypo.*\ngone\ncpu\n")
    command = "draw in.csv {hour} --watch w.csv"
    expect outline(command) == "disk gone cpu queue: 2 can’t be fully judged, 2 ran as usual"
    ran = run_command(command)
    expect ran.exit_code == 0
    expect ran.stderr == "horizon: warning: w.csv, line 4: typo.* matches no metric\n"
  })
}

test "a watch list with only a header changes nothing" with scenarios {
  with_tool(() => {
    write_file("w.csv", "metric,high\n")
    expect run_command("draw in.csv {hour} --watch w.csv") == run_command("draw in.csv {hour}")
  })
}

test "a second watch list adds to the first" with scenarios {
  feeds = [
    feed("disk", -30, 90, (_, minute) => if minute < 30 { 85.0 } else { 95.0 }, pace: 5),
    feed("spool", -30, 90, (_, _) => 95.0, pace: 5),
    about_50("ms", [(10, 20, 10.0)], from: -180, to: 510, pace: 5),
  ]

  (first, second) = ("metric,high\ndisk,90\nspool,90\n", "metric,side,high\nms,above,\nspool,,99\n")
  view = page_of(feeds, watch: [first, second])
  expect view.contents() == [
    "1 went astray alone",
    "disk",
    "1 excused by the watch list",
    "ms",
    "1 ran as usual",
    "spool",
  ]
  expect captions_of(view, "disk") == "06:30|0.0|95|95|over limit"
}

type Limit = Int where 0 <= it <= 12
type Lists = List<List<(u8, Limit?)>> where 2 <= it.size <= 3

test "however a watch list is split into files, the page is the same" (lists: Lists)
    with scenarios {
  with_tool(() => {
    var whole = "metric,high\n", options = ""
    for i, list in lists {
      lines = list.map(((name, limit)) => {
        "{["*", "cpu", "disk", "gone"][name % 4]},{limit.map(high => "{high}") else "none"}\n"
      })

      write_file("./{i}.csv", "metric,high\n{lines.join("")}")
      whole.add(lines.join(""))
      options.add(" --watch {i}.csv")
    }

    write_file("w.csv", whole)
    expect printed_by("draw in.csv {hour}{options}")
      == printed_by("draw in.csv {hour} --watch w.csv")
  })
}

test "a bad watch list is refused, with its file and line" with scenarios {
  with_tool(() => {
    command = "draw in.csv {hour} --watch w.csv"
    write_file("w.csv", "metric,hihg\ndisk,90\n")
    expect run_command(command) == refused(
      "w.csv, line 1: the column \"hihg\" isn't side, margin, minutes, low, high or note"
    )
    write_file("w.csv", "metric,side\ndisk,up\n")
    expect run_command(command)
      == refused("w.csv, line 2: side is \"up\", but has to be above, below, both or none")
    write_file("w.csv", "metric,low,high\n*,10,\ndisk,,5\n")
    expect run_command(command) == refused("w.csv, line 3: disk is left with low 10 above high 5")
    expect run_command("{command} -o w.csv") == refused("--out is one of the inputs")
    expect run_command("draw empty.csv {hour} --watch w.csv")
      == refused("the files name no metrics")
    expect run_command("draw in.csv {hour} --watch x").exit_code == 1
  })
}

test "each watch list's mistakes and warnings name its own file and line" with scenarios {
  with_tool(() => {
    command = "draw in.csv {hour} --watch a.csv --watch b.csv"
    write_file("a.csv", "metric,low\ngo*,\ndisk,4\nx*,\n")
    write_file("b.csv", "metric\ny*\ngone\n")
    expect run_command(command).stderr.lines() == [
      "horizon: warning: a.csv, line 4: x* matches no metric",
      "horizon: warning: b.csv, line 2: y* matches no metric",
    ]

    for list in ["a.csv", "b.csv"] {
      expect run_command("{command} -o {list}") == refused("--out is one of the inputs")
    }

    write_file("b.csv", "metric,high\ndisk,3\n")
    expect run_command(command) == refused("b.csv, line 2: disk is left with low 4 above high 3")
    expect run_command("draw in.csv {hour} --watch b.csv --watch a.csv")
      == refused("a.csv, line 3: disk is left with low 4 above high 3")
    write_file("a.csv", "metric,low\ndisk,x\n")
    expect run_command(command)
      == refused("a.csv, line 2: low is \"x\", but has to be a number or none")
  })
}

test "limits that clash across two lists are refused, with the later line" with scenarios {
  with_tool(() => {
    write_file("r.csv", "time,disk\n2027-01-07T06:00,50\n")
    write_file("a.csv", "metric,low\ndisk,10\n")
    write_file("b.csv", "metric,high\ncpu,90\nd*,5\n")
    expect run_command("draw r.csv {hour} --watch a.csv --watch b.csv -o page.svg")
      == refused("b.csv, line 3: disk is left with low 10 above high 5")
    expect read_file("page.svg") is none
  })
}
