import ./helpers { cells_of }

fn spans(sketch: Str, interval: Interval = 1m) -> Text {
  find(cells_of(sketch), interval).map(episode => "{episode.start}-{episode.end}").join(" ")
}

test "a departure has to pass 3 spreads for five minutes, either way" {
  expect spans(each("", "3333333", "044440", "......", "??????")) == ""
  expect spans(each("0444440", "0vvvvv0")) == "1-6"
}

test "a spike beyond 6 spreads counts at once" {
  expect spans("060") == ""
  expect spans("070") == "1-2"
}

test "a slow metric needs more than one reading" {
  expect spans("0444440", 5m) == ""
  expect spans("044444444440", 5m) == "1-11"
}

test "flapping counts" {
  expect spans("4004040v04") == "0-10"
  expect spans("444440000044444", 5m) == "0-15"
}

test "a blip before an episode doesn't make it start sooner" { expect spans("400044444") == "4-9" }

test "an episode carries on through a short lull, or any gap in the data" {
  expect spans("9{"0".repeat(15)}9") == "0-17"
  expect spans("9{"0".repeat(16)}9") == "0-1 17-18"
  expect spans("9{".".repeat(60)}9") == "0-62"
  expect find(cells_of("900008"), 1m) == [Episode { start: 0, end: 6, weight: 1700 }]
}
