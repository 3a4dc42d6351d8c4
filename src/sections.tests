import ./helpers { row_with }
import ./rows { Onset }

// Its trouble began `sooner` minutes before its episode in the shift.
fn astray(name: Str, start: Size, end: Size, weight: Size = 1, sooner: Int = 0) -> Row {
  onset = Onset { minute: start - sooner, was_seen: true }
  Row { ..row_with(name, :astray(Episode { start, end, weight })), onset }
}

fn outline(all: [Row]) -> Text {
  parts = arrange(all).map(section => {
    kind = if section.heading is :together(_) { "together" } else { "{section.heading}" }
    "{kind} {section.rows.map(listed => listed.name).join("")}"
  })

  parts.join(", ")
}

test "no rows make no sections" { expect outline([]) == "" }

test "the page is ordered by what went wrong first" {
  all = [
    row_with("a", :usual),
    row_with("b", :incomplete(9)),
    row_with("c", :incomplete(0)),
    astray("d", 310, 350),
    astray("e", 300, 340),
    astray("f", 200, 210),
    astray("g", 100, 110),
    astray("h", 25, 60),
    astray("i", 20, 30),
    row_with("j", :usual),
    row_with("k", :excused),
    row_with("l", :excused),
  ]

  expect outline(all) == "together ih, alone gf, together ed, incomplete cb, excused kl, usual aj"
}

test "a cascade is one group, even if its ends never overlap" {
  expect outline([astray("a", 30, 50), astray("b", 15, 35), astray("c", 0, 20)]) == "together cba"
}

test "a long drift joins a like one, and not an incident in its middle" {
  all = [astray("a", 100, 480), astray("b", 130, 160), astray("c", 170, 480)]
  expect outline(all) == "together ac, alone b"
}

test "near misses stay apart" {
  expect outline([astray("a", 0, 5), astray("b", 5, 10)]) == "alone ab"
  expect outline([astray("a", 0, 20), astray("b", 16, 40)]) == "alone ab"
}

test "of two that begin at once, the worse is first" {
  expect outline([astray("a", 0, 9), astray("b", 0, 9, 2), astray("c", 0, 9)]) == "together bac"
}

test "a beginning before the shift orders rows and groups, but doesn't decide who shares one" {
  all = [
    astray("a", 0, 9, sooner: 5),
    astray("b", 0, 9, sooner: 300),
    astray("c", 10, 200),
    astray("d", 12, 200, sooner: 400),
    astray("e", 250, 260, sooner: 550),
  ]

  expect outline(all) == "together dc, together ba, alone e"
}

fn is_linked(a: Row, b: Row) -> Bool {
  a.status is :astray(first) and b.status is :astray(second) and are_together(first, second)
}

test "linked rows share a group, and groups are in order" (spans: List<(u8, u8)>) {
  all = List.filled_by(spans.size, i => {
    astray("{i}", spans[i].0, Int(spans[i].0) + spans[i].1 % 64 + 1)
  })

  found = arrange(all)
  expect found.filter_map(section => section.rows[0].onset?.minute).is_sorted()
  for section in found {
    for member in section.rows {
      partners = all.filter(other => other.name != member.name and is_linked(member, other))
      expect partners.is_empty() == (section.heading is :alone)
      expect partners.all(partner => section.rows.has(partner))
    }
  }
}
