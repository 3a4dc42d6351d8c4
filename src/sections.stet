// Puts the rows in order: those that went astray, in groups, by which went first; then those with
// gaps; then those that the watch list excuses; and then the rest.
import graph
import ./episodes { Episode }
import ./rows { Row, Status }

// How long a fault may take to spread from one metric to the next.
const knock_on_minutes = 15

pub type Heading =
  | together(Size)  // a number that tells the groups apart
  | alone
  | incomplete
  | excused
  | usual

pub data Section { heading: Heading, rows: List<Row> }

// Two metrics went astray together if they were astray at once, and either one soon followed the
// other or, as in a slow drift, they shared two thirds of their time astray.
pub spec fn went_together(first: Status, second: Status) -> Bool {
  (:astray(a), :astray(b)) = (first, second) else return false
  lead = (a.start - b.start).abs()
  apart = lead + (a.end - b.end).abs()
  a.start < b.end
    and b.start < a.end
    and (lead <= 15 or 2 * apart <= min(a.end, b.end) - max(a.start, b.start))
}

fn are_together(a: Episode, b: Episode) -> Bool {
  claim result == went_together(:astray(a), :astray(b))

  both = min(a.end, b.end) - max(a.start, b.start)
  either = max(a.end, b.end) - min(a.start, b.start)
  both > 0 and ((a.start - b.start).abs() <= knock_on_minutes or 3 * both >= 2 * either)
}

// Of two that began in the same minute, the worse goes first.
fn urgency(row: Row) -> (Int, Int, Int) {
  began = row.onset?.minute else 0
  match row.status {
    :astray(episode) => (0, began, -episode.weight)
    :incomplete(_) => (1, began, 0)
    :excused => (2, began, 0)
    :usual => (3, began, 0)
  }
}

// A chain of partners leads from row `a` to row `b`. That's so just if every set of metrics that
// stands apart from the rest has either both rows or neither.
spec fn is_chained(all: [Row], a: Int, b: Int) -> Bool {
  0 <= a < all.size and 0 <= b < all.size and every names: Set<Text> {
    if stands_apart(names, all) { names.has(all[a].name) == names.has(all[b].name) }
  }
}

// Row `a` is in one set with each of the first `count` rows that it went astray with.
spec fn is_linked_to_partners(linked: graph.UnionFind, all: [Row], a: Int, count: Int) -> Bool {
  0 <= count <= a < all.size and every b in 0..count {
    if went_together(all[a].status, all[b].status) {
      linked.smallest_in_set(a) == linked.smallest_in_set(b)
    }
  }
}

// For each row, the position of the first row that it's linked to, directly or through others.
fn find_leaders(ordered: [Row]) -> List<Size> {
  claim result.size == ordered.size
  claim every a in 0..ordered.size {
    every b in 0..a {
      if went_together(ordered[a].status, ordered[b].status) { result[a] == result[b] }
    }
  }

  claim every k, leader in result { is_chained(ordered, k, leader) }

  var linked = graph.UnionFind.new()
  for i, row in ordered {
    :astray(episode) = row.status else continue
    for j, earlier in ordered[..i] {
      invariant every k in 0..ordered.size { is_chained(ordered, k, linked.smallest_in_set(k)) }
      invariant every a in 0..i { is_linked_to_partners(linked, ordered, a, a) }
      invariant is_linked_to_partners(linked, ordered, i, j)

      if earlier.status is :astray(other) and are_together(episode, other) {
        _ = linked.union(i, j)
      }
    }
  }

  linked.labels(ordered.size)
}

fn headings_of(ordered: [Row]) -> List<Heading> {
  claim result.size == ordered.size
  claim every i, row in ordered { fits(result[i], row.status) }
  claim every a in 0..ordered.size {
    every b in 0..ordered.size {
      if a != b and went_together(ordered[a].status, ordered[b].status) {
        result[a] == result[b] and result[a] is :together(_)
      }
    }
  }

  claim every i, heading in result {
    if heading is :together(leader) { is_chained(ordered, i, leader) }
  }

  leaders = find_leaders(ordered)
  List.filled_by(ordered.size, i => heading_for(ordered[i].status, leaders[i], leaders))
}

spec fn has_each_group_once(found: [Section]) -> Bool {
  every s, section in found {
    every t in 0..s {
      section.heading is not :together(_) or section.heading != found[t].heading
    }
  }
}

fn heading_for(status: Status, leader: Size, leaders: [Size]) -> Heading {
  match status {
    :astray(_) if leaders.count(other => other == leader) > 1 => :together(leader)
    :astray(_) => :alone
    :incomplete(_) => :incomplete
    :excused => :excused
    :usual => :usual
  }
}

spec fn fits(heading: Heading, status: Status) -> Bool {
  match heading {
    :together(_) | :alone => status is :astray(_)
    :incomplete => status is :incomplete(_)
    :excused => status is :excused
    :usual => status is :usual
  }
}

spec fn onset_of(row: Row) -> Int { row.onset?.minute else 0 }

pub spec fn is_earliest_first(listed: [Row]) -> Bool {
  every i in 1..listed.size { onset_of(listed[i - 1]) <= onset_of(listed[i]) }
}

pub spec fn times_listed(found: [Section], name: Str) -> Int {
  found.sum(section => section.rows.count(row => row.name == name))
}

// Any two metrics that went astray together are in the same section, which is headed as a group.
pub spec fn keeps_partners_together(found: [Section]) -> Bool {
  every s, section in found {
    every t, other in found {
      every a in section.rows {
        every b in other.rows {
          if a.name != b.name and went_together(a.status, b.status) {
            s == t and section.heading is :together(_)
          }
        }
      }
    }
  }
}

// None of the metrics with these names went astray with any of the others.
spec fn stands_apart(names: Set<Text>, all: [Row]) -> Bool {
  every a in all {
    every b in all {
      if went_together(a.status, b.status) { names.has(a.name) == names.has(b.name) }
    }
  }
}

// Two metrics share a group only if a chain of partners links them.
pub spec fn keeps_strangers_apart(found: [Section], all: [Row]) -> Bool {
  every names: Set<Text> {
    if stands_apart(names, all) {
      every section in found {
        section.heading is not :together(_) or every a in section.rows {
          every b in section.rows { names.has(a.name) == names.has(b.name) }
        }
      }
    }
  }
}

// Rows that tie stay in the order that they came in.
pub fn arrange(all: [Row]) -> List<Section> {
  claim every name: Text {
    times_listed(result, name) == all.count(row => row.name == name)
  }

  claim every section in result { is_earliest_first(section.rows) }
  claim every section in result {
    every row in section.rows { fits(section.heading, row.status) }
  }

  claim every section in result {
    every row in section.rows {
      any given in all { identical(row, given) }
    }
  }

  claim keeps_partners_together(result)
  claim keeps_strangers_apart(result, all)

  ordered = all.sorted_by(row => urgency(row))
  prove every names: Set<Text> {
    if stands_apart(names, all) { stands_apart(names, ordered) }
  }

  headings = headings_of(ordered)
  var found = List<Section>()
  for i, row in ordered {
    invariant every name: Text {
      times_listed(found, name) == ordered[..i].count(done => done.name == name)
    }

    // Rows arrive in order, so adding one at the end of its section keeps that in order.
    invariant every section in found {
      every done in section.rows { i == ordered.size or urgency(done) <= urgency(ordered[i]) }
    }

    // Partners were given one heading, and only one section has it.
    invariant has_each_group_once(found)
    invariant every section in found {
      every done in section.rows {
        any k in 0..i {
          identical(done, ordered[k]) and section.heading == headings[k]
        }
      }
    }

    place(edit found, headings[i], row)
  }

  found
}

// Adds a row to its group, wherever that began, or else to the end of the page.
fn place(edit found: List<Section>, heading: Heading, row: Row) {
  proved require every section in found { is_earliest_first(section.rows) }
  proved require every section in found {
    section.heading != heading or every above in section.rows { onset_of(above) <= onset_of(row) }
  }

  claim every section in found { is_earliest_first(section.rows) }

  latest = found.find_last_where(section => section.heading == heading)
  if latest is some(at) and (heading is :together(_) or at == found.size - 1) {
    found[at].rows.push(row)
  } else {
    found.push(Section { heading, rows: [row] })
  }
}
