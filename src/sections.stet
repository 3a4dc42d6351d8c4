// Puts the rows in order: those that went astray, in groups, by which went first; then those with
// gaps; and then the rest.
import graph
import ./episodes { Episode }
import ./rows { Row, Status }

// How long a fault may take to spread from one metric to the next.
const knock_on_minutes = 15

pub type Heading =
  | together(Size)  // a number that tells the groups apart
  | alone
  | incomplete
  | usual

pub data Section { heading: Heading, rows: List<Row> }

// Two metrics went astray together if they were astray at once, and either one soon followed the
// other or, as in a slow drift, they shared two thirds of their time astray.
fn are_together(a: Episode, b: Episode) -> Bool {
  both = min(a.end, b.end) - max(a.start, b.start)
  either = max(a.end, b.end) - min(a.start, b.start)
  both > 0 and ((a.start - b.start).abs() <= knock_on_minutes or 3 * both >= 2 * either)
}

// Of two that began in the same minute, the worse goes first.
fn urgency(status: Status) -> (Int, Int, Int) {
  match status {
    :astray(episode) => (0, episode.start, -episode.weight)
    :incomplete(first_gap) => (1, first_gap, 0)
    :usual => (2, 0, 0)
  }
}

// For each row, the position of the first row that it's linked to, directly or through others.
fn find_leaders(ordered: [Row]) -> List<Size> {
  claim result.size == ordered.size

  var linked = graph.UnionFind.new()
  for i, row in ordered {
    :astray(episode) = row.status else continue
    for j, earlier in ordered[..i] {
      if earlier.status is :astray(other) and are_together(episode, other) {
        _ = linked.union(i, j)
      }
    }
  }

  linked.labels(ordered.size)
}

fn heading_for(status: Status, leader: Size, leaders: [Size]) -> Heading {
  match status {
    :astray(_) if leaders.count(other => other == leader) > 1 => :together(leader)
    :astray(_) => :alone
    :incomplete(_) => :incomplete
    :usual => :usual
  }
}

spec fn fits(heading: Heading, status: Status) -> Bool {
  match heading {
    :together(_) | :alone => status is :astray(_)
    :incomplete => status is :incomplete(_)
    :usual => status is :usual
  }
}

spec fn onset_of(row: Row) -> Int { row.status.onset() else 0 }

pub spec fn is_earliest_first(listed: [Row]) -> Bool {
  every i in 1..listed.size { onset_of(listed[i - 1]) <= onset_of(listed[i]) }
}

pub spec fn times_listed(found: [Section], name: Str) -> Int {
  found.sum(section => section.rows.count(row => row.name == name))
}

// Rows that tie stay in the order that they came in.
pub fn arrange(all: [Row]) -> List<Section> {
  claim every name: Text {
    times_listed(result, name) == all.count(row => row.name == name)
  }

  claim every section in result { is_earliest_first(section.rows) }
  claim every section in result {
    every row in section.rows { fits(section.heading, row.status) }
  }

  claim every section in result {
    every row in section.rows {
      any given in all { identical(row, given) }
    }
  }

  ordered = all.sorted_by(row => urgency(row.status))
  leaders = find_leaders(ordered)
  var found = List<Section>()
  for i, row in ordered {
    invariant every name: Text {
      times_listed(found, name) == ordered[..i].count(done => done.name == name)
    }

    invariant every section in found { is_earliest_first(section.rows) }
    invariant every section in found {
      every done in section.rows { fits(section.heading, done.status) }
    }

    invariant every section in found {
      every done in section.rows {
        any given in all { identical(done, given) }
      }
    }

    invariant every section in found {
      every done in section.rows {
        i == ordered.size or urgency(done.status) <= urgency(ordered[i].status)
      }
    }

    place(edit found, heading_for(row.status, leaders[i], leaders), row)
  }

  found
}

// Adds a row to its group, wherever that began, or else to the end of the page.
fn place(edit found: List<Section>, heading: Heading, row: Row) {
  proved require every section in found { is_earliest_first(section.rows) }
  proved require every section in found {
    section.heading != heading or every above in section.rows { onset_of(above) <= onset_of(row) }
  }

  claim every section in found { is_earliest_first(section.rows) }

  latest = found.find_last_where(section => section.heading == heading)
  if latest is some(at) and (heading is :together(_) or at == found.size - 1) {
    found[at].rows.push(row)
  } else {
    found.push(Section { heading, rows: [row] })
  }
}
