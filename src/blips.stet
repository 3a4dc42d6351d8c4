// Finds the blips of a metric that's nearly always the same. Each of the `minutes` here has every
// earlier week's value, if it has one, or is empty if too few weeks do.
import ./averages { commonest, reached_by_most }

// The largest blip that more than half of the weeks reached, or 0 if most had none.
pub fn usual_size(minutes: [List<F64?>]) -> F64 {
  known = minutes.filter(values => not values.is_empty())
  rest = commonest(known.flat_map(values => values.filter_map(value => value))) else return 0.0
  sizes = List.filled_by(known[0].size, week => largest_in(week, known, rest))
  reached_by_most(sizes.filter_map(size => size))
}

// How far a week's largest blip took it from `rest`, or none if it has no values. A spell that
// meets a minute in which most weeks were away is their weekly job, even if it ran early or late.
fn largest_in(week: Size, minutes: [List<F64?>], rest: F64) -> F64? {
  own = minutes.filter(values => values[week] is not none)
  if own.is_empty() { return none }

  spells = own.split_where(values => values[week] == rest)
  blips = spells.filter(spell => not spell.any(values => are_most_away(values, rest)))
  reached = blips.flat_map(blip => blip.filter_map(values => values[week]))
  reached.map(value => (value - rest).abs()).max() else 0.0
}

fn are_most_away(values: [F64?], rest: F64) -> Bool {
  2 * values.count(value => value == rest) < values.count(value => value is not none)
}
