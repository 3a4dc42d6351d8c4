// Ways to sum up several numbers in one.
import sorted

pub fn root_mean_square(values: [F64]) -> F64? {
  if values.is_empty() { return none }
  (values.sum(value => value * value) / F64(values.size)).sqrt()
}

pub fn median(values: [F64]) -> F64 {
  (sorted.quantiles(values, [0.5]) else panic("there are values, and each is a number"))[0]
}

// Of values that are equally common, it's the lowest.
pub fn commonest(values: [F64]) -> F64? {
  rising = values.sorted_by(value => value)
  rising.chunks_by(value => value).min_by(same => -same.size).map(same => same[0])
}

// The largest of these sizes that more than half of them reach.
pub fn reached_by_most(sizes: [F64]) -> F64 {
  require sizes.size > 0

  sizes.sorted_by(size => size)[(sizes.size - 1) / 2]
}
