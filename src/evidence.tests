import ./averages

test "the errors match leaving each week out in turn" (first: i8, second: i8, more: List<i8>) {
  values = (more + [first, second]).sorted().map(value => F64(value))
  expect forecast_errors(values) == List.filled_by(values.size, i => {
    (values[i] - averages.median(values[..i] + values[i + 1..])).abs()
  })
}
