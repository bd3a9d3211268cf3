fn labels(values: [F64]) -> List<Text> { Axis(values, 5).ticks().map(tick => tick.label) }

expect labels([0.42, 0.85]) == ["0.3", "0.4", "0.5", "0.6", "0.7", "0.8", "0.9"]
expect labels([1600.0, 3200.0]) == ["1,000", "1,500", "2,000", "2,500", "3,000", "3,500"]

test "every value is on the axis, and no two ticks read alike" (a: u16, b: u16) {
  scale = each(1e-14, 1e-3, 1.0, 1e10)
  values = [F64(a) * scale, F64(each(a, b)) * scale]
  axis = Axis(values, 5)
  expect values.all(value => 0.0 <= axis.share(value) < 1.0)
  expect Set.of(labels(values)).size == labels(values).size and 2 <= labels(values).size <= 11
}
