// Each count should be 1,000, with a standard deviation of 31.
test "each of the fifty slips is drawn as often as the rest" {
  var counts = List.filled(50, 0)
  for _ in 0..50_000 { counts[draw_slip()] += 1 }
  expect counts.all(count => 850 < count < 1150)
}
