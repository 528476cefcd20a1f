expect arcsine(0) == 0
expect arcsine(one / 2) == 30_000_000
expect arcsine(one) == right_angle

test "an arcsine is the library's, rounded to the nearest" {
  for step in 0..100_003 {
    value = step * (one / 100_003)
    expected = ((F64(value) / F64(one)).asin().to_degrees() * 1e6).round()
    expect F64(arcsine(value)) == expected
  }
}

// So least_sine can't panic for any helix and tolerance.
test "every edge up to 80 degrees is above the one before it" {
  for angle in 1..=80_000_000 { expect edge(angle - 1) < edge(angle) }
}

test "the least sine of an angle is where rounding turns" {
  angle = each(950_000, 15_000_266, 30_000_000, 60_050_001)
  expect arcsine(least_sine(angle)) == angle
  expect arcsine(least_sine(angle) - 1) == angle - 1
}
