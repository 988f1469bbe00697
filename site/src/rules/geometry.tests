// The proofs take a heading as it comes, since it's made with floats. So this tries all of them.
test "every heading points along its bearing, and is the right length to 1 part in 10,000" {
  bearing = each(0..180)
  heading = Heading(bearing)
  (east, north) = (F64(heading.east), F64(-heading.south))
  expect (east.atan2(north) * 360.0 / tau - F64(bearing)).abs() < 0.005
  expect (east.hypot(north) - 10_000.0).abs() < 1.0
}
