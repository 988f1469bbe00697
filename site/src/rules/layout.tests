import ./sketches { sketch, small }

test "the swaths start at the edge of the crop, and stop as soon as they cover it" {
  layout = Layout(sketch(["######", "#1111#", "#1111#"]), small, 0)
  expect (layout.swaths, layout.steps) == (2, 8)
  expect [9999, 10_000, 19_999, 20_000].map(x => layout.lane_under(x, 0)) == [-1, 0, 0, 1]
  expect [30_000, 29_999, 27_500, 27_499].map(y => layout.step_under(0, y)) == [-1, 0, 0, 1]
}

test "slanted sections are as wide as they are when square to the grid" {
  // Going north-east, the lanes' edges cross the north edge every 10 m × √2, or 14,142 mm.
  layout = Layout(sketch(["111", "111"]), small, 45)
  expect [14_140, 14_144, 28_280, 28_288].map(x => layout.lane_under(x, 0)) == [0, 1, 1, 2]
}
