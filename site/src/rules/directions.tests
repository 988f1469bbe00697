import ./sketches { sketch, small }

fn stripes() -> Field { sketch(["99999999", "99999999", "11111111", "11111111"]) }

test "the best way to drive stripes is along them" {
  expect best(try_all(stripes(), small, 10))?.bearing == 90
}

test "a direction whose passes would empty the hopper is never the best" {
  trials = try_all(stripes(), Spreader { ..small, hopper_kg: 143 }, 10)
  expect trials[6].load_count is none
  expect best(trials) is some(chosen) and chosen.bearing != 90
}

test "on an even field, the direction with fewer passes wins" {
  expect best(try_all(sketch(["111111", "111111"]), small, 10))?.bearing == 90
}
