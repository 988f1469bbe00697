import ./sketches { sketch, small }
import ./spreader { Spreader }

test "a spot that's right at the tolerance is on target" {
  expect judge(200, :open(200_000, 220_000), 10) == :on_target
  expect judge(200, :open(200_000, 220_001), 10) == :too_much(:lag)
  expect judge(200, :open(200_000, 180_000), 10) == :on_target
  expect judge(200, :open(200_000, 179_999), 10) == :too_little(:lag)
}

test "ground that's painted 0 is on target only if it gets nothing" {
  expect judge(0, :shut, 10) == :on_target
  expect judge(0, :open(0, 1), 10) == :too_much(:lag)
}

test "a slow meter gives too little going up, and too much coming down" {
  // Going east, 7 steps are under 270 kg/ha. Coming back, 8 are over 110. Each is 8 spots wide.
  run = Run(sketch(["111333", "111333", "111333", "111333"]), small, 90)
  tally = tally_field(run, 10)
  expect tally == Tally { on_target: 264, too_much: 64, too_little: 56, causes: [120, 0, 0] }
  expect tally.percent(tally.on_target) == 68.75
  expect hectares(run.field, tally.too_much) == 0.04
}

test "wide sections and shutoffs are told apart" {
  run = Run(sketch(["13", "2#"]), Spreader { ..small, sections: 1 }, 0)
  expect tally_field(run, 10) == Tally { too_much: 16, too_little: 32, causes: [0, 32, 16] }
}
