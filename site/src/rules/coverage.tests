import ./sketches { sketch, small }
import ./spreader { Spreader }

test "a spot that's right at the tolerance is on target" {
  expect judge(200, :open(200_000, 220_000), 10) == :on_target
  expect judge(200, :open(200_000, 220_001), 10) == :too_much(:lag)
  expect judge(200, :open(200_000, 180_000), 10) == :on_target
  expect judge(200, :open(200_000, 179_999), 10) == :too_little(:lag)
}

test "ground that's painted 0 is on target only if it gets nothing" {
  expect judge(0, :shut, 10) == :on_target
  expect judge(0, :open(0, 1), 10) == :too_much(:lag)
}

test "a slow meter gives too little going up, and too much coming down" {
  // Going east, 7 steps are under 270 kg/ha. Coming back, 8 are over 110. Each is 8 spots wide.
  run = Run(sketch(["111333", "111333", "111333", "111333"]), small, 90)
  tally = tally_field(run, 10)
  expect tally == Tally { on_target: 264, too_much: 64, too_little: 56, causes: [120, 0, 0] }
  expect tally.percent(tally.on_target) == 68.75
  expect hectares(run.field, tally.too_much) == 0.04
}

test "wide sections and shutoffs are told apart" {
  run = Run(sketch(["13", "2#"]), Spreader { ..small, sections: 1 }, 0)
  expect tally_field(run, 10) == Tally { too_much: 16, too_little: 32, causes: [0, 32, 16] }
}

test "the spots are spread over the whole of a larger cell" {
  // Of 16 steps, those at 125, 175 and 225 kg/ha miss. Each is 4 spots wide, and 5 m by 20 m.
  run = Run(sketch(["1133"], cell_meters: 20), small, 90)
  expect tally_field(run, 10) == Tally { on_target: 52, too_little: 12, causes: [12, 0, 0] }
  expect hectares(run.field, 12) == 0.03
}
