import ./field { CellCount }
import ./sketches { sketch, small }

fn stripes() -> Field { sketch(["99999999", "99999999", "11111111", "11111111"]) }

test "the best way to drive stripes is along them" {
  expect best(try_all(stripes(), small, 10))?.bearing == 90
}

test "a direction whose passes would empty the hopper is never the best" {
  trials = try_all(stripes(), Spreader { ..small, hopper_kg: 143 }, 10)
  expect trials[6].load_count is none
  expect best(trials) is some(chosen) and chosen.bearing != 90
}

test "on an even field, the direction with fewer passes wins" {
  expect best(try_all(sketch(["111111", "111111"]), small, 10))?.bearing == 90
}

// An even strip of crop that runs from the north-west corner to the south-east one.
fn diagonal(size: CellCount, margin: Int) -> Field {
  var drawn = Field(size, size, 10, :crop(100))
  drawn.paint_all(drawn.crop_places().filter(it => (it.column - it.row).abs() > margin), :excluded)
  drawn
}

test "a slant that truly ties with 0° doesn't win with more passes" {
  // Both open a section for 20 steps, which is 775 m². At 45° that takes 3 passes.
  trials = try_all(diagonal(6, 1), Spreader { ..small, width_meters: 31 }, 10)
  expect best(trials).map(trial => (Int(trial.bearing), trial.passes)) == (0, 2)
}
