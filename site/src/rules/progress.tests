import ./field { Cell }
import ./geometry { Bearing }
import ./sketches { SmallCount, sketch, small, tiled }

test "the driver's left is the west going north, and the east coming back" {
  driven = Run(sketch(["1234"]), small, 0)
  expect from_the_cab(driven, 0).map(lane => lane[0].given()) == [100_000, 200_000]
  expect from_the_cab(driven, 1).map(lane => lane[0].given()) == [400_000, 300_000]
}

test "the smallest hopper that's allowed never runs dry, and ends the job empty" (
  columns: SmallCount,
  rows: SmallCount,
  cells: List<Cell>,
  bearing: Bearing,
) {
  driven = Run(tiled(columns, rows, cells), small, bearing)
  (_, room) = loads.tightest(driven.pass_grams()) else return
  plan = Plan(driven.pass_grams(), max(room, 50))
  for steps in 0..=total_steps(driven) {
    now = after(driven, steps) else panic("there's a pass")
    expect 0 <= now.grams_in_hopper(driven, plan) <= plan.hopper_kg * 1000
    if steps == total_steps(driven) { expect now.grams_in_hopper(driven, plan) < 1000 }
  }
}
