import ./field { Cell, CellMeters }
import ./geometry { Bearing }
import ./loads { RefillAt }
import ./sketches { SmallCount, sketch, small, tiled }
import ./spreader { Spreader }

test "the driver's left is the west going north, and the east coming back" {
  driven = Run(sketch(["1234"]), small, 0)
  expect from_the_cab(driven, 0).map(lane => lane[0].given()) == [100_000, 200_000]
  expect from_the_cab(driven, 1).map(lane => lane[0].given()) == [400_000, 300_000]
}

test "the smallest hopper that's allowed never runs dry, and ends the job empty" (
  columns: SmallCount,
  rows: SmallCount,
  cells: List<Cell>,
  bearing: Bearing,
  refill_at: RefillAt,
) {
  driven = Run(tiled(columns, rows, cells), small, bearing)
  leg = loads.tightest(driven.pass_grams(), refill_at) else return
  plan = Plan(driven.pass_grams(), max(leg.room_kg, 50), refill_at)
  for steps in 0..=total_steps(driven) {
    now = after(driven, steps) else panic("there's a pass")
    expect 0 <= now.grams_in_hopper(driven, plan) <= plan.hopper_kg * 1000
    if steps == total_steps(driven) { expect now.grams_in_hopper(driven, plan) < 1000 }
  }
}

test "each section opens at the rate that it's asked for, and changes no faster than it can" (
  cells: List<Cell>,
  cell_meters: CellMeters,
  machine: Spreader,
  bearing: Bearing,
) {
  driven = Run(tiled(7, 6, cells, cell_meters: cell_meters), machine, bearing)
  seconds_a_step = F64(cell_meters) / 4.0 / (F64(machine.speed_kmh) / 3.6)
  change_a_step = F64(machine.rate_change) * 1000.0 * seconds_a_step
  for pass_index in 0..driven.passes.size {
    for lane in from_the_cab(driven, pass_index) {
      // A dose that the meter was at, and how many steps into the pass that was.
      var known: (Int, F64)? = none
      for step, stretch in lane {
        :open(wanted, given) = stretch else continue
        (dose, at) = known else (wanted, F64(step))
        middle = F64(step) + 0.5

        // A dose is rounded to 1 g/ha.
        expect F64((given - dose).abs()) <= (middle - at) * change_a_step + 1.0
        known = (given, middle)
      }
    }
  }
}
