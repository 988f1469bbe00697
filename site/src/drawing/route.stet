// Where on the map the spreader drives, in meters from the north-west corner.
import ../rules/geometry { units_per_mm }
import ../rules/run { Pass, Run }

pub data Point { x: F64, y: F64 }

// Where the middle of the spreader is when it has done this many steps of a pass.
pub fn position(driven: Run, pass: Pass, steps_done: Int) -> Point {
  layout = driven.layout
  step = if pass.is_return { pass.steps.high + 1 - steps_done } else { pass.steps.low + steps_done }
  swath_units = layout.section_mm * layout.sections * units_per_mm
  (x, y) = layout.heading.ground(
    layout.along_start + step * layout.step_mm * units_per_mm,
    layout.across_start + pass.swath * swath_units + swath_units / 2,
  )

  Point { x: to_meters(x), y: to_meters(y) }
}

fn to_meters(mm: Int) -> F64 { F64((mm + 50).floor_div(100)) / 10.0 }

// In degrees clockwise from north.
pub fn bearing(driven: Run, pass: Pass) -> Int {
  if pass.is_return { driven.bearing + 180 } else { driven.bearing }
}
