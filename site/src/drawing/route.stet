// Where on the map the spreader drives, in meters from the north-west corner.
import ../rules/geometry { Heading, units_per_mm }
import ../rules/points { Point }
import ../rules/progress { Progress }
import ../rules/run { Pass, Run }

// Where the middle of the spreader is when it has done this many steps of a pass.
pub fn position(driven: Run, pass: Pass, steps_done: Int) -> Point {
  layout = driven.layout
  step = if pass.is_return { pass.steps.high + 1 - steps_done } else { pass.steps.low + steps_done }
  swath_units = layout.swath_mm * units_per_mm
  on_map(
    layout.heading,
    layout.along_start + step * layout.step_mm * units_per_mm,
    layout.across_start + pass.swath * swath_units + swath_units / 2,
  )
}

// Where a pass first spreads, as near to its middle as can be. This is always on the crop, so it
// suits a refill, where the middle of a pass that skirts a stream may not.
pub fn first_spread(driven: Run, pass: Pass) -> Point {
  (lanes, step) = (driven.lanes_of(pass), pass.step_after(0))
  open = List.filled_by(lanes.size, index => index).filter(index => lanes[index][step] != :shut)
  nearest = open.min_by(index => (2 * index + 1 - lanes.size).abs())
    else panic("a pass starts where a section opens")
  footprint = driven.layout.footprint(pass.swath * lanes.size + nearest, step)
  on_map(footprint.heading, footprint.along.middle(), footprint.across.middle())
}

fn on_map(heading: Heading, along: Int, across: Int) -> Point {
  (x, y) = heading.ground(along, across)
  Point { x: to_meters(x), y: to_meters(y) }
}

fn to_meters(mm: Int) -> F64 { F64((mm + 50).floor_div(100)) / 10.0 }

// In degrees clockwise from north.
pub fn bearing(driven: Run, pass: Pass) -> Int {
  if pass.is_return { driven.bearing + 180 } else { driven.bearing }
}

pub fn swath_meters(driven: Run) -> F64 { F64(driven.layout.swath_mm) / 1000.0 }

// An SVG path down the middle of the passes that are left.
pub fn still_to_drive(driven: Run, now: Progress) -> Text {
  var path = ""
  for later, pass in driven.passes[now.pass_index..] {
    start = position(driven, pass, if later == 0 { now.steps_done } else { 0 })
    end = position(driven, pass, pass.step_count())
    path.add("M{start.x} {start.y}L{end.x} {end.y}")
  }

  path
}
