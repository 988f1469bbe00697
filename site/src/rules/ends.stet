// How far a stop is from the truck. The page can't know where the road is, so an end is as far as
// any crop reaches along the passes.
import ./geometry { Span, units_per_mm }
import ./layout
import ./loads { RefillAt }
import ./run { Pass, Run }

// A stop that's no farther than this counts as being at its end.
pub const near_meters = 100

const units_per_cm = 10 * units_per_mm

// For each pass, how far a stop before it is from the chosen end, to the nearest 10 m. That's none
// if it's near or there's no such end, and for pass 1, since the spreader arrives loaded.
pub fn distances(driven: Run, refill_at: RefillAt) -> List<Int?> {
  claim result.size == driven.passes.size
  claim every index, distance in result {
    if index == 0 or refill_at == :either_end {
      distance is none
    } else {
      // The driver is never told that he's nearer to the end than he is.
      spec most = if distance is some(meters) { meters + 5 } else { 100 }
      crop_ends_within(driven, driven.passes[index], refill_at, most)
    }
  }

  if refill_at == :either_end { return driven.passes.map(_ => none) }
  crop = layout.crop_footprint(driven.field, driven.layout.heading).along
  List.filled_by(driven.passes.size, index => {
    if index == 0 { return none }
    stop = driven.layout.step_middle(driven.passes[index].step_after(0))
    to_tens_if_far(if refill_at == :far_end { crop.high - stop } else { stop - crop.low })
  })
}

// A span leaves out its last millimeter, which mustn't tip a tie, so this goes by centimeters.
fn to_tens_if_far(units: Int) -> Int? {
  centimeters = (units + units_per_cm / 2) / units_per_cm
  if centimeters > near_meters * 100 { (centimeters + 500) / 1000 * 10 } else { none }
}

// Toward this end, no crop is more than so many meters and a centimeter beyond the middle of the
// first step that the pass drives.
spec fn crop_ends_within(driven: Run, pass: Pass, end: RefillAt, meters: Int) -> Bool {
  spec first = if pass.is_return { pass.steps.high } else { pass.steps.low }
  spec stop = driven.layout.along_start + (2 * first + 1) * driven.layout.step_mm * 5000
  every x: Int {
    every y: Int {
      spec onward = x * driven.layout.heading.east + y * driven.layout.heading.south - stop
      driven.field.cell_under(x, y) == :excluded
        or (if end == :far_end { onward } else { -onward }) <= (meters * 1000 + 10) * 10_000
    }
  }
}
