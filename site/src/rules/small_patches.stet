// Judges which patches the spreader can't follow.
import ./coverage { Cause, Tolerance }
import ./field { Place, Rate }
import ./patches
import ./run { Run }

// A patch that's too small to follow, because less than half of its ground under open sections
// gets its rate. The percentage and the cause are of that ground, since no merge opens a section.
pub data SmallPatch { rate: Rate, places: List<Place>, percent_on_target: F64, cause: Cause }

// The largest come first.
pub fn too_small(run: Run, tolerance: Tolerance) -> List<SmallPatch> {
  claim every patch in result { patches.is_whole(run.field, patch.places) }

  var found = List<SmallPatch>()
  patches.each_crop_patch(run.field, (rate, places) => {
    invariant every patch in found { patches.is_whole(run.field, patch.places) }

    tally = coverage.tally_places(run, places, tolerance).under_open_sections()
    if tally.on_target * 2 >= tally.total() { return }
    cause =
      Cause.all.max_by(each_cause => tally.caused_by(each_cause)) else panic("there are causes")
    found.push(SmallPatch {
      rate,
      places,
      percent_on_target: tally.percent(tally.on_target),
      cause,
    })
  })

  found.sorted_by(patch => -patch.places.size)
}

// The patch's own cell that's nearest to its middle, which a ring or a crescent doesn't cover.
pub fn SmallPatch.anchor(self) -> Place {
  count = @places.size
  (columns, rows) = (@places.sum(place => place.column), @places.sum(place => place.row))
  @places.min_by(place => (place.column * count - columns).abs() + (place.row * count - rows).abs())
    else panic("a patch has a cell")
}
