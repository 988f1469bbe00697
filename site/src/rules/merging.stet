// Merges small patches into the rate that's around them.
import ./field { Field, Place, Rate }
import ./patches { patch_at }
import ./small_patches { SmallPatch }

// A merge is for tidying up. On a larger patch, it would undo the prescription.
const max_merged_hectares = 2

pub fn is_too_large(field: Field, patch: SmallPatch) -> Bool {
  patch.places.size * field.cell_meters * field.cell_meters > max_merged_hectares * 10_000
}

// The rate that a patch would get if it were merged by itself, or none if it can't be merged.
pub fn rate_for(field: Field, patch: SmallPatch) -> Rate? {
  if is_too_large(field, patch) { none } else { surrounding_rate(field, patch.places) }
}

// Repaints each of these patches that isn't too large at the rate around it, the smallest first.
pub fn merge(edit field: Field, patches: [SmallPatch]) {
  claim field.excludes_the_same(old field)

  // No merge repaints a patch that had over 2 ha beforehand, or one that wasn't chosen.
  claim every place: Place {
    field.cell(place) == (old field).cell(place) or any patch in patches {
      patch.places.has(place)
        and patch.places.size * field.cell_meters * field.cell_meters <= 20_000
    }
  }

  allowed = patches.filter(patch => not is_too_large(field, patch))
  chosen = Set.of(allowed.flat_map(patch => patch.places))
  for patch in allowed.sorted_by(it => it.places.size) {
    invariant every place: Place {
      field.cell(place) == (old field).cell(place) or chosen.has(place)
    }

    // An earlier merge may have joined this patch to others. If they aren't all being merged, then
    // it has found a home already.
    places = patch_at(field, patch.anchor())
    if not places.all(place => chosen.has(place)) { continue }
    rate = surrounding_rate(field, places) else continue
    field.paint_all(places, :crop(rate))
  }
}

// The other rate that has the longest border with a patch. A tie goes to the lower rate.
fn surrounding_rate(field: Field, places: [Place]) -> Rate? {
  var borders = Map<Rate, Int>()
  for place in places {
    for neighbor in place.neighbors() {
      rate = field.cell(neighbor).rate() else continue
      if field.cell(neighbor) != field.cell(place) { borders.get_or_insert(rate, 0) += 1 }
    }
  }

  borders.keys().max_by(rate => (borders[rate], -rate))
}
