// A patch is a connected group of cells that are all painted alike.
import ./coverage { Cause, Tolerance }
import ./field { Field, Place, Rate }
import ./run { Run }

// A merge is for tidying up. On a larger patch, it would undo the prescription.
const max_merged_hectares = 2

// A patch that's too small to follow, because less than half of its ground under open sections
// gets its rate. The percentage and the cause are of that ground, since no merge opens a section.
pub data SmallPatch { rate: Rate, places: List<Place>, percent_on_target: F64, cause: Cause }

spec fn are_adjacent(one: Place, other: Place) -> Bool {
  (one.column - other.column).abs() + (one.row - other.row).abs() == 1
}

// Two cells of the map that share a side, are painted alike, and are wholly inside any boundary.
spec fn are_joined(field: Field, one: Place, other: Place) -> Bool {
  are_adjacent(one, other)
    and field.cell(one) == field.cell(other)
    and field.has(one)
    and not field.fences_off(one)
    and field.has(other)
    and not field.fences_off(other)
}

// Each of these cells is joined to an earlier one, and so by a chain of them to `start`.
spec fn spread_from(field: Field, start: Place, places: [Place]) -> Bool {
  every index, place in places {
    place == start or any earlier in places[..index] { are_joined(field, earlier, place) }
  }
}

// No other cell is joined to one of these.
spec fn is_whole(field: Field, places: [Place]) -> Bool {
  every place in places {
    every other: Place {
      if are_joined(field, place, other) { places.has(other) }
    }
  }
}

// The cells that can be reached from `start` by their sides, without crossing a different cell or
// one that the boundary fences off. So a cell that's fenced off is a patch by itself.
pub fn patch_at(field: Field, start: Place) -> List<Place> {
  // A fill never gets from one exclusion to another by way of ground outside the boundary.
  claim spread_from(field, start, result)
  claim result.has(start) == field.has(start) and is_whole(field, result)

  if field.has(start) and field.fences_off(start) { return [start] }
  var is_seen = List.filled(field.cells.size, false)
  flood(field, start, edit is_seen)
}

spec fn is_marked(field: Field, marks: [Bool], place: Place) -> Bool {
  field.has(place) and marks.get(field.index_of(place)) == true
}

// Finds the patch at `start`, and marks it as seen. The patches that are seen already are left out.
fn flood(field: Field, start: Place, edit is_seen: [Bool]) -> List<Place> {
  proved require is_seen.size == field.cells.size
  claim spread_from(field, start, result)
  claim if field.has(start) and not field.fences_off(start) { is_marked(field, is_seen, start) }
  claim every place: Place {
    result.has(place)
      == (is_marked(field, is_seen, place) and not is_marked(field, old is_seen, place))
  }

  claim every place: Place {
    if is_marked(field, old is_seen, place) { is_marked(field, is_seen, place) }
  }

  claim every place in result {
    every other: Place {
      if are_joined(field, place, other) { is_marked(field, is_seen, other) }
    }
  }

  var places = List<Place>(), waiting: List<Place> = [start]
  while waiting.pop() is some(place) {
    invariant every it in places {
      field.cell(it) == field.cell(start) and field.has(it) and not field.fences_off(it)
    }

    invariant every it in waiting {
      it == start or any found in places { are_adjacent(found, it) }
    }

    invariant if field.has(start) and not field.fences_off(start) {
      is_marked(field, is_seen, start) or waiting.has(start)
    }

    invariant every it: Place {
      if is_marked(field, old is_seen, it) { is_marked(field, is_seen, it) }
    }

    invariant every it in places {
      every other: Place {
        if are_joined(field, it, other) { is_marked(field, is_seen, other) or waiting.has(other) }
      }
    }

    if not field.has(place) or field.cell(place) != field.cell(start) { continue }
    if field.fences_off(place) { continue }
    if replace(edit is_seen[field.index_of(place)], true) { continue }
    places.push(place)
    waiting.extend(place.neighbors())
  }

  places
}

// The largest come first.
pub fn too_small(run: Run, tolerance: Tolerance) -> List<SmallPatch> {
  claim every patch in result { is_whole(run.field, patch.places) }

  var found = List<SmallPatch>(), is_seen = List.filled(run.field.cells.size, false)
  for index, cell in run.field.cells {
    invariant is_seen.size == run.field.cells.size
    invariant every patch in found { is_whole(run.field, patch.places) }
    invariant every one: Place {
      every other: Place {
        if are_joined(run.field, one, other) {
          is_marked(run.field, is_seen, one) == is_marked(run.field, is_seen, other)
        }
      }
    }

    rate = cell.rate() else continue
    if is_seen[index] { continue }
    places = flood(run.field, run.field.place_of(index), edit is_seen)
    tally = coverage.tally_places(run, places, tolerance).under_open_sections()
    if tally.on_target * 2 >= tally.total() { continue }
    cause =
      Cause.all.max_by(each_cause => tally.caused_by(each_cause)) else panic("there are causes")
    found.push(SmallPatch {
      rate,
      places,
      percent_on_target: tally.percent(tally.on_target),
      cause,
    })
  }

  found.sorted_by(patch => -patch.places.size)
}

// The patch's own cell that's nearest to its middle, which a ring or a crescent doesn't cover.
pub fn SmallPatch.anchor(self) -> Place {
  count = @places.size
  (columns, rows) = (@places.sum(place => place.column), @places.sum(place => place.row))
  @places.min_by(place => (place.column * count - columns).abs() + (place.row * count - rows).abs())
    else panic("a patch has a cell")
}

// The other rate that has the longest border with a patch. A tie goes to the lower rate.
fn surrounding_rate(field: Field, places: [Place]) -> Rate? {
  var borders = Map<Rate, Int>()
  for place in places {
    for neighbor in place.neighbors() {
      rate = field.cell(neighbor).rate() else continue
      if field.cell(neighbor) != field.cell(place) { borders.get_or_insert(rate, 0) += 1 }
    }
  }

  borders.keys().max_by(rate => (borders[rate], -rate))
}

pub fn SmallPatch.is_too_large_to_merge(self, field: Field) -> Bool {
  @places.size * field.cell_meters * field.cell_meters > max_merged_hectares * 10_000
}

// The rate that a patch would get if it were merged by itself, or none if it can't be merged.
pub fn SmallPatch.merged_rate(self, field: Field) -> Rate? {
  if @is_too_large_to_merge(field) { none } else { surrounding_rate(field, @places) }
}

// Repaints each of these patches that isn't too large at the rate around it, the smallest first.
pub fn merge(edit field: Field, patches: [SmallPatch]) {
  claim field.excludes_the_same(old field)

  // No merge repaints a patch that had over 2 ha beforehand, or one that wasn't chosen.
  claim every place: Place {
    field.cell(place) == (old field).cell(place) or any patch in patches {
      patch.places.has(place)
        and patch.places.size * field.cell_meters * field.cell_meters <= 20_000
    }
  }

  allowed = patches.filter(patch => not patch.is_too_large_to_merge(field))
  chosen = Set.of(allowed.flat_map(patch => patch.places))
  for patch in allowed.sorted_by(it => it.places.size) {
    invariant every place: Place {
      field.cell(place) == (old field).cell(place) or chosen.has(place)
    }

    // The patch may have been found before its ground was excluded.
    if field.cell(patch.anchor()) == :excluded { continue }

    // An earlier merge may have joined this patch to others. If they aren't all being merged, then
    // it has found a home already.
    places = patch_at(field, patch.anchor())
    if not places.all(place => chosen.has(place)) { continue }
    rate = surrounding_rate(field, places) else continue
    field.paint_all(places, :crop(rate))
  }
}
