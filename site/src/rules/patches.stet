// A patch is a connected group of cells that are all painted alike.
import ./field { Field, Place, Rate }

// The cells that can be reached from `start` by their sides, without crossing a different cell or
// one that the boundary fences off. So a cell that's fenced off is a patch by itself.
pub fn patch_at(field: Field, start: Place) -> List<Place> {
  // A fill never gets from one exclusion to another by way of ground outside the boundary.
  claim spread_from(field, start, result)
  claim result.has(start) == field.has(start) and is_whole(field, result)

  if field.has(start) and field.fences_off(start) { return [start] }
  var is_seen = List.filled(field.cells.size, false)
  flood(field, start, edit is_seen)
}

// Visits every patch of crop, with its rate, in the order of their first cells. Listing them all
// first made Chromium collect so much garbage that a large Merge all took twice as long.
pub fn each_crop_patch(field: Field, visit: fn(Rate, List<Place>)) {
  var is_seen = List.filled(field.cells.size, false)
  for index, cell in field.cells {
    invariant every one: Place {
      every other: Place {
        if are_joined(field, one, other) {
          is_marked(field, is_seen, one) == is_marked(field, is_seen, other)
        }
      }
    }

    rate = cell.rate() else continue
    if is_seen[index] { continue }
    visit(rate, flood(field, field.place_of(index), edit is_seen))
  }
}

// Finds the patch at `start`, and marks it as seen. The patches that are seen already are left out.
fn flood(field: Field, start: Place, edit is_seen: [Bool]) -> List<Place> {
  proved require is_seen.size == field.cells.size
  claim spread_from(field, start, result)
  claim if field.has(start) and not field.fences_off(start) { is_marked(field, is_seen, start) }
  claim every place: Place {
    result.has(place)
      == (is_marked(field, is_seen, place) and not is_marked(field, old is_seen, place))
  }

  claim every place: Place {
    if is_marked(field, old is_seen, place) { is_marked(field, is_seen, place) }
  }

  claim every place in result {
    every other: Place {
      if are_joined(field, place, other) { is_marked(field, is_seen, other) }
    }
  }

  var places = List<Place>(), waiting: List<Place> = [start]
  while waiting.pop() is some(place) {
    invariant every it in places {
      field.cell(it) == field.cell(start) and field.has(it) and not field.fences_off(it)
    }

    invariant every it in waiting {
      it == start or any found in places { are_adjacent(found, it) }
    }

    invariant if field.has(start) and not field.fences_off(start) {
      is_marked(field, is_seen, start) or waiting.has(start)
    }

    invariant every it: Place {
      if is_marked(field, old is_seen, it) { is_marked(field, is_seen, it) }
    }

    invariant every it in places {
      every other: Place {
        if are_joined(field, it, other) { is_marked(field, is_seen, other) or waiting.has(other) }
      }
    }

    if not field.has(place) or field.cell(place) != field.cell(start) { continue }
    if field.fences_off(place) { continue }
    if replace(edit is_seen[field.index_of(place)], true) { continue }
    places.push(place)
    waiting.extend(place.neighbors())
  }

  places
}

spec fn are_adjacent(one: Place, other: Place) -> Bool {
  (one.column - other.column).abs() + (one.row - other.row).abs() == 1
}

// Two cells of the map that share a side, are painted alike, and are wholly inside any boundary.
spec fn are_joined(field: Field, one: Place, other: Place) -> Bool {
  are_adjacent(one, other)
    and field.cell(one) == field.cell(other)
    and field.has(one)
    and not field.fences_off(one)
    and field.has(other)
    and not field.fences_off(other)
}

// Each of these cells is joined to an earlier one, and so by a chain of them to `start`.
spec fn spread_from(field: Field, start: Place, places: [Place]) -> Bool {
  every index, place in places {
    place == start or any earlier in places[..index] { are_joined(field, earlier, place) }
  }
}

// No other cell is joined to one of these.
pub spec fn is_whole(field: Field, places: [Place]) -> Bool {
  every place in places {
    every other: Place {
      if are_joined(field, place, other) { places.has(other) }
    }
  }
}

spec fn is_marked(field: Field, marks: [Bool], place: Place) -> Bool {
  field.has(place) and marks.get(field.index_of(place)) == true
}
