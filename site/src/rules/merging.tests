import ./run { Run }
import ./sketches { Paint, SmallCount, mixed, sketch }
import ./small_patches { too_small }
import ./spreader { Spreader }

// Merges the patches that are at these columns of the first row.
fn merged(rows: [Str], columns: [Int]) -> Field {
  var field = sketch(rows)
  chosen = columns.map(column => SmallPatch {
    rate: 0,
    places: patch_at(field, Place { column, row: 0 }),
    percent_on_target: 0.0,
    cause: :lag,
  })

  merge(edit field, chosen)
  field
}

test "a patch merges into the rate that it has the longest border with" {
  expect merged(["1522", "1222"], [1]) == sketch(["1222", "1222"])
  expect merged(["#5#1"], [1]) == sketch(["#5#1"])
}

test "between borders of the same length, the lower rate wins" {
  expect merged(["152"], [1]) == sketch(["112"]) and merged(["251"], [1]) == sketch(["211"])
}

test "small patches side by side leave no island behind" {
  expect merged(["9994339999"], [3, 4]) == sketch(["9999999999"])
}

test "merging never repaints a patch that wasn't chosen" {
  expect merged(["1111511999"], [4, 5]) == sketch(["1111111999"])
}

test "merging a patch whose ground is now excluded doesn't turn it back into crop" {
  expect merged(["1#1"], [1]) == sketch(["1#1"])
}

test "whatever is listed, merging it all keeps the rate of every patch of over 2 ha" (
  paints: List<Paint>,
  stretch: SmallCount,
) {
  // A cell has 0.25 ha, and each paint runs on for some cells, so patches come in all sizes.
  before = mixed(7, 7, paints.flat_map(paint => List.filled(stretch + 3, paint)), 50)
  listed = too_small(Run(before, Spreader { rate_change: 1, speed_kmh: 40 }, 0), 1)
  var after = copy before
  merge(edit after, listed)
  for place in before.crop_places() {
    if before.hectares(patch_at(before, place).size) > 2.0 {
      expect after.cell(place) == before.cell(place)
    }
  }
}
