import ./farm
import ./globe { Polygon }
import ./sketches { sketch }

test "cells that only touch at a corner are separate patches" {
  expect patch_at(sketch(["21", "12"]), Place { column: 0, row: 0 }).size == 1
}

// A slow model of a fill with Back to crop, which lifts a cell at a time until there's none to
// lift.
fn lifted_from(field: Field, start: Place) -> Field {
  var lifted = copy field
  for _ in field.cells {
    for index, cell in field.cells {
      place = field.place_of(index)
      is_beside = place.neighbors().any(other => lifted.cell(other) != field.cell(other))
      if cell == :excluded and (place == start or is_beside) { lifted.paint(place, :crop(300)) }
    }
  }

  lifted
}

test "Back to crop fills the exclusion that's clicked, and none that's beyond a part cell" (
  paints: List<Bool>,
) {
  // This has part cells along two sides, and round a pond.
  pond = farm.in_meters([(11.0, 6.0), (19.0, 6.0), (19.0, 14.0), (11.0, 14.0)], 22.0)
  var field = farm.field_in(Polygon { ..farm.of_size(32.0, 22.0), holes: [pond] })
  for index, place in field.crop_places() {
    if not paints.is_empty() and paints[index % paints.size] { field.paint(place, :excluded) }
  }

  for index in 0..field.cells.size {
    var filled = copy field
    filled.paint_all(patch_at(field, field.place_of(index)), :back_to_crop(300))
    expect filled.cells == lifted_from(field, field.place_of(index)).cells
  }
}
