import ./coverage { Verdict }
import ./farm
import ./globe { Polygon }
import ./sketches { Paint, SmallCount, mixed, sketch, small }
import ./spreader { Spreader, Tenths }

fn flagged(run: Run) -> List<(Int, Int, Cause)> {
  too_small(run, 10).map(patch => (Int(patch.rate), Int(patch.places.size), patch.cause))
}

fn stripe() -> Field { sketch(["11111311111111", "11111311111111"]) }

test "a stripe can be followed along its length, but not across it" {
  expect flagged(Run(stripe(), small, 0)) == []
  expect flagged(Run(stripe(), small, 90)) == [(300, 2, :lag)]
}

test "a stripe that's narrower than a section can't be followed even along its length" {
  expect flagged(Run(stripe(), Spreader { ..small, sections: 1 }, 0)) == [(300, 2, :width)]
}

test "a patch is flagged if less than half of it is on target, and not at just half" {
  // The meter takes 8 steps to get within 4%, and 9 if it has 25 kg/ha further to go.
  var field = sketch(["1333311111111"])
  expect too_small(Run(field, small, 90), 4) == []
  field.paint(Place { column: 0, row: 0 }, :crop(75))
  expect too_small(Run(field, small, 90), 4).map(patch => patch.percent_on_target) == [43.75]
}

// How each tile of these cells fares, if its section is open. A tile is 1 m wide and a step long.
fn open_tiles(run: Run, places: [Place]) -> List<Verdict> {
  var verdicts = List<Verdict>()
  for place in places {
    for x in place.column * 10_000..(place.column + 1) * 10_000 by 1000 {
      for y in place.row * 10_000..(place.row + 1) * 10_000 by 2500 {
        spot = coverage.spot_at(run, x, y, 10) else continue
        if run.stretch_over(x, y) != :shut { verdicts.push(spot.verdict) }
      }
    }
  }

  verdicts
}

type SectionMeters = Int where 4 <= it <= 30

test "a patch is judged by its ground under open sections, and by nothing else" (
  columns: SmallCount,
  rows: SmallCount,
  paints: List<Paint>,
  section_meters: SectionMeters,
) {
  field = mixed(columns, rows, paints, 10)
  run = Run(field, Spreader { width_meters: Tenths.units(section_meters * 20), sections: 2 }, 0)
  listed = too_small(run, 10)
  for place in field.crop_places() {
    places = patch_at(field, place)
    tiles = open_tiles(run, places)
    hits = tiles.count(verdict => verdict == :on_target)
    found = listed.first_where(patch => patch.places.has(place))
    expect (found is not none) == (hits * 2 < tiles.size)
    patch = found else continue
    expect patch.places.size == places.size
    expect patch.percent_on_target == F64(hits * 100) / F64(tiles.size)
    expect tiles.count(verdict => verdict.cause() == patch.cause) * 2 >= tiles.size - hits
  }
}

test "shut ground doesn't count for a patch of 0, though it's on target" {
  // The one pass is over the first two cells, and gives both 150 kg/ha.
  run = Run(sketch(["300"]), Spreader { ..small, sections: 1 }, 0)
  expect flagged(run) == [(0, 2, :width), (300, 1, :width)]
}

test "at any angle, a patch that no section opens over isn't listed" {
  run = Run(sketch(["3#1111", "##1111", "111111", "111111"]), small, each(1, 30, 45, 135, 179))
  expect flagged(run) == [] and run.kilograms() > 0
}

test "cells that only touch at a corner are separate patches" {
  expect patch_at(sketch(["21", "12"]), Place { column: 0, row: 0 }).size == 1
}

// A slow model of a fill with Back to crop, which lifts a cell at a time until there's none to
// lift.
fn lifted_from(field: Field, start: Place) -> Field {
  var lifted = copy field
  for _ in field.cells {
    for index, cell in field.cells {
      place = field.place_of(index)
      is_beside = place.neighbors().any(other => lifted.cell(other) != field.cell(other))
      if cell == :excluded and (place == start or is_beside) { lifted.paint(place, :crop(300)) }
    }
  }

  lifted
}

test "Back to crop fills the exclusion that's clicked, and none that's beyond a part cell" (
  paints: List<Bool>,
) {
  // This has part cells along two sides, and round a pond.
  pond = farm.in_meters([(11.0, 6.0), (19.0, 6.0), (19.0, 14.0), (11.0, 14.0)], 22.0)
  var field = farm.field_in(Polygon { ..farm.of_size(32.0, 22.0), holes: [pond] })
  for index, place in field.crop_places() {
    if not paints.is_empty() and paints[index % paints.size] { field.paint(place, :excluded) }
  }

  for index in 0..field.cells.size {
    var filled = copy field
    filled.paint_all(patch_at(field, field.place_of(index)), :back_to_crop(300))
    expect filled.cells == lifted_from(field, field.place_of(index)).cells
  }
}

// Merges the patches that are at these columns of the first row.
fn merged(rows: [Str], columns: [Int]) -> Field {
  var field = sketch(rows)
  chosen = columns.map(column => SmallPatch {
    rate: 0,
    places: patch_at(field, Place { column, row: 0 }),
    percent_on_target: 0.0,
    cause: :lag,
  })

  merge(edit field, chosen)
  field
}

test "a patch merges into the rate that it has the longest border with" {
  expect merged(["1522", "1222"], [1]) == sketch(["1222", "1222"])
  expect merged(["#5#1"], [1]) == sketch(["#5#1"])
}

test "between borders of the same length, the lower rate wins" {
  expect merged(["152"], [1]) == sketch(["112"]) and merged(["251"], [1]) == sketch(["211"])
}

test "small patches side by side leave no island behind" {
  expect merged(["9994339999"], [3, 4]) == sketch(["9999999999"])
}

test "merging never repaints a patch that wasn't chosen" {
  expect merged(["1111511999"], [4, 5]) == sketch(["1111111999"])
}

test "merging a patch whose ground is now excluded doesn't turn it back into crop" {
  expect merged(["1#1"], [1]) == sketch(["1#1"])
}

test "whatever is listed, merging it all keeps the rate of every patch of over 2 ha" (
  paints: List<Paint>,
  stretch: SmallCount,
) {
  // A cell has 0.25 ha, and each paint runs on for some cells, so patches come in all sizes.
  before = mixed(7, 7, paints.flat_map(paint => List.filled(stretch + 3, paint)), 50)
  listed = too_small(Run(before, Spreader { rate_change: 1, speed_kmh: 40 }, 0), 1)
  var after = copy before
  merge(edit after, listed)
  for place in before.crop_places() {
    if before.hectares(patch_at(before, place).size) > 2.0 {
      expect after.cell(place) == before.cell(place)
    }
  }
}
