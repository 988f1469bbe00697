import ./coverage { Verdict }
import ./field { Field }
import ./patches { patch_at }
import ./sketches { Paint, SmallCount, mixed, sketch, small }
import ./spreader { Spreader, Tenths }

fn flagged(run: Run) -> List<(Int, Int, Cause)> {
  too_small(run, 10).map(patch => (Int(patch.rate), Int(patch.places.size), patch.cause))
}

fn stripe() -> Field { sketch(["11111311111111", "11111311111111"]) }

test "a stripe can be followed along its length, but not across it" {
  expect flagged(Run(stripe(), small, 0)) == []
  expect flagged(Run(stripe(), small, 90)) == [(300, 2, :lag)]
}

test "a stripe that's narrower than a section can't be followed even along its length" {
  expect flagged(Run(stripe(), Spreader { ..small, sections: 1 }, 0)) == [(300, 2, :width)]
}

test "a patch is flagged if less than half of it is on target, and not at just half" {
  // The meter takes 8 steps to get within 4%, and 9 if it has 25 kg/ha further to go.
  var field = sketch(["1333311111111"])
  expect too_small(Run(field, small, 90), 4) == []
  field.paint(Place { column: 0, row: 0 }, :crop(75))
  expect too_small(Run(field, small, 90), 4).map(patch => patch.percent_on_target) == [43.75]
}

// How each tile of these cells fares, if its section is open. A tile is 1 m wide and a step long.
fn open_tiles(run: Run, places: [Place]) -> List<Verdict> {
  var verdicts = List<Verdict>()
  for place in places {
    for x in place.column * 10_000..(place.column + 1) * 10_000 by 1000 {
      for y in place.row * 10_000..(place.row + 1) * 10_000 by 2500 {
        spot = coverage.spot_at(run, x, y, 10) else continue
        if run.stretch_over(x, y) != :shut { verdicts.push(spot.verdict) }
      }
    }
  }

  verdicts
}

type SectionMeters = Int where 4 <= it <= 30

test "a patch is judged by its ground under open sections, and by nothing else" (
  columns: SmallCount,
  rows: SmallCount,
  paints: List<Paint>,
  section_meters: SectionMeters,
) {
  field = mixed(columns, rows, paints, 10)
  run = Run(field, Spreader { width_meters: Tenths.units(section_meters * 20), sections: 2 }, 0)
  listed = too_small(run, 10)
  for place in field.crop_places() {
    places = patch_at(field, place)
    tiles = open_tiles(run, places)
    hits = tiles.count(verdict => verdict == :on_target)
    found = listed.first_where(patch => patch.places.has(place))
    expect (found is not none) == (hits * 2 < tiles.size)
    patch = found else continue
    expect patch.places.size == places.size
    expect patch.percent_on_target == F64(hits * 100) / F64(tiles.size)
    expect tiles.count(verdict => verdict.cause() == patch.cause) * 2 >= tiles.size - hits
  }
}

test "shut ground doesn't count for a patch of 0, though it's on target" {
  // The one pass is over the first two cells, and gives both 150 kg/ha.
  run = Run(sketch(["300"]), Spreader { ..small, sections: 1 }, 0)
  expect flagged(run) == [(0, 2, :width), (300, 1, :width)]
}

test "at any angle, a patch that no section opens over isn't listed" {
  run = Run(sketch(["3#1111", "##1111", "111111", "111111"]), small, each(1, 30, 45, 135, 179))
  expect flagged(run) == [] and run.kilograms() > 0
}
