import ../drawing/route
import ./field { CellMeters, Field }
import ./geometry { Bearing }
import ./sketches { Paint, mixed, sketch }
import ./spreader { Spreader, Tenths }

// Each pass is one cell wide.
fn distances_on(rows: [Str], cell_meters: CellMeters, refill_at: RefillAt) -> List<Int?> {
  machine = Spreader { width_meters: Tenths.units(cell_meters * 10), sections: 1 }
  distances(Run(sketch(rows, cell_meters: cell_meters), machine, 0), refill_at)
}

// Passes 1 and 3 start three cells short of the south end, and pass 2 as far short of the north.
const ragged = ["1#1", "1#1", "1#1", "111", "#1#", "#1#", "#1#"]

test "a stop at just 100 m is near either end, and one at 103 m isn't" {
  // A stop is an eighth of a cell into its pass.
  expect distances_on(ragged, 32, :start_end)[2] is none
  expect distances_on(ragged, 32, :far_end)[1] is none
  expect distances_on(ragged, 33, :start_end)[2] == 100
  expect distances_on(ragged, 33, :far_end)[1] == 100
}

test "a distance of just 125 m rounds up, toward either end" {
  expect distances_on(ragged, 40, :start_end)[2] == 130
  expect distances_on(ragged, 40, :far_end)[1] == 130
}

test "the first stop gives no distance, and nor does any with Either end" {
  expect distances_on(ragged, 50, each(RefillAt.all))[0] is none
  expect distances_on(ragged, 50, :either_end) == [none, none, none]
}

test "an end is where the crop stops, and not where the map does" {
  rows = ["###", "###", "###", "111", "###", "###", "###"]
  expect distances_on(rows, 50, each(RefillAt.all)) == [none, none, none]
  expect distances_on(["##"], 50, :far_end) == []
}

// A plain model of how far the crop goes on from a point, toward a bearing. It tries every corner.
pub fn reach_from(field: Field, east: F64, north: F64, degrees: Int) -> F64 {
  angle = F64(degrees) * 3.14159265 / 180.0
  var farthest = 0.0
  for place in field.crop_places() {
    for (right, down) in [(0, 0), (0, 1), (1, 0), (1, 1)] {
      corner_east = F64((place.column + right) * field.cell_meters)
      corner_north = F64((field.rows - place.row - down) * field.cell_meters)
      reach = (corner_east - east) * angle.sin() + (corner_north - north) * angle.cos()
      farthest = max(farthest, reach)
    }
  }

  farthest
}

test "on any field and in any direction, just the stops that are far give their true distance" (
  paints: List<Paint>,
  machine: Spreader,
  bearing: Bearing,
  is_far_end: Bool,
) {
  driven = Run(mixed(7, 7, paints, 50), machine, bearing)
  toward = if is_far_end { bearing } else { bearing + 180 }
  for index, distance in distances(driven, if is_far_end { :far_end } else { :start_end }) {
    // The stop that's drawn is rounded to 10 cm.
    stop = route.first_spread(driven, driven.passes[index])
    reach = reach_from(driven.field, stop.x, 350.0 - stop.y, toward)
    match distance {
      some(meters) => expect index > 0
        and reach > 99.85
        and meters % 10 == 0
        and (F64(meters) - reach).abs() < 5.15
      none => expect index == 0 or reach < 100.15
    }
  }
}
