import ./field { Cell, CellMeters }
import ./geometry { Footprint }
import ./grid { Grid }
import ./sketches { SmallCount, sketch, small, tiled }

fn kg_per_hectare(run: Run, east_meters: Int, south_meters: Int) -> F64 {
  F64(run.stretch_over(east_meters * 1000, south_meters * 1000).given()) / 1000.0
}

test "an even field takes its rate times its area, in passes that go back and forth" {
  run = Run(sketch(["22222", "22222", "22222"]), small, 0)
  expect run.passes.map(pass => pass.grams) == [12_000, 12_000, 6000]
  expect run.passes.map(pass => pass.is_return) == [false, true, false]
  expect run.passes.map(pass => pass.step_count()) == [12, 12, 12]
}

test "the rate lags on opposite sides of a border in opposite passes" {
  run = Run(sketch(["111333", "111333", "111333", "111333"]), small, 90)

  // The first pass is the northern one, and goes east.
  expect [29, 31, 41, 51].map(east => kg_per_hectare(run, east, 5)) == [100.0, 112.5, 212.5, 300.0]
  expect [31, 29, 19, 9].map(east => kg_per_hectare(run, east, 25)) == [300.0, 287.5, 187.5, 100.0]
  expect run.passes.map(pass => pass.grams) == [20_000, 28_000]
}

test "the rate changes as fast for each meter when the cells are larger" {
  // A step is 5 m, in which the rate climbs by 50 kg/ha.
  run = Run(sketch(["1133"], cell_meters: 20), small, 90)
  expect [39, 41, 56, 61].map(east => kg_per_hectare(run, east, 5)) == [100.0, 125.0, 275.0, 300.0]
}

test "the look-ahead is rounded to the nearest step" {
  // Two seconds is 10 m, which is nearest to two steps of 6.25 m. The border is at 50 m.
  run = Run(sketch(["1133"], cell_meters: 25), Spreader { ..small, look_ahead_seconds: 2 }, 90)
  expect [37, 38].map(east => kg_per_hectare(run, east, 5)) == [100.0, 131.25]
}

test "a wide section's mean counts every cell under it" {
  run = Run(sketch(["118"]), Spreader { ..small, width_meters: 30, sections: 1 }, 0)
  expect run.stretch_over(5000, 5000).given() == 333_333
}

test "a quick meter that crosses a border at a slant favors neither side" {
  machine = Spreader { ..small, sections: 8, rate_change: 6000, speed_kmh: 1 }
  run = Run(sketch(["1133"; 12]), machine, each(30, 60, 120))
  on_border = List.filled_by(1000, index => run.stretch_over(20_000, 10_000 + index * 100).given())
  expect 190_000 <= on_border.sum() / 1000 <= 210_000
}

test "a section that lies over two rates gives both their mean" {
  run = Run(sketch(["13", "13"]), Spreader { ..small, sections: 1 }, 0)
  expect [5, 15].map(east => kg_per_hectare(run, east, 5)) == [200.0, 200.0]
}

test "an excluded cell shuts off the whole of its section, and no other" {
  run = Run(sketch(["1111", "1#11", "1111"]), Spreader { ..small, width_meters: 40 }, 0)
  expect [5, 15, 25, 35].map(east => kg_per_hectare(run, east, 15)) == [0.0, 0.0, 100.0, 100.0]
  expect [9, 11, 19, 21].map(south => kg_per_hectare(run, 5, south)) == [100.0, 0.0, 0.0, 100.0]
}

test "a swath with nothing to spread is skipped, and the next pass still comes back" {
  run = Run(sketch(["11##11"]), small, 0)
  expect run.passes.map(pass => (pass.swath, pass.is_return)) == [(0, false), (2, true)]
}

test "a field with no crop has no passes" {
  expect Run(sketch(["##"]), small, each(0, 37)).passes == []
}

test "at any angle, the middle of a field is all spread, and little is lost at the edges" {
  field = Field(20, 20, 10, :crop(100))
  run = Run(field, Spreader { ..small, sections: 8 }, each(1, 30, 45, 89, 120, 179))
  for east in 5..=195 by 10 {
    for south in 5..=195 by 10 { expect kg_per_hectare(run, east, south) == 100.0 }
  }

  // A footprint is 2.5 m square, so no more than its diagonal is lost along each edge.
  expect 372_000 <= run.passes.sum(pass => pass.grams) <= 400_000
}

test "no ground gets more than the highest rate, and excluded ground gets nothing" (
  columns: SmallCount,
  rows: SmallCount,
  cells: List<Cell>,
  machine: Spreader,
  bearing: Bearing,
) {
  field = tiled(columns, rows, cells)
  run = Run(field, machine, bearing)
  highest = field.highest_rate() * 1000
  for index, cell in field.cells {
    bounds = shutoff.bounds_of(field, field.place_of(index))
    limit = if cell == :excluded { 0 } else { highest }
    for x in [bounds.x.low, bounds.x.high] {
      for y in [bounds.y.low, bounds.y.high] { expect 0 <= run.stretch_over(x, y).given() <= limit }
    }
  }
}

test "the passes weigh what lands on the ground, and the meter never outruns its limit" {
  field = sketch(["115599", "1#5599", "115599", "995511", "99551#"])
  run = Run(field, Spreader { ..small, sections: 3 }, each(0, 20, 90, 133))

  // Add up the ground in squares of 20 cm, of which a hectare has 250,000.
  var doses = 0
  for x in 100..60_000 by 200 {
    for y in 100..50_000 by 200 { doses += run.stretch_over(x, y).given() }
  }

  grams = run.pass_grams().sum()
  expect (doses / 250_000 - grams).abs() < grams / 200

  // A step is 2.5 m, in which this spreader can change by 25 kg/ha.
  for lane in run.lanes {
    for step in 1..lane.size {
      if lane[step - 1] is :open(_, before) and lane[step] is :open(_, after) {
        expect (after - before).abs() <= 25_000
      }
    }
  }
}

type SectionMeters = Int where 4 <= it <= 8

test "going north and south, the passes so far weigh what has landed, to the gram" (
  columns: SmallCount,
  rows: SmallCount,
  cells: List<Cell>,
  cell_meters: CellMeters,
  sections: SmallCount,
  section_meters: SectionMeters,
) {
  // With crop in its first column, the field's first swath starts at the map's west edge.
  field = tiled(columns, rows, [Cell.crop(333)] + cells, cell_meters: cell_meters)
  width = sections * section_meters
  run = Run(field, Spreader { width_meters: spreader.Tenths.units(width * 10), sections }, 0)

  // No stretch's edge crosses a tile that's a meter wide and a quarter of a cell long.
  tile_mm = cell_meters * 250
  var doses = 0
  for west in 0..field.width_meters() by width {
    for east in west..west + width {
      for tile in 0..rows * 4 {
        doses += run.stretch_over(east * 1000, tile * tile_mm).given()
      }
    }

    so_far = run.passes.filter(pass => pass.swath <= west / width)
    expect so_far.sum(pass => Int(pass.grams)) == (doses * tile_mm).ceil_div(10_000_000)
  }
}

test "a width that doesn't divide into whole millimeters still lines up with a track" {
  run = Run(sketch(["11##11"]), Spreader { ..small, sections: each(3, 6, 7) }, 0)
  expect run.passes.map(pass => pass.grams) == [2000, 2000]
}

test "looking ahead doesn't move the meter before a pass has begun" {
  // The first pass starts 30 m east of the second, and should start at 100 kg/ha.
  field = sketch(["###1333", "#######", "1111111"])
  run = Run(field, Spreader { ..small, look_ahead_seconds: 6 }, 90)
  expect kg_per_hectare(run, 31, 5) == 112.5
}

test "a section that's narrow beside its cells still aims at the mean" {
  // The sixth section has 5 m over 100 kg/ha, and 4 m over 300.
  run = Run(sketch(["13"], cell_meters: 50), Spreader { width_meters: 36, sections: 4 }, 0)
  expect kg_per_hectare(run, 47, 5) == 188.889
}

// A plain model: the rates at evenly spaced points across the middle of a footprint.
fn rates_across(field: Field, footprint: Footprint, points: Int) -> List<Int> {
  (east, south) = (F64(footprint.heading.east), F64(footprint.heading.south))
  (along, width) =
    (F64(footprint.along.middle()), F64(footprint.across.high + 1 - footprint.across.low))
  List.filled_by(points, point => {
    across = F64(footprint.across.low) + width * (F64(point) + 0.5) / F64(points)
    x = (along * east - across * south) / (east * east + south * south)
    y = (along * south + across * east) / (east * east + south * south)
    Int(
      field.cell_under(x.to_int_clamped(0, 1_000_000), y.to_int_clamped(0, 1_000_000)).rate() else 0
    )
  })
}

test "at any angle and any size, a section aims at the mean of the paint under it" (
  cells: List<Cell>,
  cell_meters: CellMeters,
  machine: Spreader,
  bearing: Bearing,
  chosen: u8,
) {
  field = tiled(5, 4, [Cell.crop(0), Cell.crop(600)] + cells, cell_meters: cell_meters)
  run = Run(field, machine, bearing)
  step = Int(chosen) % run.layout.steps
  for lane, stretches in run.lanes {
    :open(wanted, _) = stretches[step] else continue
    rates = rates_across(field, run.layout.footprint(lane, step), 1000)

    // The model can be a point out at each of the 7 borders between these rows and columns.
    expect (wanted - rates.sum()).abs() <= 7 * field.highest_rate()
  }
}

test "10 ha at 125 kg/ha is 1,250 kg, even if no pass is a whole number of grams" {
  run = Run(Grid(400, 250).field_at(125), Spreader { width_meters: 12.5, sections: 2 }, 0)
  expect run.kilograms() == 1250
}
