import ./field { CellMeters }
import ./geometry { Bearing }
import ./layout
import ./sketches { Paint, SmallCount, mixed, sketch, small }
import ./spreader { Spreader }

fn in_square_meters(
  on_target: Int = 0,
  too_much: Int = 0,
  too_little: Int = 0,
  causes: [Int; 3] = [0; 3],
) -> Tally {
  grains = grains_per_square_meter
  Tally {
    on_target: on_target * grains,
    too_much: too_much * grains,
    too_little: too_little * grains,
    causes: [causes[0] * grains, causes[1] * grains, causes[2] * grains],
  }
}

test "a spot that's right at the tolerance is on target" {
  expect judge(200, :open(200_000, 220_000), 10) == :on_target
  expect judge(200, :open(200_000, 220_001), 10) == :too_much(:lag)
  expect judge(200, :open(200_000, 180_000), 10) == :on_target
  expect judge(200, :open(200_000, 179_999), 10) == :too_little(:lag)
}

test "ground that's painted 0 is on target only if it gets nothing" {
  expect judge(0, :shut, 10) == :on_target
  expect judge(0, :open(0, 1), 10) == :too_much(:lag)
}

test "a slow meter gives too little going up, and too much coming down" {
  // Going east, 7 steps are under 270 kg/ha. Coming back, 8 are over 110. Each is 2.5 m by 20 m.
  run = Run(sketch(["111333", "111333", "111333", "111333"]), small, 90)
  tally = tally_field(run, 10)
  expect tally
    == in_square_meters(on_target: 1650, too_much: 400, too_little: 350, causes: [750, 0, 0])
  expect tally.percent(tally.on_target) == 68.75
  expect hectares(tally.too_much) == 0.04
}

test "wide sections and shutoffs are told apart" {
  run = Run(sketch(["13", "2#"]), Spreader { ..small, sections: 1 }, 0)
  expect tally_field(run, 10)
    == in_square_meters(too_much: 100, too_little: 200, causes: [0, 200, 100])
}

test "the whole of a larger cell is counted" {
  // Of 16 steps, those at 125, 175 and 225 kg/ha miss. Each is 5 m by 20 m.
  run = Run(sketch(["1133"], cell_meters: 20), small, 90)
  expect tally_field(run, 10)
    == in_square_meters(on_target: 1300, too_little: 300, causes: [300, 0, 0])
  expect hectares(tally_field(run, 10).too_little) == 0.03
}

test "the least miss on the largest field keeps the score under 100" {
  whole = 5000 * 5000 * grains_per_square_meter
  expect Tally { on_target: whole }.score() == 100.0
  expect Tally { on_target: whole - 1, too_much: 1 }.score() == 99.9
  expect Tally { on_target: whole - 1, too_little: 1 }.score() == 99.9
}

test "a section's share of any width is a whole number of grains" {
  expect grains_per_square_meter % (layout.steps_per_cell * 10 * each(1..=limits.sections.most))
    == 0
}

// Square meters on target, with too much and with too little, and then for each cause.
data Survey { areas: [F64; 6] = [0.0; 6] }

// Adds a bit of ground that all fares like the point at its middle. These are in millimeters.
fn Survey.add(edit self, run: Run, x: F64, y: F64, area: F64) {
  (whole_x, whole_y) = (x.floor().to_int() else never, y.floor().to_int() else never)
  spot = spot_at(run, whole_x, whole_y, 10) else return
  kind = match spot.verdict {
    :on_target => 0
    :too_much(_) => 1
    :too_little(_) => 2
  }

  @areas[kind] += area / 1e6
  if spot.verdict.cause() is some(cause) { @areas[3 + Int(cause)] += area / 1e6 }
}

fn Survey.expect_tally(self, run: Run, within: F64) {
  tally = tally_field(run, 10)
  [lag, width, shutoff] = tally.causes
  counted = [tally.on_target, tally.too_much, tally.too_little, lag, width, shutoff]
  for kind, area in counted {
    expect (hectares(area) * 10_000.0 - @areas[kind]).abs() <= within
  }
}

test "at 0° and 90°, every area is right to a square centimeter" (
  columns: SmallCount,
  rows: SmallCount,
  paints: List<Paint>,
  cell_meters: CellMeters,
  machine: Spreader,
  goes_north: Bool,
) {
  field = mixed(columns, rows, paints, cell_meters)
  run = Run(field, machine, if goes_north { 0 } else { 90 })
  (wide, long) = if goes_north { (columns, rows) } else { (rows, columns) }
  first = field.crop_places().map(it => if goes_north { it.column } else { it.row }).min() else 0
  (cell, section) = (F64(field.cell_mm()), F64(machine.width_mm()) / F64(machine.sections))

  // Cut the ground at each side of a cell or a section, and at each step.
  var edges = List.filled_by(wide + 1, index => F64(index) * cell)
  for lane in 0..run.lanes.size { edges.push(F64(first) * cell + F64(lane + 1) * section) }
  edges.sort_with((a, b) => a < b)
  var survey = Survey {}
  for index in 1..edges.size {
    (across, width) = ((edges[index - 1] + edges[index]) / 2.0, edges[index] - edges[index - 1])
    for step in 0..long * 4 {
      along = (F64(step) + 0.5) * cell / 4.0
      (x, y) = if goes_north { (across, along) } else { (along, across) }
      survey.add(run, x, y, width * cell / 4.0)
    }
  }

  survey.expect_tally(run, 0.0001)
}

// Follows a thin line from end to end of the passes, and adds each bit of it between two borders.
fn Survey.walk(edit self, run: Run, across: F64, width: F64) {
  (layout, cell) = (run.layout, F64(run.field.cell_mm()))
  (east, south) = (F64(layout.heading.east), F64(layout.heading.south))
  scale = east * east + south * south
  var borders = List.filled_by(
    layout.steps + 1,
    step => F64(layout.along_start + step * layout.step_mm * 10_000),
  )
  for column in 0..=run.field.columns {
    borders.push((F64(column) * cell * scale + across * south) / east)
  }

  for row in 0..=run.field.rows {
    borders.push((F64(row) * cell * scale - across * east) / south)
  }

  borders.sort_with((a, b) => a < b)
  for index in 1..borders.size {
    along = (borders[index - 1] + borders[index]) / 2.0
    (x, y) = ((along * east - across * south) / scale, (along * south + across * east) / scale)
    @add(run, x, y, (borders[index] - borders[index - 1]) * width / scale)
  }
}

type Slant = Bearing where it != 0 and it != 90

test "at a slant, every area is right to 2 m²" (
  paints: List<Paint>,
  cell_meters: CellMeters,
  machine: Spreader,
  bearing: Slant,
) {
  run = Run(mixed(4, 3, paints, cell_meters), machine, bearing)

  // Each lane is walked in lines that are at most 10 cm wide.
  lines = machine.width_mm().ceil_div(machine.sections * 100)
  width = F64(machine.width_mm() * 10_000) / F64(machine.sections * lines)
  var survey = Survey {}
  for line in 0..run.lanes.size * lines {
    survey.walk(run, F64(run.layout.across_start) + (F64(line) + 0.5) * width, width)
  }

  survey.expect_tally(run, 2.0)
}

test "on the largest field, what's on target is the open steps' area, to 10 cm²" {
  set_time_limit(2m)
  machine = Spreader { width_meters: 35.9, sections: 7 }
  run = Run(Field(100, 100, 50, :crop(150)), machine, each(0, 1, 45, 90, 133))
  open = run.lanes.sum(lane => lane.count(stretch => stretch != :shut))
  step_area = 35.9 / 7.0 * 12.5 * 1e8 / F64(run.layout.heading.length_squared())
  expect (hectares(tally_field(run, 10).on_target) * 10_000.0 - F64(open) * step_area).abs() < 0.001
}
