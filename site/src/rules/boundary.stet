// A field's true boundary, and the grid of cells that's laid over it.
import ./field { CellCount, CellMeters, Place, max_cells_a_side }
import ./geometry { Span }
import ./globe { Frame, Polygon, Position }
import ./limits
import ./rings { Corner, Region, Ring }
import ./tangles

// A line that touches a cell may be rounded to just inside it, so this much of its rim is let off.
const rim_mm = 2

pub type Boundary {
  pub readonly polygon: Polygon,
  pub readonly frame: Frame,
  pub readonly columns: CellCount,
  pub readonly rows: CellCount,
  pub readonly cell_meters: CellMeters,
  // The polygon in the map's millimeters, from its north-west corner.
  pub readonly region: Region,
  // For each row and then each column, whether that cell is wholly inside.
  whole: List<List<Bool>>,
}
  claim are_inside(@whole, @region, @cell_meters * 1000)

// Each cell that's marked has every point in the region, apart from its outermost 2 mm.
spec fn are_inside(whole: [List<Bool>], region: Region, size: Int) -> Bool {
  every row, marks in whole {
    every column, is_whole in marks {
      if is_whole { has_cell(region, column, row, size) }
    }
  }
}

pub spec fn has_cell(region: Region, column: Int, row: Int, size: Int) -> Bool {
  every x in column * size + 2..=column * size + size - 2 {
    every y in row * size + 2..=row * size + size - 2 { region.has(x, y) }
  }
}

// Only the polygon is saved, so that no file can say that a cell is inside when it isn't.
pub Boundary is StandIn {
  fn stand_in(self) -> Polygon { copy @polygon }

  fn from_stand_in(take polygon: Polygon) -> Boundary? {
    Boundary(polygon) catch _ { none }
  }
}

// Lengths are in millimeters, and places are so far east and north in the polygon's frame.
pub type Unusable =
  | too_large(width: Int, height: Int)
  | crossing(east: Int, north: Int)
  | stray_hole(east: Int, north: Int)
  | no_whole_cell(cell_meters: Int)

pub fn Boundary.new(polygon: Polygon) -> Boundary fails Unusable {
  frame = polygon.frame()
  (width, height) = (to_mm(frame.size().0), to_mm(frame.size().1))
  if max(width, height) > limits.field_side.most * 1000 { fail Unusable.too_large(width, height) }

  cell_meters = max(max(width, height).ceil_div(max_cells_a_side * 1000), 5)
  size = cell_meters * 1000
  (columns, rows) = (width.ceil_div(size), height.ceil_div(size))
  region = Region {
    outer: on_map(polygon.outer, frame, rows * size),
    holes: polygon.holes.map(hole => on_map(hole, frame, rows * size)),
  }

  match tangles.find(region) {
    some(:crossing(at)) => fail Unusable.crossing(at.x, rows * size - at.y)
    some(:stray_hole(at)) => fail Unusable.stray_hole(at.x, rows * size - at.y)
    none => {}
  }

  whole = whole_cells(region, columns, rows, size)
  if not whole.any(row => row.has(true)) { fail Unusable.no_whole_cell(cell_meters) }

  Boundary { polygon, frame, columns, rows, cell_meters, region, whole }
}

fn to_mm(meters: F64) -> Int {
  (meters * 1000.0).round().to_int() else panic("the globe is finite")
}

fn on_map(line: [Position], frame: Frame, height_mm: Int) -> Ring {
  Ring(line.map(position => {
    (east, north) = frame.to_meters(position)
    Corner { x: to_mm(east), y: height_mm - to_mm(north) }
  }))
}

fn whole_cells(region: Region, columns: Int, rows: Int, size: Int) -> List<List<Bool>> {
  claim are_inside(result, region, size)

  spans = List.filled_by(columns, column => inside_rim(column, size))
  List.filled_by(rows, row => region.holds_each(spans, inside_rim(row, size)))
}

fn inside_rim(index: Int, size: Int) -> Span {
  Span { low: index * size + rim_mm, high: index * size + size - rim_mm }
}

// Whether all of a cell is inside the line, and out of the holes.
pub fn Boundary.holds(self, place: Place) -> Bool {
  claim if result {
    has_cell(@region, place.column, place.row, @cell_meters * 1000)
  }

  row = @whole.get(place.row) else return false
  row.get(place.column) == true
}

// The area that's inside the boundary, but in cells that are only partly so.
pub fn Boundary.hectares_left_out(self) -> F64 {
  count = @whole.sum(row => row.count(is_whole => is_whole))

  // With their rims, the whole cells can come to a little more than the boundary.
  max(@polygon.hectares() - F64(count * @cell_meters * @cell_meters) / 10_000.0, 0.0)
}

pub fn Unusable.reason(self, frame: Frame) -> Text {
  match self {
    :too_large(width, height) =>
      "The boundary is {in_meters(width)} wide and {in_meters(height)} from south to north. "
        + "A field can be at most {limits.field_side.most.with_commas()} m either way."
    :crossing(east, north) => "The boundary's lines cross {near(frame, east, north)}."
    :stray_hole(east, north) =>
      "A hole is outside the boundary, or inside another hole, {near(frame, east, north)}."
    :no_whole_cell(cell_meters) => "No whole cell of {cell_meters} m fits inside the boundary."
  }
}

// It rounds up, so that a length that's refused never reads as the limit.
fn in_meters(mm: Int) -> Text { "{mm.ceil_div(1000).with_commas()} m" }

fn near(frame: Frame, east: Int, north: Int) -> Text {
  "near {frame.describe(F64(east) / 1000.0, F64(north) / 1000.0)}"
}
