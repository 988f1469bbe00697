// A field is a grid of square cells. Column 0 is at its west edge, and row 0 at its north edge.
// A point on the ground is given in millimeters from the north-west corner, x east and y south.
import json { Json }
import ./boundary { Boundary }
import ./limits

// In kg/ha.
pub type Rate = Int where limits.rate.least <= it <= limits.rate.most

pub type Cell = excluded | crop(Rate)
pub Cell is Json

// What a stroke paints with. `crop` gives crop a new rate, and `back_to_crop` lifts an exclusion.
pub type Ink = crop(Rate) | excluded | back_to_crop(Rate)

pub const max_cells_a_side = 100

pub type CellCount = Int where 1 <= it <= max_cells_a_side
pub type CellMeters = Int where 5 <= it <= 50

pub data Place { column: Int, row: Int }

pub type Field {
  pub readonly columns: CellCount,
  pub readonly rows: CellCount,
  pub readonly cell_meters: CellMeters,
  pub readonly cells: List<Cell>,
  // A field is copied for each preview and each step of Undo, and the copies share this.
  pub readonly boundary: Frozen<Boundary>? = none,
}
  claim @cells.size == @columns * @rows
  // The map is its boundary's grid, and only the cells that are wholly inside that are crop.
  claim if @boundary is some(boundary) {
    boundary.columns == @columns and boundary.rows == @rows and boundary.cell_meters == @cell_meters
  }
  claim if @boundary is some(boundary) {
    every index, cell in @cells {
      cell == :excluded or boundary.holds(Place { column: index % @columns, row: index / @columns })
    }
  }

pub Field is Json

// The harm that a boundary is there to prevent. However a field was made, no point of its crop is
// outside the line or in a hole, unless that's within 2 mm of its cell's edge.
pub proof fn crop_is_inside(field: Field, x: Int, y: Int) {
  spec size = field.cell_meters * 1000

  require field.cell_under(x, y) != :excluded
  require 2 <= x % size <= size - 2 and 2 <= y % size <= size - 2

  claim if field.boundary is some(boundary) { boundary.region.has(x, y) }
}

pub fn Cell.rate(self) -> Rate? {
  match self {
    :crop(rate) => rate
    :excluded => none
  }
}

// What a cell becomes when it's painted with this ink.
table Ink.over(self, cell: Cell) -> Cell {
  :crop(rate)         | :crop(_)  => :crop(rate)
  :back_to_crop(rate) | :excluded => :crop(rate)
  :excluded           | _         => :excluded
  _                   | _         => cell
}

// The four places that share a side with this one.
pub fn Place.neighbors(self) -> [Place; 4] {
  [
    Place { column: @column - 1, row: @row },
    Place { column: @column + 1, row: @row },
    Place { column: @column, row: @row - 1 },
    Place { column: @column, row: @row + 1 },
  ]
}

pub fn Field.new(
  columns: CellCount,
  rows: CellCount,
  cell_meters: CellMeters,
  fill: Cell,
) -> Field {
  Field { columns, rows, cell_meters, cells: List.filled(columns * rows, fill) }
}

// Crop in every cell that's wholly inside the boundary.
pub fn Field.within(take boundary: Boundary, rate: Rate) -> Field {
  claim result.boundary is some(kept) and kept.value == boundary
  claim every place: Place {
    result.cell(place)
      == if result.has(place) and boundary.holds(place) { :crop(rate) } else { :excluded }
  }

  (columns, rows, cell_meters) = (boundary.columns, boundary.rows, boundary.cell_meters)
  cells = List.filled_by(columns * rows, index => {
    if boundary.holds(Place { column: index % columns, row: index / columns }) {
      Cell.crop(rate)
    } else {
      Cell.excluded
    }
  })

  Field { columns, rows, cell_meters, cells, boundary: Frozen.of(boundary) }
}

pub fn Field.cell_mm(self) -> Int { @cell_meters * 1000 }

pub fn Field.width_meters(self) -> Int { @columns * @cell_meters }

pub fn Field.height_meters(self) -> Int { @rows * @cell_meters }

pub fn Field.has(self, place: Place) -> Bool {
  0 <= place.column < @columns and 0 <= place.row < @rows
}

// Whether the boundary, if there is one, keeps a cell from being crop.
pub fn Field.fences_off(self, place: Place) -> Bool {
  @boundary is some(boundary) and not boundary.holds(place)
}

// Everything beyond the map counts as excluded, since it may be someone else's land.
pub fn Field.cell(self, place: Place) -> Cell {
  if @has(place) { @cells[@index_of(place)] } else { :excluded }
}

pub fn Field.cell_under(self, x: Int, y: Int) -> Cell {
  // The shutoff's claims all read the ground through this, so it's pinned down without its helpers.
  spec size = @cell_meters * 1000
  claim if 0 <= x < @columns * size and 0 <= y < @rows * size {
    result == @cells[y / size * @columns + x / size]
  } else {
    result == :excluded
  }

  @cell(Place { column: x.floor_div(@cell_mm()), row: y.floor_div(@cell_mm()) })
}

pub fn Field.index_of(self, place: Place) -> Int { place.row * @columns + place.column }

pub fn Field.place_of(self, index: Int) -> Place {
  Place { column: index % @columns, row: index / @columns }
}

// A place beyond the map or the boundary is left alone, so that a brush can overhang the edge.
pub fn Field.paint(edit self, place: Place, cell: Cell) {
  claim @boundary == old @boundary
  claim every other: Place {
    spec is_painted = other == place and @has(place) and not @fences_off(place)
    @cell(other) == if is_painted { cell } else { (old self).cell(other) }
  }

  if @has(place) and not @fences_off(place) { @cells[@index_of(place)] = cell }
}

pub fn Field.paint_all(edit self, places: [Place], ink: Ink) {
  claim @boundary == old @boundary
  claim every place: Place {
    spec before = (old self).cell(place)
    spec is_covered = places.has(place) and @has(place)
    @cell(place) == match ink {
      :crop(rate) if is_covered and before != :excluded => :crop(rate)
      :back_to_crop(rate) if is_covered and before == :excluded and not @fences_off(place) =>
        :crop(rate)
      :excluded if is_covered => :excluded
      else => before
    }
  }

  // Painting a rate never changes which ground is excluded.
  claim if ink is :crop(_) { @excludes_the_same(old self) }

  // Back to crop never changes ground that's already crop.
  claim every place: Place {
    if ink is :back_to_crop(_) and (old self).cell(place) is :crop(_) {
      @cell(place) == (old self).cell(place)
    }
  }

  for place in places { @paint(place, ink.over(@cell(place))) }
}

pub spec fn Field.excludes_the_same(self, other: Field) -> Bool {
  every place: Place {
    (@cell(place) == :excluded) == (other.cell(place) == :excluded)
  }
}

pub fn Field.crop_places(self) -> List<Place> {
  claim result.count(place => @cell(place) != :excluded) == @cells.count(cell => cell != :excluded)

  places = List.filled_by(@cells.size, index => @place_of(index))
  prove places.map(place => @cell(place)) == @cells
  places.filter(place => @cell(place) != :excluded)
}

pub fn Field.hectares(self, cell_count: Int) -> F64 {
  F64(cell_count * @cell_meters * @cell_meters) / 10_000.0
}

pub fn Field.crop_hectares(self) -> F64 { @hectares(@cells.count(cell => cell is :crop(_))) }

// How much of the crop is painted differently in another copy of this field.
pub fn Field.hectares_changed(self, other: Field) -> F64 {
  @hectares(@crop_places().count(place => @cell(place) != other.cell(place)))
}

pub fn Field.highest_rate(self) -> Rate { @cells.filter_map(cell => cell.rate()).max() else 0 }

// What a spreader that followed the map perfectly would put down, to the nearest kilogram.
pub fn Field.painted_kilograms(self) -> Int {
  rates = @cells.sum(cell => Int(cell.rate() else 0))
  (rates * @cell_meters * @cell_meters + 5000) / 10_000
}
