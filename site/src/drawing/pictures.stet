// The maps' colors, as pixels. Excluded ground is left clear.
import ../rules/coverage { Tolerance, spots_per_cell }
import ../rules/field { Field, Place, Rate }
import ../rules/metering { grams_per_kg }
import ../rules/run { Run }
import ./colors { Color }

pub data Picture { width: Int, height: Int, pixels: List<u8> }

fn draw(width: Int, height: Int, color_at: fn(Int, Int) -> Color?) -> Picture {
  var pixels = List.filled(width * height * 4, u8(0))
  for row in 0..height {
    for column in 0..width {
      color = color_at(column, row) else continue
      at = (row * width + column) * 4
      pixels[at] = color.red
      pixels[at + 1] = color.green
      pixels[at + 2] = color.blue
      pixels[at + 3] = 255
    }
  }

  Picture { width, height, pixels }
}

pub fn painted(field: Field, top: Rate) -> Picture {
  draw(field.columns, field.rows, (column, row) => {
    field.cell(Place { column, row }).rate().map(rate => colors.of_rate(rate, top))
  })
}

// Draws a pixel for each spot, given the color at a point on the ground.
fn draw_spots(field: Field, color_at: fn(Int, Int) -> Color?) -> Picture {
  draw(field.columns * spots_per_cell, field.rows * spots_per_cell, (column, row) => {
    color_at(coverage.spot_middle(field, column), coverage.spot_middle(field, row))
  })
}

pub fn spread(driven: Run, top: Rate) -> Picture {
  draw_spots(driven.field, (x, y) => {
    if driven.field.cell_under(x, y) == :excluded { return none }
    colors.of_rate(driven.stretch_over(x, y).given() / grams_per_kg, top)
  })
}

pub fn misses(driven: Run, tolerance: Tolerance) -> Picture {
  draw_spots(driven.field, (x, y) => {
    coverage.spot_at(driven, x, y, tolerance).map(spot => colors.shade_of(spot).color())
  })
}
