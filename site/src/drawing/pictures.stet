// The maps' colors, as pixels. Excluded ground is left clear.
import ../rules/field { Field, Rate }
import ./colors { Color }

pub data Picture { width: Int, height: Int, pixels: List<u8> }

fn draw(width: Int, height: Int, color_at: fn(Int, Int) -> Color?) -> Picture {
  var pixels = List.filled(width * height * 4, u8(0))
  for row in 0..height {
    for column in 0..width {
      color = color_at(column, row) else continue
      at = (row * width + column) * 4
      pixels[at] = color.red
      pixels[at + 1] = color.green
      pixels[at + 2] = color.blue
      pixels[at + 3] = 255
    }
  }

  Picture { width, height, pixels }
}

pub fn painted(ground: Field, top: Rate) -> Picture {
  draw(ground.columns, ground.rows, (column, row) => {
    ground.cell(field.Place { column, row }).rate().map(rate => colors.of_rate(rate, top))
  })
}
