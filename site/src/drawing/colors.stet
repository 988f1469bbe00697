import ../rules/coverage { Spot }
import ../rules/field { Rate }
import ../rules/metering { grams_per_kg }

pub data Color { red: u8, green: u8, blue: u8 }

fn hex(code: Int) -> Color {
  Color { red: u8.wrap(code >> 16), green: u8.wrap(code >> 8), blue: u8.wrap(code) }
}

// From no fertilizer to the top of the scale.
const greens = [
  hex(0xfbf8e3), hex(0xe9efb4), hex(0xc4df8e), hex(0x8fc572), hex(0x54a35c), hex(0x277a4a),
  hex(0x0e4d37),
]

// The rate that gets the darkest green. It moves in large jumps, so that colors stay put while
// someone paints.
pub fn scale_top(highest: Rate) -> Rate {
  tops: List<Rate> = [300, 600, 1200, 3000]
  tops.first_where(top => highest <= top) else 6000
}

// The rates that a legend names.
pub fn scale_marks(top: Rate) -> List<Rate> {
  List.filled_by(greens.size, index => Rate(top * index / (greens.size - 1)))
}

pub fn of_rate(rate: Int, top: Rate) -> Color {
  position = min(rate, top) * (greens.size - 1)
  lower = min(position / top, greens.size - 2)
  mix(greens[lower], greens[lower + 1], position - lower * top, top)
}

fn mix(from: Color, to: Color, part: Int, whole: Int) -> Color {
  Color {
    red: between(from.red, to.red, part, whole),
    green: between(from.green, to.green, part, whole),
    blue: between(from.blue, to.blue, part, whole),
  }
}

fn between(from: Int, to: Int, part: Int, whole: Int) -> u8 {
  u8(from + (to - from) * part / whole)
}

// Orange and purple can be told apart with any common kind of color blindness.
pub table Shade | label: Str      | code: Int {
  far_under     | "Under half"    | 0xc2501a
  under         | "Too little"    | 0xf3b061
  on_target     | "On target"     | 0xf4f6ec
  over          | "Too much"      | 0xab9bd6
  far_over      | "Over 1½ times" | 0x54348f
}

pub fn Shade.color(self) -> Color { hex(@code) }

pub fn shade_of(spot: Spot) -> Shade {
  painted = spot.painted * grams_per_kg
  match spot.verdict {
    :on_target => :on_target
    :too_little(_) => if spot.given * 2 < painted { :far_under } else { :under }
    :too_much(_) => if spot.given * 2 > painted * 3 { :far_over } else { :over }
  }
}
