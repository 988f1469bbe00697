// A pass can run at any angle to the grid, so it has a frame of its own, which measures along the
// pass and across it. All of this is in whole numbers, so that no rounding can let a section
// slip over an excluded cell.
import math { tau }
import ./limits

// A length in a heading's frame is in units, and a millimeter is this many of them.
pub const units_per_mm = 10_000

// Degrees clockwise from north. Passes go back and forth, so half a turn has every direction.
pub type Bearing = Int where limits.bearing.least <= it <= limits.bearing.most

// The whole numbers from low to high, including both.
pub data Span { low: Int, high: Int }

pub fn Span.has(self, value: Int) -> Bool { @low <= value <= @high }

pub fn Span.middle(self) -> Int { (@low + @high) / 2 }

pub fn Span.overlaps(self, other: Span) -> Bool { @low <= other.high and other.low <= @high }

pub fn Span.joined(self, other: Span) -> Span {
  Span { low: min(@low, other.low), high: max(@high, other.high) }
}

pub fn Span.plus(self, other: Span) -> Span {
  Span { low: @low + other.low, high: @high + other.high }
}

pub fn Span.times(self, factor: Int) -> Span {
  if factor >= 0 {
    Span { low: @low * factor, high: @high * factor }
  } else {
    Span { low: @high * factor, high: @low * factor }
  }
}

// The whole numbers that are in this span once they're multiplied by the divisor.
pub fn Span.divided(self, divisor: Int) -> Span {
  require divisor > 0
  claim every value: Int {
    if @low <= value * divisor <= @high { result.has(value) }
  }

  Span { low: @low.ceil_div(divisor), high: @high.floor_div(divisor) }
}

// A rectangle on the ground that's square to the grid, in millimeters.
pub data Bounds { x: Span, y: Span }

type Component = Int where -units_per_mm <= it <= units_per_mm

// The way that the first pass goes, as a vector that's units_per_mm long.
pub data Heading { east: Component, south: Component } where east * east + south * south > 0

pub fn Heading.new(bearing: Bearing) -> Heading {
  angle = F64(bearing) * tau / 360.0
  Heading { east: component(angle.sin()), south: component(-angle.cos()) }
}

fn component(share: F64) -> Component {
  (share * F64(units_per_mm)).round().to_int_clamped(-units_per_mm, units_per_mm)
}

pub fn Heading.along(self, x: Int, y: Int) -> Int { x * @east + y * @south }

// This grows toward the right hand of someone who is driving the first pass.
pub fn Heading.across(self, x: Int, y: Int) -> Int { y * @east - x * @south }

pub fn Heading.length_squared(self) -> Int { @east * @east + @south * @south }

// The point on the ground that's at this position in the frame.
pub fn Heading.ground(self, along: Int, across: Int) -> (Int, Int) {
  x = (along * @east - across * @south).floor_div(@length_squared())
  y = (along * @south + across * @east).floor_div(@length_squared())
  (x, y)
}

// A rectangle that's square to a heading, such as the ground that a section sweeps in one step.
pub data Footprint { heading: Heading, along: Span, across: Span }

pub spec fn Footprint.covers(self, x: Int, y: Int) -> Bool {
  @along.low <= x * @heading.east + y * @heading.south <= @along.high
    and @across.low <= y * @heading.east - x * @heading.south <= @across.high
}

// The smallest footprint that has all of these bounds in it.
pub fn Bounds.footprint(self, heading: Heading) -> Footprint {
  claim every x in @x.low..=@x.high {
    every y in @y.low..=@y.high { result.covers(x, y) }
  }

  Footprint {
    heading,
    along: @x.times(heading.east).plus(@y.times(heading.south)),
    across: @y.times(heading.east).plus(@x.times(-heading.south)),
  }
}

// The smallest bounds that have all of this footprint in them.
pub fn Footprint.bounds(self) -> Bounds {
  claim every x: Int {
    every y: Int {
      if @covers(x, y) { result.x.has(x) and result.y.has(y) }
    }
  }

  (east, south, scale) = (@heading.east, @heading.south, @heading.length_squared())
  scaled_x = @along.times(east).plus(@across.times(-south))
  scaled_y = @along.times(south).plus(@across.times(east))
  prove every x: Int {
    every y: Int {
      if @covers(x, y) {
        scaled_x.low <= x * scale <= scaled_x.high and scaled_y.low <= y * scale <= scaled_y.high
      }
    }
  } by {
    // Each coordinate is a sum of two products, and each of those stays between its span's ends.
    turns_back(x, y, east, south)
    stays_between(@along, x * east + y * south, east)
    stays_between(@along, x * east + y * south, south)
    stays_between(@across, y * east - x * south, east)
    stays_between(@across, y * east - x * south, -south)
  }

  Bounds { x: scaled_x.divided(scale), y: scaled_y.divided(scale) }
}

// Turning a point into a frame and back again multiplies it by the heading's length squared.
proof fn turns_back(x: Int, y: Int, east: Int, south: Int) {
  spec along = x * east + y * south
  spec across = y * east - x * south
  claim along * east + across * -south == x * (east * east + south * south)
  claim along * south + across * east == y * (east * east + south * south)
}

proof fn stays_between(span: Span, value: Int, factor: Int) {
  require span.low <= value <= span.high
  claim if factor >= 0 { span.low * factor <= value * factor <= span.high * factor }
  claim if factor < 0 { span.high * factor <= value * factor <= span.low * factor }
}
