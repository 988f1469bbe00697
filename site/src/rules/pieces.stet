// Cuts a cell along the edges of the lanes and the steps, and measures the pieces. A cut shares a
// whole number of grains between its two sides, so rounding can't lose ground or count it twice.
import ./field { Field, Place }
import ./geometry { Bounds, Span, units_per_mm }
import ./layout { Layout }

// Areas are in grains. A step is a multiple of 1/4 m, a spreader's width is one of 1/10 m, and any
// number of sections divides 720,720. So at 0° and 90°, every piece is a whole number of grains.
pub const grains_per_square_meter = 4 * 10 * 720_720

pub type Axis = lane | step

// Which lane and step a point is in, with their fractions.
data Vertex { lane: F64, step: F64 }

// A convex part of a cell, with its vertices in order.
pub type Piece { vertices: List<Vertex>, pub readonly grains: Size }

pub fn Piece.new(field: Field, layout: Layout, place: Place) -> Piece {
  claim result.grains == field.cell_meters * field.cell_meters * grains_per_square_meter

  size = field.cell_mm()
  (west, north) = (place.column * size, place.row * size)
  (east, south) = (west + size, north + size)
  Piece {
    vertices: [(west, north), (east, north), (east, south), (west, south)].map(
      ((x, y)) => Vertex(layout, x, y)
    ),
    grains: field.cell_meters * field.cell_meters * grains_per_square_meter,
  }
}

fn Vertex.new(layout: Layout, x: Int, y: Int) -> Vertex {
  // To the layout, a point stands for the square millimeter to its south-east. So the lanes and the
  // steps begin at the first corner of such a square, or they'd miss a sliver of the crop.
  square =
    Bounds { x: Span { low: 0, high: 1 }, y: Span { low: 0, high: 1 } }.footprint(layout.heading)
  across = layout.heading.across(x, y) - (layout.across_start + square.across.low)
  along = layout.heading.along(x, y) - (layout.along_start + square.along.low)
  Vertex {
    lane: F64(across * layout.sections) / F64(layout.swath_mm * units_per_mm),
    step: F64(along) / F64(layout.step_mm * units_per_mm),
  }
}

fn Vertex.on(self, axis: Axis) -> F64 {
  if axis == :lane { @lane } else { @step }
}

fn Vertex.toward(self, other: Vertex, share: F64) -> Vertex {
  Vertex { lane: @lane + (other.lane - @lane) * share, step: @step + (other.step - @step) * share }
}

// The lanes or the steps that it lies in.
pub fn Piece.span(self, axis: Axis) -> Span {
  var low = @vertices[0].on(axis), high = low
  for vertex in @vertices {
    (low, high) = (min(low, vertex.on(axis)), max(high, vertex.on(axis)))
  }

  Span {
    low: low.floor().to_int() else panic("it's on the map"),
    high: (high.ceil().to_int() else panic("it's on the map")) - 1,
  }
}

// Takes off the part that comes before this lane or step.
pub fn Piece.cut_before(edit self, axis: Axis, index: Int) -> Piece {
  claim result.grains + @grains == old @grains

  var near = List<Vertex>(), far = List<Vertex>()
  for at, vertex in @vertices {
    next = @vertices[(at + 1) % @vertices.size]
    (from, to) = (vertex.on(axis) - F64(index), next.on(axis) - F64(index))
    if from <= 0.0 { near.push(vertex) }
    if from >= 0.0 { far.push(vertex) }
    if from * to < 0.0 {
      crossing = vertex.toward(next, from / (from - to))
      near.push(crossing)
      far.push(crossing)
    }
  }

  share = area_inside(near) / area_inside(@vertices)
  grains = (share * F64(@grains)).round().to_int_clamped(0, @grains)
  self = Piece { vertices: far, grains: @grains - grains }
  Piece { vertices: near, grains }
}

// This adds up a fan of triangles. Its unit doesn't matter, since it's only used for a share.
fn area_inside(vertices: [Vertex]) -> F64 {
  var area = 0.0
  for at in 2..vertices.size {
    (hub, from, to) = (vertices[0], vertices[at - 1], vertices[at])
    area += (from.lane - hub.lane) * (to.step - hub.step)
      - (from.step - hub.step) * (to.lane - hub.lane)
  }

  area
}
