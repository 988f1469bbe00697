import ./field { Field, Place }
import ./geometry { Bounds, Footprint, Span }
import ./meeting

pub fn bounds_of(field: Field, place: Place) -> Bounds {
  claim every x: Int {
    result.x.has(x) == (x.floor_div(field.cell_mm()) == place.column)
  }

  claim every y: Int {
    result.y.has(y) == (y.floor_div(field.cell_mm()) == place.row)
  }

  size = field.cell_mm()
  Bounds {
    x: Span { low: place.column * size, high: place.column * size + size - 1 },
    y: Span { low: place.row * size, high: place.row * size + size - 1 },
  }
}

// Whether no part of the footprint is over an excluded cell. Two rectangles meet just when they
// overlap as seen from the sides of each. The loops take the grid's view, and the test inside them
// takes the heading's.
pub fn is_clear(field: Field, footprint: Footprint) -> Bool {
  proved require footprint.along.low <= footprint.along.high
  proved require footprint.across.low <= footprint.across.high
  claim every x: Int {
    every y: Int {
      if footprint.covers(x, y) and field.cell_under(x, y) == :excluded { not result }
    }
  }

  claim result or is_at_excluded(field, footprint)

  bounds = footprint.bounds()
  prove meeting.is_tight(footprint, bounds)
  (columns, rows) = (cells_under(bounds.x, field.cell_mm()), cells_under(bounds.y, field.cell_mm()))
  for row in rows.low..rows.high + 1 {
    invariant every x: Int {
      every y: Int {
        if trespasses(field, footprint, x, y) { y.floor_div(field.cell_mm()) >= row }
      }
    }

    for column in columns.low..columns.high + 1 {
      invariant every x: Int {
        every y: Int {
          if trespasses(field, footprint, x, y) and y.floor_div(field.cell_mm()) == row {
            x.floor_div(field.cell_mm()) >= column
          }
        }
      }

      place = Place { column, row }
      if field.cell(place) == :excluded and reaches(footprint, bounds_of(field, place)) {
        spec cell = bounds_of(field, place)
        prove cell.x.overlaps(bounds.x) and cell.y.overlaps(bounds.y)
        proof meeting.share_a_point(footprint, bounds, cell)
        return false
      }
    }
  }

  true
}

// Some excluded ground is under the footprint, or within 2 mm of its sides.
pub spec fn is_at_excluded(field: Field, footprint: Footprint) -> Bool {
  any x: Int {
    any y: Int {
      meeting.nearly_covers(footprint, x, y) and field.cell_under(x, y) == :excluded
    }
  }
}

spec fn trespasses(field: Field, footprint: Footprint, x: Int, y: Int) -> Bool {
  footprint.covers(x, y) and field.cell_under(x, y) == :excluded
}

// The columns or the rows that a span of millimeters lies over.
fn cells_under(span: Span, cell_mm: Int) -> Span {
  require cell_mm > 0
  claim every mm: Int {
    if span.has(mm) { result.has(mm.floor_div(cell_mm)) }
  }

  Span { low: span.low.floor_div(cell_mm), high: span.high.floor_div(cell_mm) }
}

fn reaches(footprint: Footprint, bounds: Bounds) -> Bool {
  claim if result and bounds.x.low <= bounds.x.high and bounds.y.low <= bounds.y.high {
    meeting.is_in_line(footprint, bounds)
  }

  claim every x: Int {
    every y: Int {
      if footprint.covers(x, y) and bounds.x.has(x) and bounds.y.has(y) { result }
    }
  }

  other = bounds.footprint(footprint.heading)
  other.along.overlaps(footprint.along) and other.across.overlaps(footprint.across)
}
