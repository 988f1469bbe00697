// Where the passes lie. Side by side they are swaths, a swath has a lane for each section, and a
// lane is cut into short steps. The first swath starts at the edge of the crop.
import ./field { Field }
import ./geometry { Bearing, Footprint, Heading, Span, units_per_mm }
import ./meeting
import ./shutoff
import ./spreader { Sections, Spreader }

pub const steps_per_cell = 4

pub data Layout {
  heading: Heading,
  along_start: Int,
  across_start: Int,
  step_mm: Int,
  swath_mm: Int,
  sections: Sections,
  steps: Size,
  swaths: Size,
} where step_mm > 0 and swath_mm > 0

// The sections share exactly the width that was entered.
pub spec fn Layout.is_for(self, field: Field, spreader: Spreader, bearing: Bearing) -> Bool {
  @sections == spreader.sections
    and @swath_mm == spreader.width_meters.units * 100
    and @step_mm * 4 == field.cell_meters * 1000
    and @heading == Heading(bearing)
}

// No point of the crop is beyond the last lane or step, or before the first.
pub spec fn Layout.takes_in_crop(self, field: Field) -> Bool {
  every x: Int {
    every y: Int {
      if field.cell_under(x, y) != :excluded {
        0 <= @lane_of(x, y) < @swaths * @sections and 0 <= @step_of(x, y) < @steps
      }
    }
  }
}

pub fn Layout.new(field: Field, spreader: Spreader, bearing: Bearing) -> Layout {
  claim result.is_for(field, spreader, bearing)
  claim result.takes_in_crop(field)

  heading = Heading(bearing)
  crop = crop_footprint(field, heading)
  (step_mm, swath_mm) = (field.cell_mm() / steps_per_cell, spreader.width_mm())
  layout = Layout {
    heading,
    along_start: crop.along.low,
    across_start: crop.across.low,
    step_mm,
    swath_mm,
    sections: spreader.sections,
    steps: slices_in(crop.along, step_mm),
    swaths: slices_in(crop.across, swath_mm),
  }

  prove every x: Int {
    every y: Int {
      if crop.covers(x, y) {
        0 <= layout.lane_of(x, y) < layout.swaths * layout.sections
          and 0 <= layout.step_of(x, y) < layout.steps
      }
    }
  } by {
    is_in_a_lane(
      y * heading.east - x * heading.south - crop.across.low,
      swath_mm * units_per_mm,
      layout.swaths,
      layout.sections,
    )
  }

  layout
}

// A point that's in one of the swaths is in one of their lanes.
proof fn is_in_a_lane(across: Int, width: Int, swaths: Int, sections: Int) {
  require 0 <= across < swaths * width and width > 0 and sections > 0
  claim 0 <= (across * sections).floor_div(width) < swaths * sections
}

pub fn crop_footprint(field: Field, heading: Heading) -> Footprint {
  claim result.heading == heading
  claim every x: Int {
    every y: Int {
      if field.cell_under(x, y) != :excluded { result.covers(x, y) }
    }
  }

  var whole: Footprint? = none
  for index, cell in field.cells {
    invariant if whole is some(found) { found.heading == heading }
    invariant every x: Int {
      every y: Int {
        if field.cell_under(x, y) != :excluded
            and y.floor_div(field.cell_mm()) * field.columns + x.floor_div(field.cell_mm())
              < index {
          whole is some(found) and found.covers(x, y)
        }
      }
    }

    if cell == :excluded { continue }
    part = shutoff.bounds_of(field, field.place_of(index)).footprint(heading)
    so_far = whole else part
    whole = Footprint {
      heading,
      along: so_far.along.joined(part.along),
      across: so_far.across.joined(part.across),
    }
  }

  nothing = Span { low: 0, high: -1 }
  whole else Footprint { heading, along: nothing, across: nothing }
}

fn slices_in(span: Span, mm: Int) -> Size { (span.high - span.low + 1).ceil_div(mm * units_per_mm) }

// One of a row of slices, of which there are `parts` to every `mm`. Each edge is worked out from
// the start, so that a width that doesn't divide evenly can't make them creep.
fn slice(start: Int, mm: Int, parts: Sections, index: Int) -> Span {
  require mm > 0
  claim result.low <= result.high
  claim every units: Int {
    result.has(units) == (((units - start) * parts).floor_div(mm * units_per_mm) == index)
  }

  size = mm * units_per_mm
  Span {
    low: start + (index * size).ceil_div(parts),
    high: start + (index * size + size).ceil_div(parts) - 1,
  }
}

// The lane and the step that a point on the ground is in. They may be beyond those that are driven.
pub spec fn Layout.lane_of(self, x: Int, y: Int) -> Int {
  across = y * @heading.east - x * @heading.south - @across_start
  (across * @sections).floor_div(@swath_mm * units_per_mm)
}

pub spec fn Layout.step_of(self, x: Int, y: Int) -> Int {
  (x * @heading.east + y * @heading.south - @along_start).floor_div(@step_mm * units_per_mm)
}

// Whether a point is in this lane and this step, or no more than 2 mm outside each.
pub spec fn Layout.is_near(self, lane: Int, step: Int, x: Int, y: Int) -> Bool {
  across = y * @heading.east - x * @heading.south - @across_start
  along = x * @heading.east + y * @heading.south - @along_start - step * @step_mm * units_per_mm
  (across + 2 * units_per_mm) * @sections >= lane * @swath_mm * units_per_mm
    and (across - 2 * units_per_mm) * @sections < (lane + 1) * @swath_mm * units_per_mm
    and -2 * units_per_mm <= along < (@step_mm + 2) * units_per_mm
}

pub fn Layout.lane_under(self, x: Int, y: Int) -> Int {
  claim result == @lane_of(x, y)

  ((@heading.across(x, y) - @across_start) * @sections).floor_div(@swath_mm * units_per_mm)
}

pub fn Layout.step_under(self, x: Int, y: Int) -> Int {
  claim result == @step_of(x, y)

  (@heading.along(x, y) - @along_start).floor_div(@step_mm * units_per_mm)
}

// How far along the heading the middle of a step is.
pub fn Layout.step_middle(self, step: Int) -> Int {
  @along_start + (2 * step + 1) * @step_mm * (units_per_mm / 2)
}

// All the ground that a section is over at any moment of one step.
pub fn Layout.footprint(self, lane: Int, step: Int) -> Footprint {
  claim every x: Int {
    every y: Int {
      result.covers(x, y) == (@lane_of(x, y) == lane and @step_of(x, y) == step)
    }
  }

  claim every x: Int {
    every y: Int {
      meeting.nearly_covers(result, x, y) == @is_near(lane, step, x, y)
    }
  }

  Footprint {
    heading: @heading,
    along: slice(@along_start, @step_mm, 1, step),
    across: slice(@across_start, @swath_mm, @sections, lane),
  }
}
