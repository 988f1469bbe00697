// The tools, and the stroke that each one makes.
import ./field { Field, Place }
import ./patches
import ./strokes

pub table Tool | label: Str  | shortcut: Str | can_be_dragged: Bool {
  brush        | "Brush"     | "b"           | true
  rectangle    | "Rectangle" | "r"           | true
  fill         | "Fill"      | "f"           | false
  sample       | "Sample"    | "s"           | true
}

// A stroke that's being made. Undo or another tab can change the field meanwhile. The brush and the
// rectangle then keep the cells that they have covered, but a fill follows the field.
pub type Stroke =
  | brush(end: Place, covered: Set<Place>)
  | rectangle(corner: Place, covered: List<Place>)
  | fill(start: Place)
  | sample(end: Place)

pub fn Tool.start_at(self, place: Place) -> Stroke {
  match self {
    :brush => :brush(place, Set())
    :rectangle => :rectangle(place, [])
    :fill => :fill(place)
    :sample => :sample(place)
  }
}

pub fn Stroke.move_to(edit self, field: Field, place: Place, brush_radius: Int) {
  match edit self {
    :brush(end, covered) => {
      for passed in strokes.brush(field, end, place, brush_radius) { covered.add(passed) }
      end = place
    }
    :rectangle(corner, covered) => covered = strokes.rectangle(field, corner, place)
    :fill(_) => {}
    :sample(end) => end = place
  }
}

// The cells that it paints if it's finished now.
pub fn Stroke.places(self, field: Field) -> List<Place> {
  match self {
    :brush(_, covered) => covered.keys()
    :rectangle(_, covered) => covered
    :fill(start) => patches.patch_at(field, start)
    :sample(_) => []
  }
}
