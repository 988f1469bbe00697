// The painting tools. A stroke only changes the job when it's finished, so that it's one step to
// undo, and one that's interrupted leaves no trace.
import widgets/toasts
import ../rules/field { Field, Ink, Place, Rate }
import ../rules/patches
import ../rules/strokes
import ./desk
import ./sampling

pub table Tool | label: Str  | shortcut: Str {
  brush        | "Brush"     | "b"
  rectangle    | "Rectangle" | "r"
  fill         | "Fill"      | "f"
  sample       | "Sample"    | "s"
}

// What's making a stroke. Any other finger is ignored until it's done.
pub type Hand = keyboard | pointer(id: Int)

data Stroke { hand: Hand, start: Place, end: Place, places: Set<Place> }

pub var tool = Tool.brush
pub var rate: Rate = 200
pub var ink = Ink.crop(@rate)
pub var radius = 3
pub var cursor: Place? = none
var stroke: Stroke? = none

// A fill follows the field, which Undo or another tab can change while it's held.
live stroke_places: List<Place> = match @stroke {
  some(held) if @tool == :fill => patches.patch_at(desk.field, held.start)
  some(held) => held.places.keys()
  none => []
}

// The field as it will be if the stroke is finished now.
pub live preview = with_paint(desk.field, @stroke_places, @ink)

pub live under_cursor: List<Place> = match @cursor {
  some(place) => strokes.brush(desk.field, place, place, if @tool == :brush { @radius } else { 0 })
  none => []
}

fn with_paint(take field: Field, places: [Place], ink: Ink) -> Field {
  field.paint_all(places, ink)
  field
}

pub fn choose_tool(tool: Tool) {
  cancel()
  @tool = tool
}

pub fn choose_ink(ink: Ink) {
  @ink = ink
  if ink is :crop(rate) | :back_to_crop(rate) { @rate = rate }
}

// Back to crop paints at the typed rate too, so typing one doesn't switch away from it.
pub fn type_rate(rate: Rate) {
  choose_ink(if @ink is :back_to_crop(_) { :back_to_crop(rate) } else { :crop(rate) })
}

pub fn choose_radius(radius: Int) { @radius = radius }

pub fn is_held_by(hand: Hand) -> Bool { @stroke?.hand == hand }

pub fn press(hand: Hand, place: Place) {
  if @stroke?.hand is some(:pointer(_)) and not is_held_by(hand) { return }
  @stroke = Stroke { hand, start: place, end: place, places: Set() }
  move(hand, place)

  // A fill has nowhere to go, so one press of Space does it.
  if @tool == :fill and hand == :keyboard { release(hand) }
}

pub fn move(hand: Hand, place: Place) {
  if edit @stroke is some(held) {
    if held.hand != hand { return }
    if @tool == :rectangle {
      held.places = Set.of(strokes.rectangle(desk.field, held.start, place))
    } else if @tool == :brush {
      for covered in strokes.brush(desk.field, held.end, place, @radius) {
        held.places.add(covered)
      }
    }

    held.end = place
  }

  @cursor = place
}

pub fn release(hand: Hand) {
  if not is_held_by(hand) { return }
  places = @stroke_places
  finished = @stroke.take() else return
  if @tool == :sample { sampling.open_at(finished.end) } else { paint(places) }
}

pub fn cancel() { @stroke = none }

pub fn hide_cursor() {
  if @stroke is none { @cursor = none }
}

fn paint(places: [Place]) {
  chosen = @ink
  covers_crop = places.any(place => desk.field.cell(place) != :excluded)
  if chosen is :crop(_) and not places.is_empty() and not covers_crop {
    toasts.show("A rate leaves excluded ground alone. To change it, choose “Back to crop”.")
  }

  excluded = places.filter(place => desk.field.cell(place) == :excluded)
  is_fenced_off = not excluded.is_empty() and excluded.all(place => desk.field.fences_off(place))
  if chosen is :back_to_crop(_) and is_fenced_off {
    toasts.show("That ground isn't wholly inside the boundary, so it stays excluded.")
  }

  desk.change(job => job.field.paint_all(places, chosen))
}
