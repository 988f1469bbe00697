// What's being painted. A stroke only changes the job when it's finished, so that it's one step to
// undo, and one that's interrupted leaves no trace.
import widgets/toasts
import ../rules/field { Field, Ink, Place, Rate }
import ../rules/strokes
import ../rules/tools { Stroke, Tool }
import ./desk
import ./sampling

// What's making a stroke. Any other finger is ignored until it's done.
pub type Hand = keyboard | pointer(id: Int)

data Held { hand: Hand, stroke: Stroke }

pub var tool = Tool.brush
pub var rate: Rate = 200
pub var ink = Ink.crop(@rate)
pub var radius = 3
pub var cursor: Place? = none
var held: Held? = none

live stroke_places: List<Place> = @held?.stroke.places(desk.field) else []

// The field as it will be if the stroke is finished now.
pub live preview = with_paint(desk.field, @stroke_places, @ink)

pub live under_cursor: List<Place> = match @cursor {
  some(place) => strokes.brush(desk.field, place, place, if @tool == :brush { @radius } else { 0 })
  none => []
}

fn with_paint(take field: Field, places: [Place], ink: Ink) -> Field {
  field.paint_all(places, ink)
  field
}

pub fn choose_tool(tool: Tool) {
  cancel()
  @tool = tool
}

pub fn choose_ink(ink: Ink) {
  @ink = ink
  if ink is :crop(rate) | :back_to_crop(rate) { @rate = rate }
}

// Back to crop paints at the typed rate too, so typing one doesn't switch away from it.
pub fn type_rate(rate: Rate) {
  choose_ink(if @ink is :back_to_crop(_) { :back_to_crop(rate) } else { :crop(rate) })
}

pub fn choose_radius(radius: Int) { @radius = radius }

pub fn is_held_by(hand: Hand) -> Bool { @held?.hand == hand }

pub fn press(hand: Hand, place: Place) {
  if @held?.hand is some(:pointer(_)) and not is_held_by(hand) { return }
  @held = Held { hand, stroke: @tool.start_at(place) }
  move(hand, place)

  // With nowhere to go, one press of Space is enough.
  if hand == :keyboard and not @tool.can_be_dragged { release(hand) }
}

pub fn move(hand: Hand, place: Place) {
  if edit @held is some(held) {
    if held.hand != hand { return }
    held.stroke.move_to(desk.field, place, @radius)
  }

  @cursor = place
}

pub fn release(hand: Hand) {
  if not is_held_by(hand) { return }
  finished = @held.take() else return
  match finished.stroke {
    :sample(place) => sampling.open_at(place)
    else => paint(finished.stroke.places(desk.field), @ink)
  }
}

pub fn cancel() { @held = none }

pub fn hide_cursor() {
  if @held is none { @cursor = none }
}

fn paint(places: [Place], ink: Ink) {
  if notice_for(desk.field, places, ink) is some(notice) { toasts.show(notice) }
  desk.change(job => job.field.paint_all(places, ink))
}

// Says why a stroke changes nothing, if that's because of an exclusion or the boundary.
fn notice_for(field: Field, places: [Place], ink: Ink) -> Text? {
  excluded = places.filter(place => field.cell(place) == :excluded)
  if excluded.is_empty() { return none }
  match ink {
    :crop(_) if excluded.size == places.size =>
      "A rate leaves excluded ground alone. To change it, choose “Back to crop”."
    :back_to_crop(_) if excluded.all(place => field.fences_off(place)) =>
      "That ground isn't wholly inside the boundary, so it stays excluded."
    else => none
  }
}
