import browser
import ../drawing/pictures
import ../drawing/shapes
import ../drawing/words
import ../rules/boundary { Boundary }
import ../rules/field { Place }
import ../rules/points
import ../state/desk
import ../state/outcome
import ../state/painting
import ./map { FieldMap, Marker }
import ./paint_box { Inks, Tools }
import ./small_patches { PatchOutlines }

pub view PaintedMap() {
  var surface: HTMLDivElement? = none
  live picture = pictures.painted(painting.preview, outcome.scale_top)

  <section class="panel" aria-labelledby="painted-title">
    <header><h2 id="painted-title">"What you paint"</h2><Tools/></header>
    <FieldMap
      id="painted"
      field={painting.preview}
      picture={@picture}
      readout={if painting.cursor is some(place) { describe(place) } else { first_hint() }}
      role="application"
      tabindex="0"
      aria-label="Painted rates. The arrow keys move, and Space starts and finishes a stroke."
      on.mount={@surface = element}
      on.pointerdown={
        if event.button != 0 { return }

        // A typed rate only counts once the focus leaves it, which a finger doesn't bring about.
        if @surface is some(surface) { surface.focus(focus_visible: false, prevent_scroll: true) }
        painting.press(:pointer(event.id), place_under(event))
      }
      on.pointermove={painting.move(:pointer(event.id), place_under(event))}
      on.pointerup={painting.release(:pointer(event.id))}
      on.pointercancel={if painting.is_held_by(:pointer(event.id)) { painting.cancel() }}
      on.pointerleave={painting.hide_cursor()}
      on.keydown={steer(event)}
      on.blur={
        painting.cancel()
        painting.hide_cursor()
      }
    >
      <PatchOutlines/>
      <SampleMarkers/>
      <Cursor/>
    </FieldMap>
    <Inks/>
    if desk.field.boundary is some(boundary) { <BoundaryArea boundary={boundary}/> }
  </section>
}

view BoundaryArea(boundary: Frozen<Boundary>) {
  <p class="note" id="boundary-area">
    "The boundary has " <b>{words.hectares(boundary.polygon.hectares())}</b>
    ", with " <b>{words.hectares(boundary.hectares_left_out())}</b> " left out in part cells."
  </p>
}

fn first_hint() -> Text? {
  if desk.can_undo { none } else { "Pick a rate below, and drag to paint" }
}

fn describe(place: Place) -> Text {
  paint = if painting.preview.cell(place) is :crop(rate) { "{rate} kg/ha" } else { "Excluded" }
  (east, north) = words.in_meters(desk.field, points.middle_of(desk.field, place))
  "{paint} · {east}, {north}"
}

fn place_under(event: PointerEvent) -> Place {
  Place {
    column: (event.x / event.width * F64(desk.field.columns)).floor().to_int_clamped(-1000, 1000),
    row: (event.y / event.height * F64(desk.field.rows)).floor().to_int_clamped(-1000, 1000),
  }
}

fn steer(event: KeyEvent) {
  middle = Place { column: desk.field.columns / 2, row: desk.field.rows / 2 }
  here = if painting.cursor is some(place) and desk.field.has(place) { place } else { middle }
  [west, east, north, south] = here.neighbors()
  match event.key {
    "ArrowLeft" => step_to(west)
    "ArrowRight" => step_to(east)
    "ArrowUp" => step_to(north)
    "ArrowDown" => step_to(south)
    " " if event.repeat => {}
    " " if painting.is_held_by(:keyboard) => painting.release(:keyboard)
    " " => painting.press(:keyboard, here)
    else => return
  }

  event.prevent_default()
}

fn step_to(place: Place) {
  if desk.field.has(place) { painting.move(:keyboard, place) }
}

view Cursor() {
  outline = shapes.outline(desk.field, painting.under_cursor)

  <path class="halo" d={outline}/>
  <path class="cursor" d={outline}/>
}

view SampleMarkers() {
  for sample in desk.current.samples {
    point = points.from_east_north(desk.field, sample.east, sample.north)
    <Marker field={desk.field} x={point.x} y={point.y} class="sample">
      <circle r="3"/>
      <text y="-10">{words.reading(sample.reading)}</text>
    </Marker>
  }
}
