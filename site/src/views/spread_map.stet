import widgets/tabs
import ../drawing/colors { Shade }
import ../drawing/pictures
import ../drawing/route
import ../drawing/words
import ../rules/coverage { spots_per_cell }
import ../state/desk
import ../state/driving
import ../state/outcome
import ../state/stops
import ./cab { BareSoil, Machine }
import ./map { Chip, FieldMap, Marker, RateLegend }

table Layer | label: Str {
  misses    | "Too much or too little"
  rates     | "Rates"
}

pub view SpreadMap() {
  var layer = Layer.misses
  var pointed: (Int, Int)? = none
  live picture = match @layer {
    :misses => pictures.misses(outcome.driven, desk.tolerance)
    :rates => pictures.spread(outcome.driven, outcome.scale_top)
  }

  fn steer(event: KeyEvent) {
    here = @pointed else (desk.field.width_meters() * 500, desk.field.height_meters() * 500)
    stride = if event.shift { 1 } else { spots_per_cell }
    (x, y) = match event.key {
      "ArrowLeft" => spot_from(here, -stride, 0)
      "ArrowRight" => spot_from(here, stride, 0)
      "ArrowUp" => spot_from(here, 0, -stride)
      "ArrowDown" => spot_from(here, 0, stride)
      " " => spot_from(here, 0, 0)
      else => return
    }

    event.prevent_default()
    @pointed = (x, y)
    if event.key == " " { driving.stop_over(x, y) }
  }

  <section class="panel" aria-labelledby="spread-title">
    <header>
      <h2 id="spread-title">"What the ground gets"</h2>
      <tabs.Tabs
        id="layers"
        aria-label="Show"
        items={Layer.all}
        selected={@layer}
        on.select={@layer = value}
      >
        view label(choice) { {choice.label} }
      </tabs.Tabs>
    </header>
    <tabs.Panel id="layers">
      <FieldMap
        id="spread"
        field={desk.field}
        picture={@picture}
        role="application"
        tabindex="0"
        aria-label="What the spreader puts down. The arrow keys move, and Space charts the section."
        readout={@pointed.map(((x, y)) => describe(x, y))}
        on.pointermove={@pointed = ground_under(event)}
        on.pointerleave={@pointed = none}
        on.pointerup={
          if event.button != 0 { return }
          (x, y) = ground_under(event)
          driving.stop_over(x, y)
        }
        on.keydown={steer(event)}
        on.blur={@pointed = none}
      >
        <BareSoil/>
        <PassLines/>
        <Machine/>
        <RefillMarkers/>
        if @pointed is some((x, y)) { <Sight x={x} y={y}/> }
      </FieldMap>
    </tabs.Panel>
    match @layer {
      :misses => <MissLegend/>
      :rates => <RateLegend top={outcome.scale_top}/>
    }
  </section>
}

fn ground_under(event: PointerEvent) -> (Int, Int) {
  (width, height) = (desk.field.width_meters() * 1000, desk.field.height_meters() * 1000)
  x = (event.x / event.width * F64(width)).to_int_clamped(0, width)
  y = (event.y / event.height * F64(height)).to_int_clamped(0, height)
  (x, y)
}

// The middle of the spot that's so many east and south of a point's, or the last before the edge.
fn spot_from(point: (Int, Int), east: Int, south: Int) -> (Int, Int) {
  field = desk.field
  spot_mm = field.cell_mm() / spots_per_cell
  column = (point.0 / spot_mm + east).clamp(0, field.columns * spots_per_cell - 1)
  row = (point.1 / spot_mm + south).clamp(0, field.rows * spots_per_cell - 1)
  (coverage.spot_middle(field, column), coverage.spot_middle(field, row))
}

fn describe(x: Int, y: Int) -> Text {
  spot = coverage.spot_at(outcome.driven, x, y, desk.tolerance) else return "Excluded"
  verdict = spot.verdict.cause()?.label else "On target"
  "Gets {words.dose(spot.given)} kg/ha, painted {spot.painted} · {verdict}"
}

view Sight(x: Int, y: Int) {
  <Marker field={desk.field} x={F64(x) / 1000.0} y={F64(y) / 1000.0}>
    <path class="halo" d="M-4 -4h8v8h-8z"/>
    <path class="cursor" d="M-4 -4h8v8h-8z"/>
  </Marker>
}

view PassLines() {
  driven = outcome.driven

  for index, pass in driven.passes key index {
    (start, end) =
      (route.position(driven, pass, 0), route.position(driven, pass, pass.step_count()))
    <line class="pass" x1={start.x} y1={start.y} x2={end.x} y2={end.y}/>
    <Marker field={driven.field} x={end.x} y={end.y} class="pass-arrow">
      <polygon points="0,-4 3,3 -3,3" transform="rotate({route.bearing(driven, pass)})"/>
    </Marker>
  }
}

view RefillMarkers() {
  for stop in stops.all key stop.number {
    <Marker field={desk.field} x={stop.point.x} y={stop.point.y} class="refill">
      <circle r="8"/>
      <text>"{stop.number}"</text>
    </Marker>
  }
}

view MissLegend() {
  <ul class="legend" aria-label="Legend">
    for shade in Shade.all { <li><Chip color={shade.color()}/>{shade.label}</li> }
    <li><span class="color-chip refill"></span>"Refill point"</li>
  </ul>
}
