import widgets/tabs
import ../drawing/colors { Shade }
import ../drawing/pictures
import ../drawing/route
import ../rules/coverage
import ../state/desk
import ../state/driving
import ../state/outcome
import ./cab { BareSoil, Machine }
import ./map { Chip, FieldMap, Marker, RateLegend }
import ./refills { RefillMarkers }
import ./words

table Layer | label: Str {
  misses    | "Too much or too little"
  rates     | "Rates"
}

pub view SpreadMap() {
  var layer = Layer.misses
  var pointed: (Int, Int)? = none
  live picture = match @layer {
    :misses => pictures.misses(outcome.driven, desk.tolerance)
    :rates => pictures.spread(outcome.driven, outcome.scale_top)
  }

  <section class="panel" aria-labelledby="spread-title">
    <header>
      <h2 id="spread-title">"What the ground gets"</h2>
      <tabs.Tabs
        id="layers"
        aria-label="Show"
        items={Layer.all}
        selected={@layer}
        on.select={@layer = value}
      >
        view label(choice) { {choice.label} }
      </tabs.Tabs>
    </header>
    <tabs.Panel id="layers">
      <FieldMap
        id="spread"
        field={desk.field}
        picture={@picture}
        role="img"
        aria-label="Map of what the spreader puts down"
        readout={@pointed.map(((x, y)) => describe(x, y))}
        on.pointermove={@pointed = ground_under(event)}
        on.pointerleave={@pointed = none}
        on.pointerup={
          if event.button != 0 { return }
          (x, y) = ground_under(event)
          driving.stop_over(x, y)
        }
      >
        <BareSoil/>
        <PassLines/>
        <Machine/>
        <RefillMarkers/>
      </FieldMap>
    </tabs.Panel>
    match @layer {
      :misses => <MissLegend/>
      :rates => <RateLegend top={outcome.scale_top}/>
    }
  </section>
}

fn ground_under(event: PointerEvent) -> (Int, Int) {
  (width, height) = (desk.field.width_meters() * 1000, desk.field.height_meters() * 1000)
  x = (event.x / event.width * F64(width)).to_int_clamped(0, width)
  y = (event.y / event.height * F64(height)).to_int_clamped(0, height)
  (x, y)
}

fn describe(x: Int, y: Int) -> Text {
  spot = coverage.spot_at(outcome.driven, x, y, desk.tolerance) else return "Excluded"
  verdict = spot.verdict.cause()?.label else "On target"
  "Gets {words.dose(spot.given)} kg/ha, painted {spot.painted} · {verdict}"
}

view PassLines() {
  driven = outcome.driven

  for index, pass in driven.passes key index {
    (start, end) =
      (route.position(driven, pass, 0), route.position(driven, pass, pass.step_count()))
    <line class="pass" x1={start.x} y1={start.y} x2={end.x} y2={end.y}/>
    <Marker field={driven.field} x={end.x} y={end.y} class="pass-arrow">
      <polygon points="0,-4 3,3 -3,3" transform="rotate({route.bearing(driven, pass)})"/>
    </Marker>
  }
}

view MissLegend() {
  <ul class="legend" aria-label="Legend">
    for shade in Shade.all { <li><Chip color={shade.color()}/>{shade.label}</li> }
    <li><span class="color-chip refill"></span>"Refill point"</li>
  </ul>
}
