import ../drawing/colors
import ../drawing/pictures
import ../state/desk
import ./map { FieldMap, Marker, RateLegend }
import ./words

pub view PaintedMap() {
  live top = colors.scale_top(desk.field.highest_rate())
  live picture = pictures.painted(desk.field, @top)

  <section class="panel" aria-labelledby="painted-title">
    <header><h2 id="painted-title">"What you paint"</h2></header>
    <FieldMap id="painted" field={desk.field} picture={@picture}>
      <SampleMarkers/>
    </FieldMap>
    <RateLegend top={@top}/>
  </section>
}

view SampleMarkers() {
  for sample in desk.current.samples {
    y = F64(desk.field.height_meters() - sample.north)
    <Marker field={desk.field} x={F64(sample.east)} y={y} class="sample">
      <circle r="3"/>
      <text y="-10">{words.reading(sample.reading)}</text>
    </Marker>
  }
}
