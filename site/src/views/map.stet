import browser
import ../drawing/colors
import ../drawing/pictures { Picture }
import ../drawing/shapes
import ../rules/boundary { Boundary }
import ../rules/field { Field, Rate }

// A picture of the field with its crop's outline, any boundary and a scale. The children are SVG,
// drawn in meters.
pub view FieldMap(field: Field, picture: Picture, readout: Text?, children: view(), ...div) {
  live crop_outline = shapes.outline(field, field.crop_places())

  (width, height) = (field.width_meters(), field.height_meters())
  bar = shapes.scale_bar_meters(field)
  <div class="map-frame" style.--shape={F64(width) / F64(height)}>
    <div class="map" ...>
      <Raster picture={picture}/>
      <svg viewBox="0 0 {width} {height}" aria-hidden="true">
        <path class="crop-outline" d={@crop_outline}/>
        if field.boundary is some(boundary) { <TrueLine boundary={boundary}/> }
        children()
      </svg>
      <span class="compass" aria-hidden="true">"N ↑"</span>
      <span class="scale-bar" style.width="{F64(bar) * 100.0 / F64(width)}%">"{bar} m"</span>
    </div>
    <div aria-live="polite">
      if readout is some(text) { <p class="readout">{text}</p> }
    </div>
  </div>
}

// As a view of its own, this isn't worked out again each time that the field is painted.
view TrueLine(boundary: Frozen<Boundary>) {
  <path class="true-line" d={shapes.true_line(boundary.region)}/>
}

view Raster(picture: Picture) {
  var canvas: HTMLCanvasElement? = none

  task paint {
    restart on picture, @canvas is none

    target = @canvas else return
    target.width = picture.width
    target.height = picture.height
    pen = target.get_context("2d") else return
    pen.put_image_data(ImageData(Uint8ClampedArray(picture.pixels), picture.width), 0, 0)
  }

  <canvas aria-hidden="true" on.mount={@canvas = element}></canvas>
}

// Puts its children at a point on a map, at a size that doesn't depend on the field's.
pub view Marker(field: Field, x: F64, y: F64, children: view(), ...g) {
  <g transform="translate({x} {y}) scale({shapes.marker_scale(field)})" ...>
    <g class="marker">children()</g>
  </g>
}

pub view Chip(color: colors.Color) {
  <span
    class="color-chip"
    style.background-color="rgb({color.red} {color.green} {color.blue})"
  ></span>
}

pub view RateLegend(top: Rate) {
  <ul class="legend" aria-label="Legend">
    for rate in colors.scale_marks(top) {
      <li><Chip color={colors.of_rate(rate, top)}/>"{rate}"</li>
    }
    <li>"kg/ha"</li>
    <li><span class="color-chip hatched"></span>"Excluded"</li>
  </ul>
}
