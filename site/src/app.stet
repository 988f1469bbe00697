import icons { Icon }
import ./state/desk
import ./views/painted_map { PaintedMap }

view Page() {
  <div class="app">
    <header class="top-bar">
      <h1><Icon name={icons.sprout}/>"Fertilizer Rate Map"</h1>
      <p class="job-title">"{desk.current.name} · {desk.field.crop_hectares().to_fixed(2)} ha"</p>
    </header>
    <main>
      <div class="maps"><PaintedMap/></div>
    </main>
  </div>
}
