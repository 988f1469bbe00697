import icons { Icon }
import widgets/toasts
import widgets/tooltips
import ./state/desk
import ./views/painted_map { PaintedMap }
import ./views/settings { Settings }
import ./views/spread_map { SpreadMap }
import ./views/summary { Summary }

view Page() {
  <div class="app">
    <header class="top-bar">
      <h1><Icon name={icons.sprout}/>"Fertilizer Rate Map"</h1>
      <p class="job-title">"{desk.current.name} · {desk.field.crop_hectares().to_fixed(2)} ha"</p>
    </header>
    <main>
      <Settings/>
      <div class="maps"><PaintedMap/><SpreadMap/></div>
      <Summary/>
    </main>
    <toasts.ToastList/>
    <tooltips.Tooltips/>
  </div>
}
