import browser
import widgets/dialog
import widgets/toasts
import widgets/tooltips
import ./state/desk
import ./state/keys
import ./state/sampling
import ./views/cab { Cab }
import ./views/direction_table { DirectionTable }
import ./views/order_sheet { OrderSheet }
import ./views/painted_map { PaintedMap }
import ./views/plan_trouble { PlanTrouble }
import ./views/refills { Refills }
import ./views/sample_form { SampleForm }
import ./views/settings { Settings }
import ./views/small_patches { SmallPatches }
import ./views/spread_map { SpreadMap }
import ./views/summary { Summary }
import ./views/top_bar { TopBar }

// A click on Print takes the focus, which enters a number that's being typed and drops an
// unfinished stroke. This does the same for every other way to print.
task let_go_before_printing {
  window.on_beforeprint(_ => {
    if document.active_element?.as<HTMLElement>() is some(focused) { focused.blur() }
  })
}

view Page() {
  <div class="app" on.keydown={keys.press(event)}>
    <TopBar/>
    <main>
      if desk.is_unreadable {
        <p class="alert warning" role="alert">
          "The field that this browser kept can't be read, so this is the example. If you saved yours to a file, open that."
        </p>
      }
      <Settings/>
      <div class="halves"><PaintedMap/><SpreadMap/></div>
      <PlanTrouble/>
      <div class="halves"><Summary/><Cab/></div>
      <div class="findings">
        <DirectionTable/>
        <SmallPatches/>
        <div class="pair"><Refills/><OrderSheet/></div>
      </div>
    </main>
    if sampling.draft is some(draft) { <SampleForm draft={draft}/> }
    <dialog.ConfirmDialog/>
    <toasts.ToastList/>
    <tooltips.Tooltips/>
  </div>
}
