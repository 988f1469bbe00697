import widgets/dialog
import widgets/shortcuts
import ../state/keys

pub view Help(on.close) {
  <dialog.Dialog class="help" aria-label="How it works" on.close={on.close()}>
    <h2 tabindex="-1" autofocus>"How it works"</h2>
    <ol>
      <li>
        <b>"Paint."</b>
        " Pick a rate and drag over the first map. The numbers on it are soil readings, and Soil samples can paint a first draft from them."
      </li>
      <li>
        <b>"Exclude"</b>
        " water and forest with Excluded. A rate never paints over them. To correct an exclusion, choose Back to crop, which turns the excluded cells that you cover into crop at the rate in the Rate box, and leaves crop alone."
      </li>
      <li>
        <b>"Describe the spreader."</b>
        " The second map shows what it would put down. Click anywhere on it to chart the section that passed there."
      </li>
      <li>
        <b>"Improve it."</b>
        " Try another direction, a lower speed or some look-ahead, and merge the lettered patches."
      </li>
      <li><b>"Print"</b>" the maps, the refill points and the order for the driver."</li>
    </ol>
    <h3>"What it assumes"</h3>
    <ul>
      <li>"Each section spreads evenly over its own strip, with no overlap or drift."</li>
      <li>"A section shuts at once when any part of it is over excluded ground or off the map."</li>
      <li>"Passes are straight, even across excluded ground. Turns and detours aren't planned."</li>
      <li>"Each pass starts at the right rate, and the hopper is only refilled between passes."</li>
    </ul>
    <h3>"Keys"</h3>
    <p>"On the painted map, the arrows move, and Space starts and finishes a stroke."</p>
    <p>"On the second map, Shift makes their steps smaller, and Space charts the section."</p>
    <shortcuts.Sheet commands={keys.commands}/>
    <footer><button class="primary" on.click={on.close()}>"Close"</button></footer>
  </dialog.Dialog>
}
