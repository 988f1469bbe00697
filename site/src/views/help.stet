import widgets/dialog
import widgets/shortcuts
import ../state/keys

pub view Help(on.close) {
  <dialog.Dialog class="help" aria-label="How it works" on.close={on.close()}>
    <h2 tabindex="-1" autofocus>"How it works"</h2>
    <ol>
      <li>
        <b>"Paint."</b>
        " Pick a rate and drag over the first map. The numbers on it are soil readings, and Soil samples can paint a first draft from them."
      </li>
      <li>
        <b>"Exclude"</b>
        " water and forest with Excluded. A rate never paints over them. To correct an exclusion, choose Back to crop, which turns the excluded cells that you cover into crop at the rate in the Rate box, and leaves crop alone."
      </li>
      <li>
        <b>"Describe the spreader."</b>
        " The second map shows what it would put down. Click anywhere on it to chart the section that passed there."
      </li>
      <li>
        <b>"Improve it."</b>
        " Try another direction, a lower speed or some look-ahead, and merge the lettered patches. One of over 2 ha is too large to merge, and Merge all asks first."
      </li>
      <li>
        <b>"Refill at,"</b>
        " under Refill points, puts every stop after the first before a pass that sets out from the truck's end. Start end is where pass 1 starts, and Far end is the other one. A short pass can start far from that end, so a stop that's over 100 m from it gives its distance."
      </li>
      <li><b>"Print"</b>" the maps, the refill points and the order for the driver."</li>
    </ol>
    <h3>"A field by GPS"</h3>
    <ul>
      <li>
        <b>"Field → Import boundary"</b>
        " starts a field from a polygon that Google Earth saved as KML, not KMZ. It can be up to 5,000 m either way, and its lines can't cross. The samples are cleared, and Undo goes back. Save keeps the boundary with the field."
      </li>
      <li>
        <b>"The blue line"</b>
        " is the true boundary. A cell is crop only if all of it is inside that and out of its holes, and Back to crop changes no others. The area that's left out in part cells is given under the first map."
      </li>
      <li>
        <b>"Latitude and longitude,"</b>
        " in decimal degrees, can then take the place of east and north in a CSV of samples. If it has both pairs, east and north count. Refill points are given in degrees too."
      </li>
      <li>
        <b>"Field → Export for the spreader"</b>
        " needs a boundary. It downloads a ZIP with the shapefile RATES, in WGS 84 degrees, which covers the whole map. Its RATE is the painted rate in kg/ha, and 0 on excluded ground."
      </li>
    </ul>
    <h3>"What it assumes"</h3>
    <ul>
      <li>"Each section spreads evenly over its own strip, with no overlap or drift."</li>
      <li>"A section shuts at once when any part of it is over excluded ground or off the map."</li>
      <li>"Passes are straight, even across excluded ground. Turns and detours aren't planned."</li>
      <li>"Each pass starts at the right rate, and the hopper is only refilled between passes."</li>
    </ul>
    <h3>"Keys"</h3>
    <p>"On the painted map, the arrows move, and Space starts and finishes a stroke."</p>
    <p>"On the second map, Shift makes their steps smaller, and Space charts the section."</p>
    <shortcuts.Sheet commands={keys.commands}/>
    <footer><button class="primary" on.click={on.close()}>"Close"</button></footer>
  </dialog.Dialog>
}
