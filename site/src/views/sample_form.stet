import widgets/dialog
import ../rules/limits
import ../rules/spreader { Tenths }
import ../rules/typed { Limits }
import ../state/desk
import ../state/sampling { Draft }
import ./entry { FormEntry }

pub view SampleForm(draft: Draft) {
  var east = "{draft.east}", north = "{draft.north}"
  var reading = draft.reading.map(it => limits.reading.write(it.units)) else ""
  var was_sent = false
  live east_limits = Limits { least: 0, most: desk.field.width_meters() }
  live north_limits = Limits { least: 0, most: desk.field.height_meters() }

  fn save() {
    @was_sent = true
    east_meters = @east_limits.read(@east) else return
    north_meters = @north_limits.read(@north) else return
    tenths = limits.reading.read(@reading) else return
    sampling.save(east_meters, north_meters, Tenths.units(tenths))
  }

  <dialog.Dialog aria-label="Soil sample" on.close={sampling.close()}>
    <form on.submit={save()}>
      <h2>"Soil sample {draft.number}"</h2>
      <FormEntry
        label="Reading"
        unit="mg/dm³"
        limits={limits.reading}
        text={edit @reading}
        was_sent={@was_sent}
      />
      <div class="entries">
        <FormEntry
          label="East"
          unit="m"
          limits={@east_limits}
          text={edit @east}
          was_sent={@was_sent}
        />
        <FormEntry
          label="North"
          unit="m"
          limits={@north_limits}
          text={edit @north}
          was_sent={@was_sent}
        />
      </div>
      <footer>
        <button class="primary">"Save sample"</button>
        <button type="button" on.click={sampling.close()}>"Cancel"</button>
        if draft.reading is not none {
          <button type="button" class="ghost danger" on.click={sampling.remove()}>"Remove"</button>
        }
      </footer>
    </form>
  </dialog.Dialog>
}
