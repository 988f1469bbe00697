// The form that starts a new field from a KML file.
import browser
import uploads
import widgets/dialog
import ../drawing/words
import ../rules/boundary { Boundary }
import ../rules/field { Field }
import ../rules/kml { Named }
import ../rules/limits
import ../state/desk
import ./entry { FormEntry }

type Offer = nothing_yet | refused(reason: Text) | ready(name: Text, boundary: Boundary)

fn offer_of(named: Named) -> Offer {
  Named { name, polygon } = named
  :ready(name, Boundary(polygon) catch problem { return :refused(problem.reason(polygon.frame())) })
}

pub view BoundaryForm(on.close) {
  var file_name = "", polygons = List<Named>(), chosen = 0, offer = Offer.nothing_yet
  var rate = "150", was_sent = false

  action read_file(file: File) {
    restart if running

    (@file_name, @polygons, @offer) = (Files.name(file), [], :nothing_yet)
    bytes = await Files.read_bytes(file) else return refuse("That file couldn't be read.")
    @polygons = kml.read(bytes) catch problem { return refuse(problem.reason) }
    choose(0)
  }

  fn refuse(reason: Str) { @offer = :refused(reason) }

  fn choose(index: Int) { (@chosen, @offer) = (index, offer_of(@polygons[index])) }

  fn create() {
    @was_sent = true
    :ready(name, boundary) = @offer else return
    starting_rate = limits.rate.read(@rate) else return
    desk.start_afresh(name, Field.within(boundary, starting_rate))
    on.close()
  }

  <dialog.Dialog class="boundary-form" aria-label="Import boundary" on.close={on.close()}>
    <form on.submit={create()}>
      <h2>"Import boundary"</h2>
      <p class="note">
        "Start from a polygon in a KML file, as Google Earth saves it. This replaces the open field, so save that to a file if you want to keep it."
      </p>
      <div class="row">
        <uploads.FileButton
          accept=".kml,.kmz"
          multiple={false}
          on.files={for file in value { read_file(file) }}
        >
          "Choose a KML file"
        </uploads.FileButton>
        <span class="note">{@file_name}</span>
      </div>
      if @polygons.size > 1 {
        <Choices polygons={@polygons} chosen={@chosen} on.choose={choose(value)}/>
      }
      match @offer {
        :nothing_yet => {}
        :refused(reason) => <p class="alert danger" role="alert">{reason}</p>
        :ready(_, boundary) => <p role="status">
          "{label_of(@polygons[@chosen], @chosen)}, in {boundary.columns} by {boundary.rows} cells of {boundary.cell_meters} m"
        </p>
      }
      <FormEntry
        label="Starting rate"
        unit="kg/ha"
        limits={limits.rate}
        text={edit @rate}
        was_sent={@was_sent}
      />
      <footer>
        <button class="primary" disabled={@offer is not :ready(_, _)}>"Import"</button>
        <button type="button" on.click={on.close()}>"Cancel"</button>
      </footer>
    </form>
  </dialog.Dialog>
}

view Choices(polygons: [Named], chosen: Int, on.choose: Int) {
  <fieldset>
    <legend>"Which polygon is the field?"</legend>
    <div class="polygons">
      for index, named in polygons key index {
        <label>
          <input
            type="radio"
            name="polygon"
            checked={index == chosen}
            on.change={on.choose(index)}
          />
          {label_of(named, index)}
        </label>
      }
    </div>
  </fieldset>
}

fn label_of(named: Named, index: Int) -> Text {
  name = if named.name.is_empty() { "Polygon {index + 1}" } else { named.name }
  "{name} · {words.hectares(named.polygon.hectares())}"
}
