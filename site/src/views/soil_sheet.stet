// The soil samples, and the guide that turns their readings into rates.
import icons { Icon }
import uploads
import extra/data_table
import widgets/dialog
import widgets/toasts
import ../drawing/words
import ../rules/limits
import ../rules/soil
import ../rules/spreader { Tenths }
import ../state/desk
import ../state/files
import ../state/sampling
import ./entry { Entry }

pub view SoilSheet(on.close) {
  fn paint() {
    desk.change(job => soil.paint_from(edit job.field, job.samples, job.guide))
    toasts.show("The field is painted from the samples.")
    on.close()
  }

  <dialog.Sheet side={:right} class="soil" aria-label="Soil" on.close={on.close()}>
    <header>
      <h2>"Soil samples"</h2>
      <button class="ghost icon" aria-label="Close" on.click={on.close()}>
        <Icon name={icons.x}/>
      </button>
    </header>
    <h3>"Rate for each reading"</h3>
    <p class="note">"The figures that this starts with are only an example. Put in your own."</p>
    <GuideBands/>
    <button class="primary" disabled={desk.current.samples.is_empty()} on.click={paint()}>
      "Repaint the whole field from the samples"
    </button>
    <header>
      <h3>{desk.current.samples.size.with_noun("sample", "samples")}</h3>
      <button
        class="small"
        on.click={sampling.open_new(desk.field.width_meters() / 2, desk.field.height_meters() / 2)}
      >
        "Add a sample"
      </button>
      <uploads.FileButton
        class="small"
        accept=".csv,text/csv"
        multiple={false}
        on.files={for file in value { files.import_samples(file) }}
      >
        "Import CSV"
      </uploads.FileButton>
    </header>
    <p class="note">
      "A CSV file replaces these. It needs the columns east, north and reading. Positions are in meters from the map's south-west corner."
      if desk.field.boundary is not none {
        " In place of east and north, it may have latitude and longitude, in decimal degrees."
      }
    </p>
    <SampleTable/>
  </dialog.Sheet>
}

view GuideBands() {
  guide = desk.current.guide

  <div class="bands">
    for index, band in guide.bands key index {
      <span>"Up to"</span>
      <Entry
        label="Limit of band {index + 1}"
        unit="mg/dm³"
        shows_label={false}
        limits={limits.reading}
        amount={band.up_to.units}
        on.change={desk.change(job => job.guide.bands[index].up_to = Tenths.units(value))}
      />
      <span>"gets"</span>
      <Entry
        label="Rate of band {index + 1}"
        unit="kg/ha"
        shows_label={false}
        limits={limits.rate}
        amount={band.rate}
        on.change={desk.change(job => job.guide.bands[index].rate = value)}
      />
    }
    <span class="above">"Anything higher gets"</span>
    <Entry
      label="Rate above the bands"
      unit="kg/ha"
      shows_label={false}
      limits={limits.rate}
      amount={guide.rate_above}
      on.change={desk.change(job => job.guide.rate_above = value)}
    />
  </div>
}

view SampleTable() {
  live columns = [
    data_table.column("number", "No."),
    data_table.column("east", "m east"),
    data_table.column("north", "m north"),
    data_table.column("reading", "mg/dm³"),
    data_table.actions_column("Change"),
  ]
  live table = data_table.table(desk.current.samples, sample => "{sample.number}", @columns)

  <data_table.Table
    table={@table}
    label="Soil samples"
    empty="Add samples here, or with the map's Sample tool."
    cards={false}
    class="rows"
  >
    view cell(sample, column) {
      match column {
        "reading" => "{words.reading(sample.reading)}"
        "actions" => <button
          class="ghost icon small"
          aria-label="Change sample {sample.number}"
          on.click={sampling.open(sample)}
        >
          <Icon name={icons.pencil}/>
        </button>
        else => "{@table.cell_text(sample, column)}"
      }
    }
  </data_table.Table>
  if @table.page_count > 1 { <data_table.Footer table={@table}/> }
}
