// The forms that start a new field, and that rename the open one.
import widgets/dialog
import widgets/toasts
import ../drawing/words
import ../rules/field { Field }
import ../rules/job { Job }
import ../rules/limits
import ../state/desk
import ./entry { FormEntry }

pub view NewFieldForm(on.close) {
  var name = "", width = "800", height = "600", rate = "150"
  var was_sent = false
  live blank = blank_field(@width, @height, @rate)

  fn create() {
    @was_sent = true
    created = @blank else return
    start_afresh(@name, created)
    on.close()
  }

  <dialog.Dialog aria-label="New field" on.close={on.close()}>
    <form on.submit={create()}>
      <h2>"New field"</h2>
      <p class="note">
        "Start with a rectangle, and paint Excluded round the real boundary. This replaces the open field, so save that to a file if you want to keep it."
      </p>
      <label>"Name" <input value={edit @name}/></label>
      <div class="entries">
        <FormEntry
          label="West to east"
          unit="m"
          limits={limits.field_side}
          text={edit @width}
          was_sent={@was_sent}
        />
        <FormEntry
          label="South to north"
          unit="m"
          limits={limits.field_side}
          text={edit @height}
          was_sent={@was_sent}
        />
      </div>
      <FormEntry
        label="Starting rate"
        unit="kg/ha"
        limits={limits.rate}
        text={edit @rate}
        was_sent={@was_sent}
      />
      if @blank is some(it) {
        <p role="status">
          "{it.columns} by {it.rows} cells of {it.cell_meters} m, {words.hectares(it.crop_hectares())}"
        </p>
      }
      <CutShort width={@width} height={@height}/>
      <footer>
        <button class="primary">"Create field"</button>
        <button type="button" on.click={on.close()}>"Cancel"</button>
      </footer>
    </form>
  </dialog.Dialog>
}

// Warns if the sides that are typed don't come to whole cells.
view CutShort(width: Str, height: Str) {
  wide = limits.field_side.read(width) else return
  high = limits.field_side.read(height) else return
  made = Field.of_size(wide, high, 0)
  square_meters = wide * high - made.width_meters() * made.height_meters()

  if square_meters > 0 {
    <p class="alert warning" role="alert">
      "Only whole cells are kept, so this will make "
      "{made.width_meters().with_commas()} by {made.height_meters().with_commas()} m, "
      "and leave out {words.hectares(F64(square_meters) / 10_000.0)}."
    </p>
  }
}

// Replaces the open field and clears its samples. The other settings stay.
pub fn start_afresh(name: Str, field: Field) {
  desk.open(Job { ..desk.current, name: or_default(name, "New field"), field, samples: [] })
  toasts.show("Undo brings back the field that was open.")
}

fn blank_field(width: Str, height: Str, rate: Str) -> Field? {
  Field.of_size(
    try limits.field_side.read(width),
    try limits.field_side.read(height),
    try limits.rate.read(rate),
  )
}

fn or_default(typed: Str, default: Str) -> Text {
  if typed.is_blank() { default } else { typed.trim() }
}

pub view RenameForm(on.close) {
  var name = desk.current.name, product = desk.current.product

  fn rename() {
    desk.change(job => {
      job.name = or_default(@name, job.name)
      job.product = or_default(@product, job.product)
    })

    on.close()
  }

  <dialog.Dialog aria-label="Rename" on.close={on.close()}>
    <form on.submit={rename()}>
      <h2>"Field and product"</h2>
      <label>"Name" <input value={edit @name}/></label>
      <label>"Product" <input value={edit @product}/></label>
      <footer>
        <button class="primary">"Save names"</button>
        <button type="button" on.click={on.close()}>"Cancel"</button>
      </footer>
    </form>
  </dialog.Dialog>
}
