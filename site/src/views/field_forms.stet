// The forms that start a new field, and that rename the open one.
import widgets/dialog
import ../drawing/words
import ../rules/grid { Grid }
import ../rules/limits
import ../state/desk
import ./entry { FormEntry }

pub view NewFieldForm(on.close) {
  var name = "", width = "800", height = "600", rate = "150"
  var was_sent = false
  live grid = read_grid(@width, @height)
  live starting_rate = limits.rate.read(@rate)

  fn create() {
    @was_sent = true
    (some(cells), some(first_rate)) = (@grid, @starting_rate) else return
    desk.start_afresh(@name, cells.field_at(first_rate))
    on.close()
  }

  <dialog.Dialog aria-label="New field" on.close={on.close()}>
    <form on.submit={create()}>
      <h2>"New field"</h2>
      <p class="note">
        "Start with a rectangle, and paint Excluded round the real boundary. This replaces the open field, so save that to a file if you want to keep it."
      </p>
      <label>"Name" <input value={edit @name}/></label>
      <div class="entries">
        <FormEntry
          label="West to east"
          unit="m"
          limits={limits.field_side}
          text={edit @width}
          was_sent={@was_sent}
        />
        <FormEntry
          label="South to north"
          unit="m"
          limits={limits.field_side}
          text={edit @height}
          was_sent={@was_sent}
        />
      </div>
      <FormEntry
        label="Starting rate"
        unit="kg/ha"
        limits={limits.rate}
        text={edit @rate}
        was_sent={@was_sent}
      />
      if @grid is some(grid) {
        if @starting_rate is not none {
          <p role="status">
            "{grid.columns} by {grid.rows} cells of {grid.cell_meters} m, {words.hectares(grid.hectares())}"
          </p>
        }
        if grid.hectares_left_out > 0.0 { <CutShort grid={grid}/> }
      }
      <footer>
        <button class="primary">"Create field"</button>
        <button type="button" on.click={on.close()}>"Cancel"</button>
      </footer>
    </form>
  </dialog.Dialog>
}

fn read_grid(width: Str, height: Str) -> Grid? {
  Grid(try limits.field_side.read(width), try limits.field_side.read(height))
}

view CutShort(grid: Grid) {
  <p class="alert warning" role="alert">
    "Only whole cells are kept, so this will make "
    "{grid.width_meters().with_commas()} by {grid.height_meters().with_commas()} m, "
    "and leave out {words.hectares(grid.hectares_left_out)}."
  </p>
}

pub view RenameForm(on.close) {
  var name = desk.current.name, product = desk.current.product

  fn rename() {
    desk.rename(@name, @product)
    on.close()
  }

  <dialog.Dialog aria-label="Rename" on.close={on.close()}>
    <form on.submit={rename()}>
      <h2>"Field and product"</h2>
      <label>"Name" <input value={edit @name}/></label>
      <label>"Product" <input value={edit @product}/></label>
      <footer>
        <button class="primary">"Save names"</button>
        <button type="button" on.click={on.close()}>"Cancel"</button>
      </footer>
    </form>
  </dialog.Dialog>
}
