import icons { Icon }
import uploads
import widgets/menus
import ../drawing/words
import ../state/desk
import ../state/files
import ./boundary_form { BoundaryForm }
import ./field_forms { NewFieldForm, RenameForm }
import ./help { Help }

type Showing = nothing | new_field | boundary | names | help

pub view TopBar() {
  var showing = Showing.nothing

  <header class="top-bar">
    <h1><Icon name={icons.sprout}/>"Fertilizer Rate Map"</h1>
    <p class="job-title">"{desk.current.name} · {words.hectares(desk.field.crop_hectares())}"</p>
    <div class="actions">
      <button
        class="ghost icon"
        aria-label="Undo"
        data-tip="Undo"
        disabled={not desk.can_undo}
        on.click={desk.step_back()}
      >
        <Icon name={icons.undo_2}/>
      </button>
      <button
        class="ghost icon"
        aria-label="Redo"
        data-tip="Redo"
        disabled={not desk.can_redo}
        on.click={desk.step_forward()}
      >
        <Icon name={icons.redo_2}/>
      </button>
      <menus.Menu class="ghost">
        view label() { "Field" <Icon name={icons.chevron_down}/> }
        <menus.MenuItem on.click={@showing = :new_field}>"New field…"</menus.MenuItem>
        <menus.MenuItem on.click={@showing = :boundary}>"Import boundary…"</menus.MenuItem>
        <menus.MenuItem on.click={files.export_rates()}>"Export for the spreader"</menus.MenuItem>
        <menus.MenuItem on.click={@showing = :names}>"Rename…"</menus.MenuItem>
        <menus.MenuItem on.click={files.open_example()}>"Open the example"</menus.MenuItem>
      </menus.Menu>
      <uploads.FileButton
        class="ghost"
        accept=".json"
        multiple={false}
        data-tip="Open a file that was saved here"
        on.files={for file in value { files.open_job(file) }}
      >
        "Open"
      </uploads.FileButton>
      <button class="ghost" data-tip="Download this field as a file" on.click={files.save_job()}>
        "Save"
      </button>
      <button class="ghost wide-only" on.click={Window.print()}>"Print"</button>
      <button on.click={@showing = :help}><Icon name={icons.circle_question_mark}/>"Help"</button>
    </div>
  </header>
  match @showing {
    :nothing => {}
    :new_field => <NewFieldForm on.close={@showing = :nothing}/>
    :boundary => <BoundaryForm on.close={@showing = :nothing}/>
    :help => <Help on.close={@showing = :nothing}/>
    :names => <RenameForm on.close={@showing = :nothing}/>
  }
}
