import icons { Icon }
import ../state/desk
import ./words

pub view TopBar() {
  <header class="top-bar">
    <h1><Icon name={icons.sprout}/>"Fertilizer Rate Map"</h1>
    <p class="job-title">"{desk.current.name} · {words.hectares(desk.field.crop_hectares())}"</p>
    <div class="actions">
      <button
        class="ghost icon"
        aria-label="Undo"
        data-tip="Undo"
        disabled={not desk.can_undo}
        on.click={desk.step_back()}
      >
        <Icon name={icons.undo_2}/>
      </button>
      <button
        class="ghost icon"
        aria-label="Redo"
        data-tip="Redo"
        disabled={not desk.can_redo}
        on.click={desk.step_forward()}
      >
        <Icon name={icons.redo_2}/>
      </button>
    </div>
  </header>
}
