// The job that's open, which is saved in the browser after every change.
import storage
import extra/undo
import widgets/toasts
import ../rules/example
import ../rules/field { Field }
import ../rules/job { Job }

var history = undo.History<Job>.new(max_steps: 200)

// Undo would erase another tab's work, so a change from there starts the history afresh.
live saved =
  storage.slot("job", example.job(), from_text: job.read, on.outside_change: @history.clear())

pub live current = @saved.value
pub live is_unreadable = @saved.is_unreadable
pub live field = @current.field
pub live spreader = @current.spreader
pub live bearing = @current.bearing
pub live refill_at = @current.refill_at
pub live tolerance = @current.tolerance
pub live can_undo = @history.can_undo()
pub live can_redo = @history.can_redo()

// Makes a change as one step of the history.
pub fn change(make_change: fn(edit Job)) {
  var next = copy @current
  make_change(edit next)
  if next == @current { return }
  @history.record(@current)
  @saved.set(next)
}

pub fn open(other: Job) { change(it => it = other) }

// Replaces the open field and clears its samples. The other settings stay.
pub fn start_afresh(name: Str, field: Field) {
  open(Job { ..@current, name: or_default(name, "New field"), field, samples: [] })
  toasts.show("Undo brings back the field that was open.")
}

// A name that's left blank stays as it was.
pub fn rename(name: Str, product: Str) {
  change(job => {
    job.name = or_default(name, job.name)
    job.product = or_default(product, job.product)
  })
}

fn or_default(typed: Str, default: Str) -> Text {
  if typed.is_blank() { default } else { typed.trim() }
}

pub fn step_back() {
  var next = copy @current
  if @history.undo(edit next) { @saved.set(next) }
}

pub fn step_forward() {
  var next = copy @current
  if @history.redo(edit next) { @saved.set(next) }
}
