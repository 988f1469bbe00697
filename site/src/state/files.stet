// Files that come into the page, or go out of it. Whatever comes in can be undone.
import browser
import json
import widgets/dialog
import widgets/toasts
import ../rules/example
import ../rules/job { Job }
import ../rules/prescription
import ../rules/sample_file
import ./desk

pub fn save_job() {
  Files.download(File([json.encode(desk.current)], "{desk.current.name}.json"))
}

pub fn export_rates() {
  match prescription.archive(desk.field) {
    some(zipped) =>
      Files.download(Files.from_bytes("{desk.current.name}.zip", "application/zip", zipped))
    none => toasts.show(
      "Nothing was exported. The spreader needs to know where the field is, so use Field → Import boundary first.",
      kind: :error,
      duration: 12s,
    )
  }
}

pub action open_job(file: File) {
  queue if running

  text = await read_text(file) else return
  match job.read(text) {
    some(opened) => await ask_to_open(opened)
    none => toasts.show("That file wasn't saved by this page, or it's damaged.", kind: :error)
  }
}

pub action open_example() {
  skip if running

  await ask_to_open(example.job())
}

// The browser keeps just one field, and Undo only lasts as long as the tab.
fn ask_to_open(take other: Job) {
  if desk.current != example.job() {
    is_sure = await dialog.confirm(
      "Open {other.name}?",
      detail: "This replaces the open field, so save that to a file if you want to keep it.",
      accept: "Replace",
      is_destructive: true,
    )
    if not is_sure { return }
  }

  desk.open(other)
}

pub action import_samples(file: File) {
  queue if running

  text = await read_text(file) else return
  samples = sample_file.read(text, desk.field) catch problem {
    toasts.show("No samples were imported. {problem.reason}", kind: :error, duration: 12s)
    return
  }

  desk.change(job => job.samples = samples)
  toasts.show(
    "The field now has the file's {samples.size.with_noun("sample", "samples")}.",
    kind: :success,
  )
}

// A spreadsheet may write its accents in an old encoding, which does no harm to the numbers.
fn read_text(file: File) -> Text? {
  bytes = await Files.read_bytes(file)
  if bytes is none { toasts.show("That file couldn't be read.", kind: :error) }
  bytes?.utf8_lossy()
}
