// Helpers for the page tests.
import json
import test_tabs { BrowserTab, css, open_blank_tab, role }
import ./rules/farm
import ./rules/field { Field, Ink, Place, Rate }
import ./rules/globe { Polygon }
import ./rules/job { Job }
import ./rules/loads { RefillAt }
import ./rules/sketches { sketch, small }
import ./rules/spreader { Hopper, Sections, Spreader, Width }
import ./rules/strokes

pub fn open_job(job: Job) -> BrowserTab {
  tab = open_blank_tab()
  tab.resize(1400, 1000)
  tab.store(:local, "job", json.encode(job))
  tab.visit("/")
  tab
}

// A field that's drawn as `sketch` takes it, with the small spreader.
pub fn sketched_job(rows: [Str]) -> Job {
  Job { name: "Plot", field: sketch(rows), spreader: small }
}

// 60 m by 40 m, with 100 kg/ha in the west and 300 in the east.
pub fn two_halves() -> Job { sketched_job(["111333", "111333", "111333", "111333"]) }

// Driven north and south, the four passes take 20, 28, 36 and 6 kg.
pub fn four_strips() -> Job { sketched_job(["55779912", "55779912"]) }

// 800 by 600 m. At 150 kg/ha, that's 26 passes of 270 kg and a last one of 180.
pub fn plain_job(rate: Rate = 150, refill_at: RefillAt = :either_end) -> Job {
  spreader = Spreader { sections: 3, hopper_kg: 2000 }
  Job { name: "Plot", field: Field(80, 60, 10, :crop(rate)), spreader, refill_at }
}

// Any field, with a spreader of this size and a slow meter.
pub fn job_with_spreader(
  field: Field,
  width_meters: Width,
  sections: Sections,
  hopper_kg: Hopper = 8000,
) -> Job {
  Job { name: "Plot", field, spreader: Spreader { width_meters, sections, hopper_kg } }
}

// The field that's inside a polygon, at 150 kg/ha, with a spreader of 30 m in three sections.
pub fn job_with_boundary(polygon: Polygon) -> Job {
  Job {
    name: "Sede",
    field: farm.field_in(polygon),
    spreader: Spreader { sections: 3, hopper_kg: 3000 },
  }
}

// The job with a rectangle painted on it, between two cells. Each is a column and a row.
pub fn with_rectangle(take job: Job, from: (Int, Int), to: (Int, Int), ink: Ink) -> Job {
  (corner, opposite) = (Place { column: from.0, row: from.1 }, Place { column: to.0, row: to.1 })
  job.field.paint_all(strokes.rectangle(job.field, corner, opposite), ink)
  job
}

pub fn enter(tab: BrowserTab, label: Str, entry: Str) {
  tab.type(role(:field, label), entry)
  tab.press("tab")
}

pub fn choose_in_field_menu(tab: BrowserTab, item: Str) {
  tab.click("Field")
  tab.click(item)
}

// The refill table, a row at a time. Each has a stop's number, its place, its passes and its load.
pub fn refill_table(tab: BrowserTab) -> List<Text> { tab.texts(css("#refills tbody td")) }

// The numbers of so many stops.
pub fn numbers_to(last: Int) -> List<Text> { List.filled_by(last, index => "{index + 1}") }

pub fn saved_job(tab: BrowserTab) -> Job {
  json.decode<Job>(tab.stored(:local, "job") else panic("no job is saved"))
}

// Gives a file with this text to the file button that's inside an element.
pub fn choose_file(tab: BrowserTab, within: Str, text: Str) {
  name = "{text.size}-bytes.txt"
  tab.add_file(name, "text/plain", text.bytes)
  tab.type(css("{within} input[type=file]"), name)
}

// A point of a map, in shares of its width from the left and of its height from the top.
pub type Shares = (F64, F64)

// The middle of a cell, on a map of so many columns and rows.
pub fn middle_of_cell(column: Int, row: Int, grid: (Int, Int)) -> Shares {
  ((F64(column) + 0.5) / F64(grid.0), (F64(row) + 0.5) / F64(grid.1))
}

pub fn color_on(tab: BrowserTab, map_id: Str, at: Shares) -> Text {
  canvas = css("#{map_id} canvas")
  box = tab.bounding_box(canvas)
  color = tab.color_at(canvas, at.0 * box.width, at.1 * box.height)
  if color.a == 0 { "clear" } else { "{color.r.hex(2)}{color.g.hex(2)}{color.b.hex(2)}" }
}

pub fn point(tab: BrowserTab, map_id: Str, at: Shares) {
  box = tab.bounding_box(css("#{map_id}"))
  tab.point_at(css("#{map_id}"), at.0 * box.width, at.1 * box.height)
}

pub fn click_on(tab: BrowserTab, map_id: Str, at: Shares) {
  point(tab, map_id, at)
  tab.pointer_down()
  tab.pointer_up()
}

// Presses on the painted map, moves on if there's somewhere to go, and keeps the button held.
pub fn start_stroke(tab: BrowserTab, from: Shares, to: Shares? = none) {
  point(tab, "painted", from)
  tab.pointer_down()
  if to is some(end) { point(tab, "painted", end) }
}

pub fn draw_stroke(tab: BrowserTab, from: Shares, to: Shares) {
  start_stroke(tab, from, to: to)
  tab.pointer_up()
}
