// Helpers for the page tests.
import json
import test_tabs { BrowserTab, css, open_blank_tab, role }
import ./rules/farm
import ./rules/field { Field }
import ./rules/globe { Polygon }
import ./rules/job { Job }
import ./rules/loads { RefillAt }
import ./rules/sketches { sketch, small }
import ./rules/spreader { Sections, Spreader, Width }

pub fn open_job(job: Job) -> BrowserTab {
  tab = open_blank_tab()
  tab.resize(1400, 1000)
  tab.store(:local, "job", json.encode(job))
  tab.visit("/")
  tab
}

pub fn job_on(rows: [Str]) -> Job { Job { name: "Plot", field: sketch(rows), spreader: small } }

// A job with a slow meter and a large hopper.
pub fn job_with(field: Field, width_meters: Width, sections: Sections) -> Job {
  Job { name: "Plot", field, spreader: Spreader { width_meters, sections, hopper_kg: 8000 } }
}

// A job at 150 kg/ha, with a spreader of 30 m in three sections.
pub fn job_in(polygon: Polygon) -> Job {
  Job {
    name: "Sede",
    field: farm.field_in(polygon),
    spreader: Spreader { sections: 3, hopper_kg: 3000 },
  }
}

// 800 by 600 m at 150 kg/ha, in 26 passes of 270 kg and a last one of 180.
pub fn even_job(refill_at: RefillAt) -> Job {
  spreader = Spreader { sections: 3, hopper_kg: 2000 }
  Job { name: "Plot", field: Field(80, 60, 10, :crop(150)), spreader, refill_at }
}

// The color of a map at a point, which is given in shares of its width and height.
pub fn color_on(tab: BrowserTab, map_id: Str, across: F64, down: F64) -> Text {
  canvas = css("#{map_id} canvas")
  box = tab.bounding_box(canvas)
  color = tab.color_at(canvas, across * box.width, down * box.height)
  if color.a == 0 { "clear" } else { "{color.r.hex(2)}{color.g.hex(2)}{color.b.hex(2)}" }
}

// 60 m by 40 m, with 100 kg/ha in the west and 300 in the east.
pub fn two_halves() -> Job { job_on(["111333", "111333", "111333", "111333"]) }

pub fn enter(tab: BrowserTab, label: Str, entry: Str) {
  tab.type(role(:field, label), entry)
  tab.press("tab")
}

// Moves the mouse to a point of a map, which is given in shares of its width and height.
pub fn point(tab: BrowserTab, map_id: Str, across: F64, down: F64) {
  box = tab.bounding_box(css("#{map_id}"))
  tab.point_at(css("#{map_id}"), across * box.width, down * box.height)
}

pub fn saved_job(tab: BrowserTab) -> Job {
  json.decode<Job>(tab.stored(:local, "job") else panic("no job is saved"))
}

// Gives a file with this text to the file button that's inside an element.
pub fn choose_file(tab: BrowserTab, within: Str, text: Str) {
  name = "{text.size}-bytes.txt"
  tab.add_file(name, "text/plain", text.bytes)
  tab.type(css("{within} input[type=file]"), name)
}
