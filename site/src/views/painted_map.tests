import test_tabs { BrowserTab, css, open_tab, role, wait }
import ../pages {
  Shares, choose_in_field_menu, click_on, color_on, draw_stroke, enter, middle_of_cell, open_job,
  point, saved_job, sketched_job, start_stroke, with_rectangle,
}
import ../rules/farm
import ../rules/field { Place }
import ../rules/sketches { sketch }

with test_tabs

const blank = ["0000", "0000", "0000"]

// The first and the third cell of its top row.
const top_first = (0.1, 0.1)
const top_third = (0.6, 0.1)

fn open_with_fine_brush() -> BrowserTab {
  tab = open_job(sketched_job(blank))
  tab.type("Brush size", "0")
  tab
}

test "a stroke shows as it's drawn, and is one step to undo and redo" {
  tab = open_with_fine_brush()
  tab.click("300 kg/ha")
  start_stroke(tab, top_first, to: top_third)
  expect color_on(tab, "painted", (0.4, 0.1)) == "0e4d37"
  tab.pointer_up()
  point(tab, "painted", (0.9, 0.9))
  expect saved_job(tab).field == sketch(["3330", "0000", "0000"])
  expect tab.is_visible("9 kg painted")
  tab.click("Undo")
  expect saved_job(tab).field == sketch(blank) and tab.is_disabled("Undo")
  tab.press("ctrl+shift+z")
  expect tab.is_visible("9 kg painted") and tab.is_disabled("Redo")
}

test "Escape or a change of tool drops the stroke" {
  tab = open_with_fine_brush()
  start_stroke(tab, top_first, to: top_third)
  tab.press(each("escape", "r"))
  tab.pointer_up()
  expect color_on(tab, "painted", (0.4, 0.1)) == "fbf8e3" and tab.is_disabled("Undo")
}

test "a second finger doesn't join a stroke, and a canceled touch paints nothing" {
  tab = open_with_fine_brush()
  tab.finger_down(css("#painted"), 10.0, 10.0)
  tab.cancel_touch()
  expect tab.is_disabled("Undo")
  tab.finger_down(css("#painted"), 10.0, 10.0)
  tab.finger_down(css("#painted"), 400.0, 300.0, finger: 2)
  tab.finger_move(css("#painted"), 410.0, 310.0, finger: 2)
  tab.finger_up(finger: 2)
  tab.finger_up()
  expect saved_job(tab).field == sketch(["2000", "0000", "0000"])
}

test "a rectangle can be shrunk and can overhang the map, and a fill stops at it" {
  tab = open_job(sketched_job(blank))
  tab.click("Rectangle")
  tab.click("Excluded")
  start_stroke(tab, (0.3, 0.1), to: (0.9, 0.5))
  point(tab, "painted", (0.3, 1.1))
  tab.pointer_up()
  tab.click("Fill")
  enter(tab, "Rate", "700")
  click_on(tab, "painted", (0.9, 0.5))
  expect saved_job(tab).field == sketch(["0#77", "0#77", "0#77"])
}

test "the keyboard can paint" {
  tab = open_with_fine_brush()
  tab.focus(css("#painted"))
  for key in ["space", "right", "right", "right", "down", "space", "left"] { tab.press(key) }
  expect saved_job(tab).field == sketch(["0000", "0022", "0002"])
  for key in ["f", "space"] { tab.press(key) }
  expect saved_job(tab).field == sketch(["2222", "2222", "2222"])
}

test "Undo doesn't erase what another tab has done" {
  tab = open_job(sketched_job(blank))
  enter(tab, "Width", "24")
  expect tab.is_enabled("Undo")
  enter(open_tab("/"), "Hopper", "900")
  wait(1s)
  expect tab.is_disabled("Undo")
}

test "a typed rate can be picked again after excluding" {
  tab = open_with_fine_brush()
  enter(tab, "Rate", "400")
  tab.click("Excluded")
  tab.click("400 kg/ha")
  draw_stroke(tab, top_first, top_third)
  expect saved_job(tab).field == sketch(["4440", "0000", "0000"])
}

test "a finger paints the rate that has just been typed" {
  tab = open_with_fine_brush()
  tab.type(role(:field, "Rate"), "700")
  tab.finger_down(css("#painted"), 10.0, 10.0)
  tab.finger_move(css("#painted"), 60.0, 10.0)
  tab.finger_up()
  expect saved_job(tab).field == sketch(["7000", "0000", "0000"])
}

test "whatever has been typed takes effect before any tool paints, by mouse or by finger" {
  set_time_limit(2m)
  tab = open_job(sketched_job(["0"]))
  tab.click(each("Brush", "Rectangle", "Fill"))
  tab.click("Excluded")
  tab.type(role(:field, "Rate"), "700")
  if each(true, false) {
    tab.finger_down(css("#painted"), 10.0, 10.0)
    tab.finger_up()
  } else {
    click_on(tab, "painted", (0.5, 0.5))
  }

  expect saved_job(tab).field == sketch(["7"])
}

test "a palm that the browser rejects doesn't drop the stroke" {
  tab = open_with_fine_brush()
  start_stroke(tab, top_first, to: top_third)
  tab.finger_down(css("#painted"), 400.0, 300.0)
  tab.cancel_touch()
  tab.pointer_up()
  expect saved_job(tab).field == sketch(["2220", "0000", "0000"])
}

test "nothing that a second hand does changes a stroke, whichever tool makes it" {
  set_time_limit(2m)
  tab = open_job(sketched_job(["0#0"]))
  tab.type("Brush size", "0")
  tab.click(each("Brush", "Rectangle", "Fill"))
  start_stroke(tab, (0.9, 0.5))
  tab.finger_down(css("#painted"), 10.0, 10.0)
  tab.finger_move(css("#painted"), 50.0, 10.0)
  if each(true, false) { tab.finger_up() } else { tab.cancel_touch() }
  tab.pointer_up()
  expect saved_job(tab).field == sketch(["0#2"])
}

// 20 by 20 cells at 100 kg/ha, of which the eleventh column is a stream.
const banks = ["1111111111#111111111"; 20]

// Here the columns and rows count from 1.
fn on_banks(column: Int, row: Int) -> Shares { middle_of_cell(column - 1, row - 1, (20, 20)) }

fn totals(tab: BrowserTab) -> List<Text> {
  tab.texts(css(".job-title")) + tab.texts(css("#product dd"))[1..]
}

test "a rate that's painted across a stream leaves it excluded, in the preview too" {
  tab = open_job(sketched_job(banks))
  expect totals(tab) == ["Plot · 3.80 ha", "380 kg painted"]
  tab.click("300 kg/ha")
  tab.click("Rectangle")
  start_stroke(tab, on_banks(9, 1), to: on_banks(13, 4))
  expect [0.475, 0.525].map(across => color_on(tab, "painted", (across, 0.1)))
    == ["0e4d37", "clear"]
  tab.pointer_up()
  expect saved_job(tab).field == sketch(["1111111133#331111111"; 4] + banks[4..])
  expect totals(tab) == ["Plot · 3.80 ha", "412 kg painted"]
}

fn points_to_back_to_crop(tab: BrowserTab) -> Bool {
  tab.has_text(css("body"), "choose “Back to crop”")
}

test "a rate on only excluded ground leaves nothing to undo, and points to Back to crop" {
  set_time_limit(2m)
  tab = open_job(sketched_job(banks))
  tab.type("Brush size", "0")
  tab.click(each("Brush", "Rectangle", "Fill"))
  tab.click("300 kg/ha")
  draw_stroke(tab, on_banks(11, 1), on_banks(11, 4))
  expect saved_job(tab).field == sketch(banks) and tab.is_disabled("Undo")
  expect points_to_back_to_crop(tab)
}

test "other strokes that change nothing leave nothing to undo, and bring no advice" {
  tab = open_job(sketched_job(banks))
  tab.click("Rectangle")
  for (ink, from, to) in [("100 kg/ha", 9, 13), ("Excluded", 11, 11), ("Back to crop", 2, 10)] {
    tab.click(ink)
    draw_stroke(tab, on_banks(from, 1), on_banks(to, 4))
    expect tab.is_disabled("Undo") and not points_to_back_to_crop(tab)
  }
}

test "Back to crop changes just the excluded cells, to the typed rate, and is one step to undo" {
  set_time_limit(2m)
  tab = open_job(sketched_job(banks))
  tab.click("Rectangle")
  if each(true, false) {
    enter(tab, "Rate", "300")
    tab.click("Back to crop")
  } else {
    tab.click("Back to crop")
    enter(tab, "Rate", "300")
  }

  expect tab.texts(css(".ink[aria-pressed=true]")) == ["Back to crop"]
  start_stroke(tab, on_banks(9, 1), to: on_banks(13, 4))
  expect [0.475, 0.525].map(across => color_on(tab, "painted", (across, 0.1)))
    == ["c4df8e", "0e4d37"]
  tab.pointer_up()
  expect saved_job(tab).field == sketch(["11111111113111111111"; 4] + banks[4..])
  expect totals(tab) == ["Plot · 3.84 ha", "392 kg painted"]
  tab.click("Undo")
  expect totals(tab) == ["Plot · 3.80 ha", "380 kg painted"] and tab.is_disabled("Undo")
}

test "Back to crop works with the brush and the fill" {
  tab = open_job(sketched_job(["1#1#1###"]))
  tab.click("Back to crop")
  tab.type("Brush size", "1")
  for (tool, across) in [("Brush", 0.2), ("Fill", 0.7)] {
    tab.click(tool)
    click_on(tab, "painted", (across, 0.5))
  }

  expect saved_job(tab).field == sketch(["121#1222"])
}

test "both maps draw the true line, and the page and the job sheet give its area" {
  set_time_limit(2m)
  tab = open_job(pages.job_with_boundary(farm.sede_with_hole()))
  tab.set_printing(each(false, true))
  expect tab.texts(css("#boundary-area"))
    == ["The boundary has 52.90 ha, with 0.99 ha left out in part cells."]
  for map_id in ["painted", "spread"] {
    expect tab.attribute(css("#{map_id} .true-line"), "d")
      == "M0 560L0 6.866L978.101 6.866L978.101 560L0 560z"
        + "M434.712 338.747L434.712 228.12L543.39 228.12L543.39 338.747L434.712 338.747z"
  }
}

test "a field without a boundary has no true line, or area for one" {
  expect open_job(sketched_job(blank)).count(css(".true-line, #boundary-area")) == 0
}

const north_west = (0.005, 0.005)

fn blames_the_boundary(tab: BrowserTab) -> Bool {
  tab.has_text(css("body"), "isn't wholly inside the boundary")
}

test "Back to crop stays inside the boundary, and says so when that leaves it nothing to do" {
  set_time_limit(2m)
  tab = open_job(pages.job_with_boundary(farm.sede_with_hole()))
  tab.click("Rectangle")
  tab.click("Excluded")
  draw_stroke(tab, north_west, (9.5 / 98.0, 0.995))
  expect totals(tab)[0] == "Sede · 46.41 ha" and tab.has_text(css("#boundary-area"), " 0.99 ha")
  tab.click("300 kg/ha")
  tab.click("Back to crop")
  draw_stroke(tab, north_west, (0.995, 0.995))
  expect totals(tab) == ["Sede · 51.91 ha", "8,612 kg painted"] and not blames_the_boundary(tab)
  before = saved_job(tab)
  draw_stroke(tab, north_west, (0.995, 0.995))
  expect saved_job(tab) == before and blames_the_boundary(tab)
  tab.click("Undo")
  expect totals(tab)[0] == "Sede · 46.41 ha"
}

test "the boundary is only blamed for a stroke that covers ground outside it" {
  set_time_limit(2m)
  tab = open_job(pages.job_with_boundary(farm.of_size(12.0, 10.0)))
  tab.type("Brush size", "0")
  tab.click(each("Brush", "Rectangle", "Fill"))
  tab.click("Back to crop")
  for (across, is_outside) in [(0.1, false), (0.9, true)] {
    start_stroke(tab, (across, 0.3))
    expect color_on(tab, "painted", (0.9, 0.3)) == "clear"
    tab.pointer_up()
    expect blames_the_boundary(tab) == is_outside and tab.is_disabled("Undo")
  }
}

// Sede, with two wet spots along its north fence, from 100 to 200 m E and from 690 to 780 m E.
fn open_wet_spots() -> BrowserTab {
  var job = pages.job_with_boundary(farm.sede())
  job = with_rectangle(job, (10, 1), (19, 16), :excluded)
  tab = open_job(with_rectangle(job, (69, 1), (77, 16), :excluded))
  tab.click("Fill")
  tab.click("Back to crop")
  tab
}

fn on_sede(column: Int, row: Int) -> Shares { middle_of_cell(column, row, (98, 56)) }

test "a fill with Back to crop lifts one exclusion on the fence, and not the next" {
  set_time_limit(2m)
  tab = open_wet_spots()
  expect totals(tab)[0] == "Sede · 50.31 ha"
  start_stroke(tab, on_sede(15, 8))
  expect color_on(tab, "painted", (0.75, 0.15)) == "clear"
  tab.pointer_up()
  expect totals(tab)[0] == "Sede · 51.91 ha" and not blames_the_boundary(tab)
  expect saved_job(tab).field.cell(Place { column: 73, row: 8 }) == :excluded
}

test "a fill on a part cell changes nothing, and says why" {
  set_time_limit(2m)
  tab = open_wet_spots()
  click_on(tab, "painted", on_sede(15, 0))
  expect totals(tab)[0] == "Sede · 50.31 ha" and tab.is_disabled("Undo")
  expect blames_the_boundary(tab)
  tab.click("300 kg/ha")
  click_on(tab, "painted", on_sede(15, 0))
  expect points_to_back_to_crop(tab) and tab.is_disabled("Undo")
}

test "a fill that's held through an Undo goes by the exclusions that are left" {
  set_time_limit(2m)
  tab = open_wet_spots()
  tab.click("Rectangle")
  tab.click("Excluded")
  draw_stroke(tab, north_west, (0.75, 0.1))
  tab.click("Fill")
  tab.click("Back to crop")
  start_stroke(tab, on_sede(15, 8))
  tab.press("ctrl+z")
  tab.pointer_up()
  expect totals(tab)[0] == "Sede · 51.91 ha"
}

test "a rectangle that's held through an Undo keeps its cells, even if the map grows" {
  tab = open_job(sketched_job(["00000000000000"; 12]))
  choose_in_field_menu(tab, "New field…")
  tab.type("West to east", "50")
  tab.type("South to north", "50")
  tab.click("Create field")
  tab.click("Rectangle")
  start_stroke(tab, middle_of_cell(8, 0, (10, 10)), to: middle_of_cell(10, 0, (10, 10)))
  tab.press("ctrl+z")
  tab.pointer_up()
  expect saved_job(tab).field == sketch(["00000000220000"] + ["00000000000000"; 11])
}
