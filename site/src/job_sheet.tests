import test_tabs { BrowserTab, css, open_tab, role, wait }
import ./pages {
  choose_in_field_menu, color_on, job_with_spreader, middle_of_cell, numbers_to, open_job, point,
  refill_table, start_stroke,
}
import ./rules/example
import ./rules/field { Field }
import ./rules/sketches { sketch }

with test_tabs

// The Print button prints the page as it stands, with no chance to draw more rows. A test can't see
// its preview, so this looks at the page before it has heard of any printing, as well as after.
test "all of 100 stops are there to print, by the button or by Ctrl+P, and none of the tools" {
  set_time_limit(4m)
  tab = open_tab("/")
  choose_in_field_menu(tab, "New field…")
  tab.type("West to east", "3000")
  tab.type("South to north", "2000")
  tab.click("Create field")
  for is_printing in [false, true] {
    tab.set_printing(is_printing)
    expect tab.texts(css("#refills tbody td:last-child")) == ["900 kg"; 100]
    expect refill_table(tab)[396..] == ["100", "2981 m E, 1994 m N", "100", "900 kg"]
    expect tab.texts(css(".total > *")) == ["Total loaded in 100 stops", "90,000 kg"]
    expect tab.texts(css("#refills .pin")) == numbers_to(100)
    for tool in ["Soil samples", "Back to crop"] { expect tab.is_visible(tool) == not is_printing }
  }
}

test "the second map is printed whole while the drive is playing" {
  set_time_limit(4m)
  tab = open_tab("/")
  tab.set_frame_rate(10)
  tab.click("Drive it")
  wait(4s)
  expect tab.is_visible(css(".bare-soil"))
  tab.set_printing(true)
  expect not tab.is_visible(css(".bare-soil")) and tab.is_visible(css("#spread canvas"))
}

// What's on paper: its words, where its parts are, how many shapes are drawn over the maps, and the
// colors across the painted one.
data Sheet { words: Text, boxes: List<Text>, shapes: Int, colors: List<Text> }

fn print_sheet(tab: BrowserTab) -> Sheet {
  tab.set_printing(true)
  top = tab.bounding_box(css("html")).y
  boxes = tab.bounding_boxes(css("section, canvas, tr, input, dialog, [popover]"))
  sheet = Sheet {
    // An open dialog disables what's behind it, which doesn't show on paper.
    words: tab.screen().replace(", disabled", ""),
    boxes: boxes.map(box => "{box.x} {(box.y - top).round()} {box.width} {box.height.round()}"),
    shapes: tab.texts(css(".map > svg :not(g, clipPath, clipPath *)")).size,
    colors: List.filled_by(
      6,
      column => color_on(tab, "painted", middle_of_cell(column, 1, (6, 3))),
    ),
  }

  tab.set_printing(false)
  sheet
}

// A job with a patch to merge, and a stop for each of its 15 passes.
fn open_small_job() -> BrowserTab {
  spotted = sketch(["999999", "991999", "999999"], cell_meters: 50)
  open_job(job_with_spreader(spotted, 20, 2, hopper_kg: 300))
}

type Activity =
  | driving
  | paused
  | painting
  | pointing_at_ground
  | pointing_at_patch
  | reading_a_hint
  | scrolling_the_stops
  | reading_a_notice
  | in_the_menu
  | in_help
  | in_soil_samples
  | in_new_field
  | asked_to_merge

fn start(tab: BrowserTab, activity: Activity) {
  match activity {
    :driving => tab.click("Drive it")
    :paused => tab.type("Progress", "400")
    :painting => start_stroke(tab, (0.5, 0.5))
    :pointing_at_ground => point(tab, "spread", (0.5, 0.5))
    :pointing_at_patch => tab.hover(css(".patch-list li"))
    :reading_a_hint => tab.hover(role(:field, "Hopper"))
    :scrolling_the_stops => tab.scroll_by(css("#refills .rows"), 0.0, 250.0)
    :reading_a_notice => pages.enter(tab, "Width", "0")
    :in_the_menu => tab.click("Field")
    :asked_to_merge => tab.click("Merge all")
    :in_help => tab.click("Help")
    :in_soil_samples => tab.click("Soil samples")
    :in_new_field => choose_in_field_menu(tab, "New field…")
  }
}

test "the job sheet is the same, whatever is going on when it's printed" {
  set_time_limit(4m)
  tab = open_small_job()
  tab.set_frame_rate(10)
  at_rest = print_sheet(tab)
  expect at_rest.words.contains("Total loaded in 15 stops") and at_rest.shapes > 30
  start(tab, each(Activity.all))
  wait(1s)
  expect print_sheet(tab) == at_rest
}

test "a number that's still being typed is printed as it would be by the button" {
  set_time_limit(2m)
  tab = open_small_job()
  tab.type(role(:field, "Hopper"), "900")
  while_typing = print_sheet(tab)
  tab.click("Print")
  expect while_typing == print_sheet(tab) and tab.has_text(css(".total"), " 5 stops")
}

test "however many stops there are, each is on the page before it hears of any printing" {
  set_time_limit(4m)

  // Each pass is 4 m wide, and needs a load of its own.
  columns = each(1, 7, 100)
  tab = open_job(job_with_spreader(Field(columns, 1, 48, :crop(5000)), 4, 1, hopper_kg: 100))
  expect tab.texts(css("#refills .pin")) == numbers_to(columns * 12)
}

test "the second map is printed as it's chosen, with a legend that reaches the highest rate" {
  set_time_limit(2m)
  legend = css(".legend li")
  tab = open_job(example.job())
  tab.click("Rates")
  tab.set_printing(true)
  expect tab.texts(legend) == ["0", "50", "100", "150", "200", "250", "300", "kg/ha", "Excluded"]
  tab.set_printing(false)
  higher = open_job(pages.plain_job(rate: 301))
  higher.click("Rates")
  higher.set_printing(true)
  expect higher.texts(legend)
    == ["0", "100", "200", "300", "400", "500", "600", "kg/ha", "Excluded"]

  // That's the green for 300 kg/ha on this scale. The map of misses would be nearly white.
  expect higher.is_visible(css("#spread canvas"))
    and color_on(higher, "spread", (0.5, 0.5)) == "8fc572"
}
