import test_tabs { BrowserTab, becomes_true, css }
import ../pages {
  choose_file, choose_in_field_menu, click_on, draw_stroke, enter, middle_of_cell, open_job, point,
  saved_job, sketched_job,
}
import ../rules/farm
import ../rules/sketches { sketch }

with test_tabs

fn open_with_one_sample() -> BrowserTab {
  tab = open_job(sketched_job(["0000", "000#"]))
  tab.click("Sample")
  click_on(tab, "painted", (0.1, 0.1))
  tab.type("Reading", "12,5")
  tab.click("Save sample")
  tab
}

test "a sample is placed, changed and removed on the map" {
  tab = open_with_one_sample()
  expect saved_job(tab).samples == [soil.Sample { number: 1, east: 5, north: 15, reading: 12.5 }]
  expect tab.count(css(`.sample[transform^="translate(5 5)"]`)) == 1
  click_on(tab, "painted", (0.1, 0.1))
  tab.type("Reading", "40")
  tab.click("Save sample")
  expect saved_job(tab).samples == [soil.Sample { number: 1, east: 5, north: 15, reading: 40 }]
  click_on(tab, "painted", (0.1, 0.1))
  tab.click("Remove")
  expect saved_job(tab) == sketched_job(["0000", "000#"])
}

// The form's title, and then its reading, its east and its north.
fn sample_form(tab: BrowserTab) -> List<Text> {
  tab.texts(css("dialog h2")) + ["Reading", "East", "North"].map(label => tab.value(label))
}

test "a click beside a sample opens it, and one that's a cell farther starts a new one" {
  set_time_limit(2m)
  tab = test_tabs.open_tab("/")
  tab.resize(1400, 1000)
  tab.click("Sample")
  click_on(tab, "painted", middle_of_cell(10, 15, (80, 60)))
  expect sample_form(tab) == ["Soil sample 1", "128", "90", "440"]
  tab.click("Cancel")
  click_on(tab, "painted", middle_of_cell(11, 15, (80, 60)))
  expect sample_form(tab) == ["Soil sample 21", "", "115", "445"]
}

test "on cells of 25 m, a new sample is half a meter west and north of its cell's middle" {
  set_time_limit(2m)
  tab = open_job(pages.plain_job())
  choose_in_field_menu(tab, "New field…")
  tab.type("West to east", "2500")
  tab.type("South to north", "500")
  tab.click("Create field")
  tab.click("Sample")
  cell = middle_of_cell(5, 12, (100, 20))
  point(tab, "painted", cell)
  expect tab.texts(css(".readout")) == ["150 kg/ha · 138 m E, 188 m N"]
  click_on(tab, "painted", cell)
  expect sample_form(tab) == ["Soil sample 1", "", "137", "188"]
}

test "the Sample tool goes by where it's let go, paints nothing, and does nothing off the map" {
  tab = open_job(sketched_job(["0000", "0000"]))
  tab.click("Sample")
  draw_stroke(tab, (0.1, 0.1), (0.1, 1.1))
  expect tab.count(css("dialog")) == 0
  draw_stroke(tab, (0.1, 0.1), (0.9, 0.9))
  expect sample_form(tab) == ["Soil sample 1", "", "35", "5"]
  tab.click("Cancel")
  expect tab.is_disabled("Undo")
}

test "a sample that's half filled in, or off the map, isn't saved" {
  tab = open_with_one_sample()
  click_on(tab, "painted", (0.9, 0.1))
  tab.click("Save sample")
  expect tab.has_text(css("dialog"), "Enter a number from 0 to 100000")
  tab.type("Reading", "9")
  tab.type("North", "21")
  tab.click("Save sample")
  expect tab.texts(css("dialog small")) == ["Enter a whole number from 0 to 20."]
  tab.press("escape")
  expect saved_job(tab).samples.size == 1 and tab.count(css("dialog")) == 0
}

test "the field is repainted by the guide as it has been edited" {
  tab = open_with_one_sample()
  tab.click("Soil samples")
  tab.click("Add a sample")
  for (label, text) in [("Reading", "300"), ("East", "35"), ("North", "15")] {
    tab.type(label, text)
  }

  tab.click("Save sample")
  expect tab.texts(css(".soil tbody td"))
    == ["1", "5", "15", "12.5", "", "2", "35", "15", "300", ""]
  enter(tab, "Rate of band 1", "900")
  enter(tab, "Limit of band 2", "75")
  enter(tab, "Rate above the bands", "100")
  tab.click("Repaint the whole field from the samples")

  // The second column's estimates are 44 and 70.
  expect saved_job(tab).field == sketch(["9211", "921#"])
}

test "with no samples, there's nothing to repaint from" {
  tab = open_job(sketched_job(["11"]))
  tab.click("Soil samples")
  expect tab.is_disabled("Repaint the whole field from the samples")
}

test "a good file replaces the samples, and a bad one leaves them alone" {
  tab = open_with_one_sample()
  tab.click("Soil samples")
  choose_file(tab, ".soil", "east;north;reading\n1;2;3\n99;2;3")
  expect becomes_true(5s, () => tab.has_text(css("body"), "Row 3 is off the map"))
  expect tab.texts(css(".soil tbody td")) == ["1", "5", "15", "12.5", ""]
  choose_file(tab, ".soil", "east;north;reading\n30;2;7,5")
  expect becomes_true(5s, () => tab.texts(css(".soil tbody td")) == ["1", "30", "2", "7.5", ""])
}

const in_degrees = "latitude;longitude;reading\n-12,547;-55,715;48\n-12,549;-55,719;61"

test "samples in degrees are listed in meters, on a field with a boundary" {
  tab = open_job(pages.job_with_boundary(farm.sede()))
  tab.click("Soil samples")
  expect tab.has_text(css(".soil"), "it may have latitude and longitude")
  choose_file(tab, ".soil", in_degrees)
  expect becomes_true(5s, () => tab.count(css(".soil tbody td")) == 10)
  expect tab.texts(css(".soil tbody td"))
    == ["1", "543", "332", "48", "", "2", "109", "111", "61", ""]
}

test "without a boundary, samples in degrees point to Import boundary" {
  tab = test_tabs.open_tab("/")
  tab.click("Soil samples")
  choose_file(tab, ".soil", in_degrees)
  expect becomes_true(5s, () => tab.has_text(css("body"), "Use Field → Import boundary first"))
  expect tab.is_visible("20 samples")
}
