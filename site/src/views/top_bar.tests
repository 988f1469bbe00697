import json
import test_tabs { BrowserTab, becomes_true, css }
import ../pages { choose_file, color_on, enter, open_job, saved_job, two_halves }
import ../rules/farm
import ../rules/field { Field }
import ../rules/prescription

with test_tabs

test "a new field keeps the spreader, and can be undone" {
  tab = open_job(two_halves())
  tab.click("Field")
  tab.click("New field…")
  tab.type("West to east", "1210")
  tab.type("South to north", "")
  tab.click("Create field")
  expect tab.is_visible("Enter a whole number from 50 to 5000.") and saved_job(tab) == two_halves()
  tab.type("South to north", "100")
  expect tab.is_visible("60 by 5 cells of 20 m, 12.00 ha")
  tab.click("Create field")
  expect tab.texts(css(".job-title, #product .figure, #pass"))
    == ["New field · 12.00 ha", "1,800 kg", "Pass 1 of 60"]
  expect color_on(tab, "painted", (0.9, 0.5)) == "8fc572"
  tab.click("Undo")
  expect saved_job(tab) == two_halves()
}

test "a job that's saved to a file opens as it was" {
  tab = open_job(two_halves())
  enter(tab, "Hopper", "777")
  tab.click("Field")
  tab.click("Rename…")
  tab.type("Name", "Talhão 3")
  tab.type("Product", "MAP")
  tab.click("Save names")
  expect tab.texts(css("#order .note")) == ["MAP"]
  before = saved_job(tab)
  tab.click("Save")
  tab.click("Field")
  tab.click("Open the example")
  tab.click("Replace")
  expect tab.has_text(css(".job-title"), "Boa Vista")
  download = tab.downloads()[0]
  expect download.name == "Talhão 3.json"
  choose_file(tab, ".top-bar", download.text())
  expect becomes_true(5s, () => saved_job(tab) == before)
}

test "a file that isn't a job is refused" {
  tab = open_job(two_halves())
  sample = `{"number":1,"east":0,"north":0,"reading":5}`
  good = json.encode(two_halves())
  choose_file(
    tab,
    ".top-bar",
    each(
      "hello",
      good.replace(`"sections":2`, `"sections":0`),
      good.replace(`"samples":[`, "\"samples\":[{sample},{sample}"),
    ),
  )
  expect becomes_true(5s, () => tab.has_text(css("body"), "wasn't saved by this page"))
  expect saved_job(tab) == two_halves()
}

test "one click on the example doesn't lose the open field" {
  tab = open_job(two_halves())
  tab.click("Field")
  tab.click("Open the example")
  tab.reload()
  expect tab.texts(css(".job-title")) == ["Plot · 0.24 ha"]
}

test "every way to replace the open field says so first, and can be turned down" {
  set_time_limit(2m)
  tab = open_job(two_halves())
  way = each("New field…", "Import boundary…", "Open the example", "Open")
  if way == "Open" {
    choose_file(tab, ".top-bar", json.encode(pages.sketched_job(["9"])))
  } else {
    tab.click("Field")
    tab.click(way)
  }

  expect becomes_true(5s, () => tab.has_text(css("body"), "This replaces the open field"))
  tab.click("Cancel")
  expect saved_job(tab) == two_halves()
}

test "a saved field with crop outside its boundary is refused as damaged" {
  tab = open_job(two_halves())
  saved = json.encode(pages.job_with_boundary(farm.sede()))
  (before, after) = saved.cut_text(`{"crop":150},"excluded"`)
  choose_file(tab, ".top-bar", before + `{"crop":150},{"crop":150}` + (after else ""))
  expect becomes_true(5s, () => tab.has_text(css("body"), "or it's damaged"))
  expect saved_job(tab) == two_halves()
}

test "New field leaves the last field's boundary behind" {
  tab = open_job(pages.job_with_boundary(farm.of_size(20.0, 20.0)))
  tab.click("Field")
  tab.click("New field…")
  tab.click("Create field")
  expect saved_job(tab).field.boundary is none and tab.is_visible("New field · 48.00 ha")
}

test "the export is a ZIP that's named after the field, with each rate where it was painted" {
  set_time_limit(2m)
  var job = pages.job_with_boundary(farm.sede_with_hole())
  job.field.paint_all(job.field.crop_places().filter(place => place.column < 10), :crop(300))
  tab = open_job(job)
  tab.click("Field")
  tab.click("Export for the spreader")
  expect becomes_true(5s, () => tab.downloads().map(file => file.name) == ["Sede.zip"])
  (zones, reach) = prescription.read_back(tab.downloads()[0].body)
  expect [reach.south, reach.west, reach.north, reach.east].map(degrees => degrees.to_fixed(6))
    == ["-12.550000", "-55.720000", "-12.544938", "-55.710983"]
  for (rate, hectares) in [(300, "5.50"), (150, "46.41"), (0, "2.97")] {
    extents = zones.filter(zone => zone.rate == rate).map(zone => zone.extent)
    square_degrees = extents.sum(it => (it.east - it.west) * (it.north - it.south))
    expect (square_degrees * 108_677.93 * 110_626.70 / 10_000.0).to_fixed(2) == hectares
  }

  for (latitude, longitude, rate) in [
    (-12.5475, -55.7195, 300),
    (-12.54999, -55.713, 150),
    (-12.5475, -55.7155, 0),
    (-12.54501, -55.713, 0),
  ] {
    expect prescription.rates_at(zones, latitude, longitude) == [rate]
  }
}

test "without a boundary, nothing is exported, and the page says why" {
  tab = test_tabs.open_tab("/")
  tab.click("Field")
  tab.click("Export for the spreader")
  test_tabs.wait(2s)
  expect tab.has_text(css("body"), "use Field → Import boundary first") and tab.downloads() == []
}

fn open_new_field_form() -> BrowserTab {
  tab = open_job(two_halves())
  tab.click("Field")
  tab.click("New field…")
  tab
}

fn warnings_for(tab: BrowserTab, width: Int, height: Int) -> List<Text> {
  tab.type("West to east", "{width}")
  tab.type("South to north", "{height}")
  tab.texts(css("dialog .warning"))
}

test "New field warns of the ground that it will leave out, and can still be created" {
  set_time_limit(2m)
  tab = open_new_field_form()
  expect warnings_for(tab, 1019, 619)
    == ["Only whole cells are kept, so this will make 1,000 by 600 m, and leave out 3.08 ha."]
  expect warnings_for(tab, 800, 600) == []
  expect warnings_for(tab, 2549, 549)
    == ["Only whole cells are kept, so this will make 2,500 by 500 m, and leave out 14.94 ha."]
  tab.click("Create field")
  expect tab.texts(css(".job-title")) == ["New field · 125.00 ha"]
}

test "whatever its sides, all of a new field's ground is either made or warned of" {
  set_time_limit(4m)
  tab = open_new_field_form()

  // These cut neither side, one or both, by as little and as much as can be, in each size of cell.
  sides = [50, 51, 504, 505, 1000, 1009, 2019, 2524, 2525, 4999, 5000]
  for width in sides {
    for height in sides {
      made = Field.of_size(width, height, 150)
      (wide, high) = (made.width_meters(), made.height_meters())
      lost = width * height - wide * high
      warnings = warnings_for(tab, width, height)
      expect warnings.size == if lost == 0 { 0 } else { 1 }
      for warning in warnings {
        expect warning.contains(" {wide.with_commas()} by {high.with_commas()} m,")
        area = warning.cut_text("leave out ").1?.cut(' ').0.to_float() else panic("it has an area")
        expect area > 0.0 and (area * 10_000.0 - F64(lost)).abs() < 50.001
      }
    }
  }
}
