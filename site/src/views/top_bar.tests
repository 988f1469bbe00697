import json
import test_tabs { becomes_true, css }
import ../pages { choose_file, choose_in_field_menu, enter, open_job, saved_job, two_halves }
import ../rules/farm
import ../rules/prescription

with test_tabs

test "a job that's saved to a file opens as it was" {
  tab = open_job(two_halves())
  enter(tab, "Hopper", "777")
  choose_in_field_menu(tab, "Rename…")
  tab.type("Name", "Talhão 3")
  tab.type("Product", "MAP")
  tab.click("Save names")
  expect tab.texts(css("#order .note")) == ["MAP"]
  before = saved_job(tab)
  tab.click("Save")
  choose_in_field_menu(tab, "Open the example")
  tab.click("Replace")
  expect tab.has_text(css(".job-title"), "Boa Vista")
  download = tab.downloads()[0]
  expect download.name == "Talhão 3.json"
  choose_file(tab, ".top-bar", download.text())
  expect becomes_true(5s, () => saved_job(tab) == before)
}

test "a file that isn't a job is refused" {
  tab = open_job(two_halves())
  sample = `{"number":1,"east":0,"north":0,"reading":5}`
  good = json.encode(two_halves())
  choose_file(
    tab,
    ".top-bar",
    each(
      "hello",
      good.replace(`"sections":2`, `"sections":0`),
      good.replace(`"samples":[`, "\"samples\":[{sample},{sample}"),
    ),
  )
  expect becomes_true(5s, () => tab.has_text(css("body"), "wasn't saved by this page"))
  expect saved_job(tab) == two_halves()
}

test "one click on the example doesn't lose the open field" {
  tab = open_job(two_halves())
  choose_in_field_menu(tab, "Open the example")
  tab.reload()
  expect tab.texts(css(".job-title")) == ["Plot · 0.24 ha"]
}

test "every way to replace the open field says so first, and can be turned down" {
  set_time_limit(2m)
  tab = open_job(two_halves())
  way = each("New field…", "Import boundary…", "Open the example", "Open")
  if way == "Open" {
    choose_file(tab, ".top-bar", json.encode(pages.sketched_job(["9"])))
  } else {
    choose_in_field_menu(tab, way)
  }

  expect becomes_true(5s, () => tab.has_text(css("body"), "This replaces the open field"))
  tab.click("Cancel")
  expect saved_job(tab) == two_halves()
}

test "a saved field with crop outside its boundary is refused as damaged" {
  tab = open_job(two_halves())
  saved = json.encode(pages.job_with_boundary(farm.sede()))
  (before, after) = saved.cut_text(`{"crop":150},"excluded"`)
  choose_file(tab, ".top-bar", before + `{"crop":150},{"crop":150}` + (after else ""))
  expect becomes_true(5s, () => tab.has_text(css("body"), "or it's damaged"))
  expect saved_job(tab) == two_halves()
}

test "the export is a ZIP that's named after the field, with each rate where it was painted" {
  set_time_limit(2m)
  var job = pages.job_with_boundary(farm.sede_with_hole())
  job.field.paint_all(job.field.crop_places().filter(place => place.column < 10), :crop(300))
  tab = open_job(job)
  choose_in_field_menu(tab, "Export for the spreader")
  expect becomes_true(5s, () => tab.downloads().map(file => file.name) == ["Sede.zip"])
  (zones, reach) = prescription.read_back(tab.downloads()[0].body)
  expect [reach.south, reach.west, reach.north, reach.east].map(degrees => degrees.to_fixed(6))
    == ["-12.550000", "-55.720000", "-12.544938", "-55.710983"]
  for (rate, hectares) in [(300, "5.50"), (150, "46.41"), (0, "2.97")] {
    extents = zones.filter(zone => zone.rate == rate).map(zone => zone.extent)
    square_degrees = extents.sum(it => (it.east - it.west) * (it.north - it.south))
    expect (square_degrees * 108_677.93 * 110_626.70 / 10_000.0).to_fixed(2) == hectares
  }

  for (latitude, longitude, rate) in [
    (-12.5475, -55.7195, 300),
    (-12.54999, -55.713, 150),
    (-12.5475, -55.7155, 0),
    (-12.54501, -55.713, 0),
  ] {
    expect prescription.rates_at(zones, latitude, longitude) == [rate]
  }
}

test "without a boundary, nothing is exported, and the page says why" {
  tab = test_tabs.open_tab("/")
  choose_in_field_menu(tab, "Export for the spreader")
  test_tabs.wait(2s)
  expect tab.has_text(css("body"), "use Field → Import boundary first") and tab.downloads() == []
}
