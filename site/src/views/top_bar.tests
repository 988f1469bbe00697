import json
import test_tabs { becomes_true, css }
import ../pages { choose_file, color_on, enter, open_job, saved_job, two_halves }
import ../rules/farm

with test_tabs

test "a new field keeps the spreader, and can be undone" {
  tab = open_job(two_halves())
  tab.click("Field")
  tab.click("New field…")
  tab.type("West to east", "1210")
  tab.type("South to north", "")
  tab.click("Create field")
  expect tab.is_visible("Enter a whole number from 50 to 5000.") and saved_job(tab) == two_halves()
  tab.type("South to north", "100")
  expect tab.is_visible("60 by 5 cells of 20 m, 12.00 ha")
  tab.click("Create field")
  expect tab.texts(css(".job-title, #product .figure, #pass"))
    == ["New field · 12.00 ha", "1,800 kg", "Pass 1 of 60"]
  expect color_on(tab, "painted", 0.9, 0.5) == "8fc572"
  tab.click("Undo")
  expect saved_job(tab) == two_halves()
}

test "a job that's saved to a file opens as it was" {
  tab = open_job(two_halves())
  enter(tab, "Hopper", "777")
  tab.click("Field")
  tab.click("Rename…")
  tab.type("Name", "Talhão 3")
  tab.type("Product", "MAP")
  tab.click("Save names")
  expect tab.texts(css("#order .note")) == ["MAP"]
  before = saved_job(tab)
  tab.click("Save")
  tab.click("Field")
  tab.click("Open the example")
  tab.click("Replace")
  expect tab.has_text(css(".job-title"), "Boa Vista")
  download = tab.downloads()[0]
  expect download.name == "Talhão 3.json"
  choose_file(tab, ".top-bar", download.text())
  expect becomes_true(5s, () => saved_job(tab) == before)
}

test "a file that isn't a job is refused" {
  tab = open_job(two_halves())
  sample = `{"number":1,"east":0,"north":0,"reading":5}`
  good = json.encode(two_halves())
  choose_file(
    tab,
    ".top-bar",
    each(
      "hello",
      good.replace(`"sections":2`, `"sections":0`),
      good.replace(`"samples":[`, "\"samples\":[{sample},{sample}"),
    ),
  )
  expect becomes_true(5s, () => tab.has_text(css("body"), "wasn't saved by this page"))
  expect saved_job(tab) == two_halves()
}

test "one click on the example doesn't lose the open field" {
  tab = open_job(two_halves())
  tab.click("Field")
  tab.click("Open the example")
  tab.reload()
  expect tab.texts(css(".job-title")) == ["Plot · 0.24 ha"]
}

test "every way to replace the open field says so first, and can be turned down" {
  set_time_limit(2m)
  tab = open_job(two_halves())
  way = each("New field…", "Import boundary…", "Open the example", "Open")
  if way == "Open" {
    choose_file(tab, ".top-bar", json.encode(pages.job_on(["9"])))
  } else {
    tab.click("Field")
    tab.click(way)
  }

  expect becomes_true(5s, () => tab.has_text(css("body"), "This replaces the open field"))
  tab.click("Cancel")
  expect saved_job(tab) == two_halves()
}

test "a saved field with crop outside its boundary is refused as damaged" {
  tab = open_job(two_halves())
  saved = json.encode(pages.job_in(farm.sede()))
  (before, after) = saved.cut_text(`{"crop":150},"excluded"`)
  choose_file(tab, ".top-bar", before + `{"crop":150},{"crop":150}` + (after else ""))
  expect becomes_true(5s, () => tab.has_text(css("body"), "or it's damaged"))
  expect saved_job(tab) == two_halves()
}

test "New field leaves the last field's boundary behind" {
  tab = open_job(pages.job_in(farm.of_size(20.0, 20.0)))
  tab.click("Field")
  tab.click("New field…")
  tab.click("Create field")
  expect saved_job(tab).field.boundary is none and tab.is_visible("New field · 48.00 ha")
}
