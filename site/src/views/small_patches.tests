import json
import test_tabs { BrowserTab, css, open_tab, wait }
import ../pages {
  enter, job_with_spreader, open_job, plain_job, saved_job, sketched_job, with_rectangle,
}
import ../rules/example
import ../rules/field { Field, Place }
import ../rules/job { Job }
import ../rules/run { Run }
import ../rules/sketches { sketch }
import ../rules/small_patches { too_small }
import ../rules/soil

with test_tabs

const spotted = ["13111111111111111111", "13111111114111111111"]

fn open_spotted() -> BrowserTab { open_job(Job { ..sketched_job(spotted), bearing: 90 }) }

test "small patches are listed with the largest first, and outlined where they are" {
  tab = open_spotted()
  expect tab.has_text(css("#patches .note"), "2 patches, 0.03 ha in all")
  expect tab.has_text(css("#patches .note"), "less than half of the ground under open sections")
  expect tab.texts(css(".patch-list b")) == ["300 kg/ha on 0.02 ha", "400 kg/ha on 0.01 ha"]
  expect tab.texts(css(".patch-list small"))[0] == "Rate still changing · 0% on target"
  tab.hover("Merge B into 100")
  expect tab.attribute(css(".pointed"), "d") == "M100 10v10M110 10v10M100 10h10M100 20h10"
  enter(tab, "Rate change", "6000")
  expect tab.has_text(css("#patches"), "No patch is too small.")
}

test "a double click merges just one patch" {
  tab = open_spotted()
  tab.double_click("Merge A into 100")
  expect saved_job(tab).field == sketch(["11111111111111111111", "11111111114111111111"])
}

test "merging them all is one step to undo" {
  tab = open_spotted()
  tab.click("Merge all")
  tab.click("Merge")
  expect tab.count(css(".flag")) == 0 and tab.is_visible("40 kg painted")
  tab.click("Undo")
  expect saved_job(tab).field == sketch(spotted) and tab.count(css("#painted .flag")) == 2
}

// 800 m by 600 m at 100 kg/ha, with its last columns at 300. The passes leave the last two bare.
fn open_with_edge_strip(columns: Int) -> BrowserTab {
  row = "1".repeat(80 - columns) + "3".repeat(columns)
  open_job(job_with_spreader(sketch([row[..]; 60]), 30, 1))
}

test "a strip that only shut sections cross isn't listed, but is in the summary" {
  tab = open_with_edge_strip(2)
  expect tab.texts(css(".patch-list b")) == [] and tab.count(css("#painted .flag")) == 0
  expect tab.has_text(css("#patches .empty"), "any ground under open sections")
  expect tab.texts(css(".causes b")) == ["0.00 ha", "0.00 ha", "1.20 ha"]
}

test "a strip that's mostly shut off is judged by the rest, and shown with its whole area" {
  tab = open_with_edge_strip(3)
  expect tab.texts(css(".patch-list b")) == ["300 kg/ha on 1.80 ha"]
  expect tab.texts(css(".patch-list small")) == ["One section over several rates · 0% on target"]
}

fn question(tab: BrowserTab) -> Text { tab.texts(css("dialog p")).join(" ") }

fn areas_listed(tab: BrowserTab, rows: Str = "li") -> List<Text> {
  tab.texts(css(".patch-list {rows} b")).map(title => title.cut_text(" on ").1 else "")
}

test "Merge all asks first, and then does just what it said, as one step to undo" {
  set_time_limit(2m)
  tab = open_tab("/")
  tab.click("Merge all")
  expect question(tab)
    == "This changes the rate on 1.69 ha. The painted total goes from 4,555 kg to 4,508 kg."
  if each(true, false) { tab.click("Cancel") } else { tab.press("escape") }
  expect tab.is_visible("4,555 kg painted") and tab.is_disabled("Undo")
  tab.click("Merge all")
  tab.click("Merge")
  expect tab.is_visible("4,508 kg painted") and areas_listed(tab) == ["0.71 ha"]
  tab.click("Undo")
  expect saved_job(tab) == example.job() and areas_listed(tab).size == 9 and tab.is_disabled("Undo")
}

test "a double click on Merge all merges nothing" {
  set_time_limit(2m)
  tab = open_tab("/")
  tab.double_click("Merge all")
  expect tab.is_visible("4,555 kg painted") and tab.is_visible("Merge")
}

test "nor does it when the question's own button comes up under the pointer" {
  set_time_limit(2m)
  tab = open_tab("/")
  tab.resize(1400, 800)
  tab.click("Merge all")
  wait(1s)
  accept = tab.bounding_box("Merge")
  tab.click("Cancel")
  tab.scroll_by(css("#patches h2"), 0.0, tab.bounding_box("Merge all").y - accept.y)
  wait(1s)
  button = tab.bounding_box("Merge all")
  expect (button.x - accept.x).abs() < 10.0 and (button.y - accept.y).abs() < 5.0
  tab.double_click("Merge all")
  expect tab.is_visible("4,555 kg painted") and tab.is_disabled("Undo")
}

test "if another tab paints while the question is open, nothing is merged" {
  tab = open_spotted()
  tab.click("Merge all")
  other = Job { ..sketched_job(["13111111111111111111", "13111111111111114441"]), bearing: 90 }
  tab.store(:local, "job", json.encode(other))
  wait(1s)
  tab.click("Merge")
  expect saved_job(tab) == other and tab.has_text(css("body"), "so nothing was merged")
}

test "at lime rates, Merge all leaves every cell of the three large patches alone" {
  set_time_limit(2m)
  var job = example.job()
  for index, rate in [2500, 2000, 1500, 1000] { job.guide.bands[index].rate = rate }
  job.guide.rate_above = 500
  soil.paint_from(edit job.field, job.samples, job.guide)
  tab = open_job(job)
  expect areas_listed(tab).size == 23
  expect areas_listed(tab, "li:has(.too-large)") == ["7.34 ha", "4.10 ha", "3.71 ha"]
  expect tab.count(css(".patch-list li:has(.too-large) button")) == 0
  tab.click("Merge all")
  asked = question(tab)
  tab.click("Merge")
  after = saved_job(tab).field
  for patch in too_small(Run(job.field, job.spreader, 0), 10)[..3] {
    expect patch.places.all(place => after.cell(place) == :crop(patch.rate))
  }

  changed = job.field.crop_places().count(place => after.cell(place) != job.field.cell(place))
  total = "{after.painted_kilograms().with_commas()} kg"
  expect changed > 0 and tab.is_visible("{total} painted")
  expect asked
    == "This changes the rate on {(F64(changed) / 100.0).to_fixed(2)} ha. "
      + "The painted total goes from 45,325 kg to {total}."
}

fn offers_no_merge(tab: BrowserTab) -> Bool {
  tab.count(css("#patches button")) == 0
    and tab.texts(css(".patch-list li")).all(row => row.ends_with("Too large to merge"))
}

test "a patch of 2.00 ha can be merged, and one of 2.04 ha is too large" {
  set_time_limit(2m)
  small = open_job(with_rectangle(plain_job(rate: 100), (10, 20), (59, 23), :crop(300)))
  expect areas_listed(small) == ["2.00 ha"] and small.is_visible("Merge all")
  small.click("Merge A into 100")
  expect saved_job(small).field == Field(80, 60, 10, :crop(100))
  large = open_job(with_rectangle(plain_job(rate: 100), (10, 20), (60, 23), :crop(300)))
  expect areas_listed(large) == ["2.04 ha"] and offers_no_merge(large)
}

test "a patch of 40 ha is listed, but is too large to merge" {
  set_time_limit(2m)
  var job = with_rectangle(plain_job(rate: 0), (0, 50), (79, 59), :crop(300))
  job.spreader.rate_change = 1
  tab = open_job(job)
  expect areas_listed(tab)[0] == "40.00 ha" and offers_no_merge(tab)
}

test "of 30 patches, the 26 largest are listed, and Merge all merges every one" {
  set_time_limit(2m)
  var job = plain_job(rate: 100)
  for row in [10, 30, 50] {
    for column in 4..80 by 8 { job.field.paint(Place { column, row }, :crop(300)) }
  }

  tab = open_job(job)
  note = tab.texts(css("#patches .note"))[0]
  expect note.starts_with("30 patches, 0.30 ha in all")
    and note.ends_with("These are the 26 largest.")
  expect tab.texts(css(".patch-list .pin")).join("") == "ABCDEFGHIJKLMNOPQRSTUVWXYZ"
  tab.click("Merge all")
  expect question(tab)
    == "This changes the rate on 0.30 ha. The painted total goes from 4,860 kg to 4,800 kg."
  tab.click("Merge")
  expect saved_job(tab) == plain_job(rate: 100) and areas_listed(tab) == []
}
