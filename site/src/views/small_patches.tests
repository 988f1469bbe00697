import test_tabs { BrowserTab, css }
import ../pages { enter, job_on, job_with, open_job, saved_job }
import ../rules/job { Job }
import ../rules/sketches { sketch }

with test_tabs

const spotted = ["13111111111111111111", "13111111114111111111"]

fn open_spotted() -> BrowserTab { open_job(Job { ..job_on(spotted), bearing: 90 }) }

test "small patches are listed with the largest first, and outlined where they are" {
  tab = open_spotted()
  expect tab.has_text(css("#patches .note"), "2 patches, 0.03 ha in all")
  expect tab.has_text(css("#patches .note"), "less than half of the ground under open sections")
  expect tab.texts(css(".patch-list b")) == ["300 kg/ha on 0.02 ha", "400 kg/ha on 0.01 ha"]
  expect tab.texts(css(".patch-list small"))[0] == "Rate still changing · 0% on target"
  tab.hover("Merge B into 100")
  expect tab.attribute(css(".pointed"), "d") == "M100 10v10M110 10v10M100 10h10M100 20h10"
  enter(tab, "Rate change", "6000")
  expect tab.has_text(css("#patches"), "No patch is too small.")
}

test "a double click merges just one patch" {
  tab = open_spotted()
  tab.double_click("Merge A into 100")
  expect saved_job(tab).field == sketch(["11111111111111111111", "11111111114111111111"])
}

test "merging them all is one step to undo" {
  tab = open_spotted()
  tab.click("Merge all")
  expect tab.count(css(".flag")) == 0 and tab.is_visible("40 kg painted")
  tab.click("Undo")
  expect saved_job(tab).field == sketch(spotted) and tab.count(css("#painted .flag")) == 2
}

// 800 m by 600 m at 100 kg/ha, with its last columns at 300. The passes leave the last two bare.
fn open_with_edge_strip(columns: Int) -> BrowserTab {
  row = "1".repeat(80 - columns) + "3".repeat(columns)
  open_job(job_with(sketch([row[..]; 60]), 30, 1))
}

test "a strip that only shut sections cross isn't listed, but is in the summary" {
  tab = open_with_edge_strip(2)
  expect tab.texts(css(".patch-list b")) == [] and tab.count(css("#painted .flag")) == 0
  expect tab.has_text(css("#patches .empty"), "any ground under open sections")
  expect tab.texts(css(".causes b")) == ["0.00 ha", "0.00 ha", "1.20 ha"]
}

test "a strip that's mostly shut off is judged by the rest, and shown with its whole area" {
  tab = open_with_edge_strip(3)
  expect tab.texts(css(".patch-list b")) == ["300 kg/ha on 1.80 ha"]
  expect tab.texts(css(".patch-list small")) == ["One section over several rates · 0% on target"]
}
