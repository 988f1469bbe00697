import test_tabs { BrowserTab, css }
import ../pages { enter, job_on, open_job, saved_job }
import ../rules/job { Job }
import ../rules/sketches { sketch }

with test_tabs

const spotted = ["13111111111111111111", "13111111114111111111"]

fn open_spotted() -> BrowserTab { open_job(Job { ..job_on(spotted), bearing: 90 }) }

test "small patches are listed with the largest first, and outlined where they are" {
  tab = open_spotted()
  expect tab.has_text(css("#patches .note"), "2 patches, 0.03 ha in all")
  expect tab.texts(css(".patch-list b")) == ["300 kg/ha on 0.02 ha", "400 kg/ha on 0.01 ha"]
  expect tab.texts(css(".patch-list small"))[0] == "Rate still changing · 0% on target"
  tab.hover("Merge B into 100")
  expect tab.attribute(css(".pointed"), "d") == "M100 10v10M110 10v10M100 10h10M100 20h10"
  enter(tab, "Rate change", "6000")
  expect tab.has_text(css("#patches"), "No patch is too small.")
}

test "a double click merges just one patch" {
  tab = open_spotted()
  tab.double_click("Merge A into 100")
  expect saved_job(tab).field == sketch(["11111111111111111111", "11111111114111111111"])
}

test "merging them all is one step to undo" {
  tab = open_spotted()
  tab.click("Merge all")
  expect tab.count(css(".flag")) == 0 and tab.is_visible("40 kg painted")
  tab.click("Undo")
  expect saved_job(tab).field == sketch(spotted) and tab.count(css("#painted .flag")) == 2
}
