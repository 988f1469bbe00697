import test_tabs { BrowserTab, becomes_true, css, wait }
import ../pages { enter, open_job, sketched_job }

with test_tabs

// The two passes take 30 and 24 kg.
fn open_two_passes() -> BrowserTab {
  tab = open_job(sketched_job(["6989", "697#"]))
  enter(tab, "Rate change", "6000")
  enter(tab, "Hopper", "50")
  tab.set_frame_rate(10)
  tab
}

fn dashboard(tab: BrowserTab) -> List<Text> { tab.texts(css("#pass, .hopper b, .gate")) }

test "the cab shows the pass, the hopper and each section" {
  tab = open_two_passes()
  expect dashboard(tab) == ["Pass 1 of 2", "30 kg", "600", "900"]
  tab.type("Progress", "125")
  expect dashboard(tab) == ["Pass 1 of 2", "22 kg", "600", "900"]
  tab.type("Progress", "500")

  // The meter's brief lag from 800 to 700 makes that pass a few grams over 24 kg.
  expect dashboard(tab) == ["Pass 2 of 2", "25 kg", "900", "800"]
  tab.type("Progress", "875")
  expect dashboard(tab) == ["Pass 2 of 2", "4 kg", "Off", "700"]
  expect tab.attribute(css(".machine"), "transform") == "translate(30 15) rotate(180)"
  expect tab.attribute(css(".machine .shut"), "x") == "-10"
}

test "a drive can be paused, runs to the end, and starts over" {
  tab = open_two_passes()
  tab.click("Drive it")
  wait(1s)
  expect tab.attribute(css(".bare-soil"), "d")?.ends_with("L10 0M30 0L30 20") == true
  tab.click("Pause")
  paused_at = tab.value("Progress")
  wait(1s)
  expect paused_at != "0" and tab.value("Progress") == paused_at
  tab.click("Drive it")
  expect becomes_true(10s, () => tab.is_visible("Drive it"))
  expect dashboard(tab) == ["Pass 2 of 2", "0 kg", "Off", "Off"]
  tab.click("Drive it")
  expect tab.is_visible("Pass 1 of 2")
}

test "the job can change under a moving spreader" {
  tab = open_two_passes()
  tab.type("Progress", "800")
  tab.click("Drive it")
  enter(tab, "Width", "40")
  expect tab.is_visible("Pass 1 of 1")
}
