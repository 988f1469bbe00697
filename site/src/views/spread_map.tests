import test_tabs { css, role }
import ../pages { color_on, enter, open_job, sketched_job, two_halves }

with test_tabs

test "driving along a border misses nothing, and driving across it lags" {
  tab = open_job(two_halves())
  expect tab.texts(css(".share .figure")) == ["100.0%", "0.0%", "0.0%"]
  enter(tab, "Direction", "90")
  expect tab.texts(css(".share dt")) == ["On target", "Too little", "Too much"]
  expect tab.texts(css(".share .figure")) == ["68.8%", "14.6%", "16.7%"]

  // The northern pass climbs late going east, and the southern one falls late coming back.
  expect color_on(tab, "spread", (0.52, 0.1)) == "c2501a"
  expect color_on(tab, "spread", (0.7, 0.1)) == "f3b061"
  expect color_on(tab, "spread", (0.48, 0.9)) == "54348f"
  expect color_on(tab, "spread", (0.19, 0.9)) == "ab9bd6"
  expect color_on(tab, "spread", (0.7, 0.9)) == "f4f6ec"
  tab.click("Rates")
  expect color_on(tab, "spread", (0.7, 0.9)) == "0e4d37"

  // 212 kg/ha is about a quarter of the way from the green for 200 to that for 250.
  expect color_on(tab, "spread", (0.69, 0.1)) == "4a9a58"
}

test "the passes are drawn down the middle of each swath, the way that they're driven" {
  tab = open_job(two_halves())
  ends = ["x1", "y1", "x2", "y2"]
  expect tab.count(css("#spread .pass-arrow")) == 3
  expect ends.filter_map(end => tab.attribute(css("line.pass:nth-of-type(1)"), end))
    == ["10", "40", "10", "0"]
  expect ends.filter_map(end => tab.attribute(css("line.pass:nth-of-type(2)"), end))
    == ["30", "0", "30", "40"]
}

test "the summary says why ground is missed, and what that does to the total" {
  tab = open_job(sketched_job(["13", "2#"]))
  enter(tab, "Sections", "1")
  expect tab.texts(css(".share dd")) == ["0.0%", "0.00 ha", "66.7%", "0.02 ha", "33.3%", "0.01 ha"]
  expect tab.texts(css(".causes b")) == ["0.00 ha", "0.02 ha", "0.01 ha"]
  expect tab.texts(css("#product dd")) == ["4 kg", "6 kg painted"]
}

test "each setting changes the result" {
  tab = open_job(two_halves())
  enter(tab, "Direction", "90")
  for (label, entry, on_target) in [
    ("Speed", "9", "85.4%"),          // Of 48 steps, 3 miss going up and 4 coming down.
    ("Rate change", "100", "91.7%"),  // Now it takes 2, and gives 150 and 250 kg/ha.
    ("Tolerance", "20", "93.8%"),     // 250 is now near enough to 300.
    // Changes start 4 steps early, and of those 8 only the 250 is near.
    ("Look-ahead", "4", "85.4%"),
  ] {
    enter(tab, label, entry)
    expect tab.texts(css(".share .figure"))[0] == on_target
  }

  enter(tab, "Width", "13,3")
  expect tab.count(css("#spread .pass-arrow")) == 3
}

test "an entry that's out of range is turned down, and a good one outlasts a reload" {
  tab = open_job(two_halves())
  enter(tab, "Width", "0")
  expect tab.value(role(:field, "Width")) == "20"
  expect tab.has_text(css("body"), "Width has to be a number from 4 to 60, with at most 1 decimal.")
  expect tab.count(css("#spread .pass-arrow")) == 3
  enter(tab, "Width", "30")
  tab.reload()
  expect tab.count(css("#spread .pass-arrow")) == 2
}
