import test_tabs { css }
import ../pages { click_on, enter, middle_of_cell, open_job, point, sketched_job, two_halves }

with test_tabs

test "a click on the map charts the section that went over that spot" {
  tab = open_job(sketched_job(["11", "11", "11", "13"]))
  enter(tab, "Direction", "90")

  // The second pass goes west, so its left section is the southern one.
  click_on(tab, "spread", (0.3, 0.9))
  expect tab.texts(css("#pass, .gate")) == ["Pass 2 of 2", "263", "100"]
  expect tab.is_visible("Section 1, along this pass's 20 m")
  expect tab.attribute(css(".wanted"), "d") == "M0 300V0H1V0H2V0H3V0H4V200H5V200H6V200H7V200H8V300z"
  expect tab.attribute(css(".given"), "d") == "M0.5 0L1.5 0L2.5 0L3.5 0L4.5 13L5.5 38L6.5 63L7.5 88"
  tab.click(css(".gate", text: "100"))
  expect tab.attribute(css(".given"), "d")?.starts_with("M0.5 200") == true
  enter(tab, "Sections", "1")
  expect tab.is_visible("Section 1, along this pass's 20 m")
}

test "each map says what's under the pointer" {
  tab = open_job(two_halves())
  enter(tab, "Direction", "90")
  point(tab, "painted", (0.6, 0.1))
  expect tab.texts(css(".readout")) == ["300 kg/ha · 35 m E, 35 m N"]
  point(tab, "spread", (0.52, 0.1))
  expect tab.texts(css(".readout")) == ["Gets 113 kg/ha, painted 300 · Rate still changing"]
}

test "the keyboard can read what the ground gets" {
  tab = open_job(two_halves())
  enter(tab, "Direction", "90")
  tab.press_in(css("#spread"), "up")
  expect tab.texts(css("#spread + div .readout"))
    == ["Gets 113 kg/ha, painted 300 · Rate still changing"]
}

test "the keyboard finds out all that the mouse does about each spot of the second map" {
  set_time_limit(2m)
  tab = open_job(sketched_job(["13", "#1"]))
  enter(tab, "Direction", "90")
  shown = css("#spread + div .readout, #pass, .gate, .profile figcaption")
  var by_mouse = List<List<Text>>()
  for spot in 0..8 {
    click_on(tab, "spread", middle_of_cell(spot, 7 - spot, (8, 8)))
    by_mouse.push(tab.texts(shown))
  }

  // This goes to the south-west corner, and then up the same diagonal.
  tab.hover("Help")
  for key in ["left", "left", "down", "down"] { tab.press_in(css("#spread"), key) }
  for seen in by_mouse {
    tab.press("space")
    expect tab.texts(shown) == seen
    for key in ["shift+right", "shift+up"] { tab.press(key) }
  }
}
