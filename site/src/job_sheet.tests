import test_tabs { BrowserTab, css, open_tab, wait }

with test_tabs

fn stops_of(tab: BrowserTab) -> List<Text> { tab.texts(css("#refills tbody td")) }

// The Print button prints the page as it stands, with no chance to draw more rows. A test can't see
// its preview, so this looks at the page before it has heard of any printing, as well as after.
test "all of 100 stops are there to print, by the button or by Ctrl+P" {
  set_time_limit(4m)
  tab = open_tab("/")
  tab.click("Field")
  tab.click("New field…")
  tab.type("West to east", "3000")
  tab.type("South to north", "2000")
  tab.click("Create field")
  for is_printing in [false, true] {
    tab.set_printing(is_printing)
    expect tab.texts(css("#refills tbody td:last-child")) == ["900 kg"; 100]
    expect stops_of(tab)[396..] == ["100", "2981 m E, 1994 m N", "100", "900 kg"]
    expect tab.texts(css(".total > *")) == ["Total loaded in 100 stops", "90,000 kg"]
  }
}

test "the second map is printed whole while the drive is playing" {
  set_time_limit(4m)
  tab = open_tab("/")
  tab.set_frame_rate(10)
  tab.click("Drive it")
  wait(4s)
  expect tab.count(css(".bare-soil")) == 1
  tab.set_printing(true)
  expect tab.count(css(".bare-soil")) == 0 and tab.count(css("#spread canvas")) == 1
}
