import test_tabs { BrowserTab, becomes_true, css, open_tab, role }
import ./pages { color_on, draw_stroke, open_job, refill_table, sketched_job }
import ./rules/grid { Grid }
import ./rules/job

with test_tabs

test "the first visit shows an example field with its samples" {
  tab = open_tab("/")
  expect tab.has_text(css(".job-title"), "Fazenda Boa Vista")
  expect tab.count(css("#painted .sample")) == 20
}

test "the painted map shows each cell's rate, with north at the top" {
  tab = open_job(sketched_job(["03", "1#"]))
  expect tab.texts(css(".job-title")) == ["Plot · 0.03 ha"]
  expect color_on(tab, "painted", (0.25, 0.25)) == "fbf8e3"
  expect color_on(tab, "painted", (0.75, 0.25)) == "0e4d37"
  expect color_on(tab, "painted", (0.25, 0.75)) == "c4df8e"
  expect color_on(tab, "painted", (0.75, 0.75)) == "clear"
}

test "the example can be painted, turned and driven" {
  set_time_limit(2m)
  tab = open_tab("/")
  tab.resize(1400, 1000)
  pages.enter(tab, "Direction", "60")
  expect tab.is_visible("Pass 1 of 20")
  draw_stroke(tab, (0.3, 0.3), (0.5, 0.5))
  expect not tab.is_visible("4,555 kg painted")
  pages.enter(tab, "Reserve", "5")
  tab.click("Undo")
  tab.click("Undo")
  expect tab.is_visible("4,555 kg painted")
  test_tabs.wait(1s)
  tab.click("Drive it")
  test_tabs.wait(2s)
}

fn score_and_patches(tab: BrowserTab) -> (Text, Int) {
  (tab.texts(css(".share .figure"))[0], tab.count(css(".patch-list li")))
}

test "README.md's worked example is what the page shows" {
  set_time_limit(4m)
  tab = open_tab("/")
  expect tab.texts(css(".job-title")) == ["Fazenda Boa Vista, field 7 · 35.78 ha"]
  expect ["Width", "Sections", "Direction"].map(label => tab.value(role(:field, label)))
    == ["30", "4", "0"]
  expect tab.is_visible("4,555 kg painted") and score_and_patches(tab) == ("67.4%", 9)
  expect becomes_true(10s, () => tab.is_visible("Use the best, 60°"))
  tab.click("Use the best, 60°")
  expect score_and_patches(tab) == ("76.3%", 5)
  tab.click("Merge all")
  expect tab.texts(css("dialog p"))
    == ["This changes the rate on 0.75 ha. The painted total goes from 4,555 kg to 4,545 kg."]
  tab.click("Merge")
  expect score_and_patches(tab) == ("79.6%", 0)
  tab.click("Far end")
  expect refill_table(tab) == [
    "1", "34 m E, 436 m N", "1–7", "1,305 kg",
    "2", "678 m E, 566 m N", "8–11", "955 kg",
    "3", "776 m E, 510 m N", "12–13", "811 kg",
    "4", "776 m E, 440 m N", "14–20", "1,359 kg",
  ]
  expect tab.texts(css(".total b, #product .figure")) == ["4,430 kg"; 2]
  expect tab.texts(css(".order-line > *"))
    == ["5,000 kg", "5 bags", "570 kg to spare", "R$ 13,000.00"]
}

test "the largest field can be planned" {
  set_time_limit(8m)
  tab = open_job(job.Job { name: "Large", field: Grid(5000, 5000).field_at(100) })
  expect tab.is_visible("250,000 kg painted")
  pages.enter(tab, "Direction", "45")
  expect tab.is_visible("250,000 kg painted")
  pages.enter(tab, "Width", "4")
  expect tab.is_visible("250,000 kg painted")
  pages.enter(tab, "Sections", "16")
  expect tab.is_visible("250,000 kg painted")
  tab.click("Far end")
  expect tab.texts(css(".total b")) == tab.texts(css("#product .figure"))
}

// The bare soil that's drawn as a drive begins runs down the middle of every pass.
fn whole_route(tab: BrowserTab) -> Text {
  tab.click("Drive it")
  path = tab.attribute(css(".bare-soil"), "d") else panic("the route isn't drawn")
  tab.click("Pause")
  path
}

test "on the example, the refill end changes the stops, and not the passes, the ground or the order" {
  set_time_limit(2m)
  tab = open_tab("/")
  pages.enter(tab, "Direction", "60")
  pages.enter(tab, "Hopper", "1000")
  (figures, stops) = (css("#pass, .summary, #patches, .order-line, .total b"), css("#refills td"))
  before = (tab.texts(figures), whole_route(tab))
  var plans = Set.of([tab.texts(stops)])
  for end in ["Start end", "Far end"] {
    tab.click(end)
    expect (tab.texts(figures), whole_route(tab)) == before
    plans.add(tab.texts(stops))
  }

  expect plans.size == 3
}

test "the help opens and closes" {
  tab = open_job(sketched_job(["11"]))
  tab.click("Help")
  expect tab.is_visible("What it assumes") and tab.has_text(css(".help"), "choose Back to crop")
  expect tab.is_visible("Field → Import boundary")
    and tab.is_visible("Field → Export for the spreader")
  expect tab.has_text(css(".help"), "Start end is where pass 1 starts")
  tab.press("escape")
  expect not tab.is_visible("What it assumes")
}

test "the page and its tables fit a phone, a tablet and a laptop" {
  tab = open_tab("/")
  tab.resize(each(360, 820, 1280), 800)
  test_tabs.wait(1s)
  for part in ["html", "#directions .rows", "#refills .rows", "#refills header", ".settings"] {
    expect not tab.overflows_horizontally(css(part))
  }
}

test "random use doesn't break the page" {
  set_time_limit(2m)
  open_job(pages.two_halves()).run_random_steps(150)
}

test "if the browser's copy of the field can't be read, the page says so" {
  tab = test_tabs.open_blank_tab()
  tab.store(:local, "job", `{"name":"Plot","fie`)
  tab.visit("/")
  expect tab.has_text(css("main"), "can't be read")
  pages.enter(tab, "Reserve", "5")
  expect not tab.has_text(css("main"), "can't be read")
}

test "an entry shows its hint when the keyboard comes to it" {
  tab = open_job(sketched_job(["11"]))
  tab.press_in(role(:field, "Hopper"), "tab")
  test_tabs.wait(1s)
  expect tab.texts(css("[role=tooltip]")) == ["A change of 100 kg/ha takes 10 m at this speed"]
}

test "every hint is on something that the keyboard can reach" {
  tab = open_tab("/")
  expect tab.count(css("[data-tip]")) > 0
  expect tab.texts(css("[data-tip]:not(button):not(input)")) == []
}
