import test_tabs { BrowserTab, becomes_true, css }
import ../pages { enter, job_with_spreader, open_job }
import ../rules/field { Field }
import ../rules/sketches { sketch }

with test_tabs

// The share and the area that are on target, then those with too little, and then too much.
fn shares(tab: BrowserTab) -> List<Text> { tab.texts(css(".share dd")) }

fn causes(tab: BrowserTab) -> List<Text> { tab.texts(css(".causes b")) }

fn score_going_north(tab: BrowserTab) -> Text {
  expect becomes_true(10s, () => not tab.is_visible("Comparing…"))
  tab.texts(css("#directions .score"))[0]
}

test "a bare strip of 4 m is counted, on cells of 50 m" {
  set_time_limit(2m)
  tab = open_job(job_with_spreader(Field(60, 40, 50, :crop(150)), 28, 1))
  expect shares(tab) == ["99.9%", "599.20 ha", "0.1%", "0.80 ha", "0.0%", "0.00 ha"]
  expect causes(tab) == ["0.00 ha", "0.00 ha", "0.80 ha"]
  expect tab.texts(css("#product .figure")) == ["89,880 kg"]
  enter(tab, "Width", "36")
  enter(tab, "Direction", "30")
  expect shares(tab)[1].strip_suffix(" ha")?.to_float() is some(area) and 584.24 <= area <= 584.36
  expect tab.texts(css("#product .figure")) == ["87,642 kg"]
}

test "sections that lie over two rates are counted by their true widths, on the job sheet too" {
  set_time_limit(2m)
  stripes = "1122".repeat(15)
  tab = open_job(job_with_spreader(sketch([stripes[..]; 40], cell_meters: 50), 36, 2))
  expect score_going_north(tab) == "85.6%"
  for is_printing in [false, true] {
    tab.set_printing(is_printing)
    expect shares(tab) == ["85.6%", "513.60 ha", "5.8%", "34.80 ha", "8.6%", "51.60 ha"]
    expect causes(tab) == ["0.00 ha", "84.00 ha", "2.40 ha"]
  }
}

test "on target isn't rounded up to 100% while any ground misses" {
  set_time_limit(2m)
  tab = open_job(job_with_spreader(Field(100, 10, 50, :crop(150)), 35.7, 1))
  expect shares(tab) == ["99.9%", "249.90 ha", "0.0%", "0.10 ha", "0.0%", "0.00 ha"]
  expect score_going_north(tab) == "99.9%"
}
