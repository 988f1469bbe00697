import test_tabs { BrowserTab, becomes_true, css }
import ../pages { click_on, enter, job_with_spreader, open_job, saved_job, two_halves }
import ../rules/field { Field }
import ../rules/loads { RefillAt }

with test_tabs

fn row_for(tab: BrowserTab, bearing: Int) -> List<Text> {
  expect becomes_true(10s, () => not tab.is_visible("Comparing…"))
  tab.texts(css("#directions tr:has([aria-label='Drive at {bearing}°']) td"))
}

test "each direction has its own figures, and any of them can be chosen" {
  tab = open_job(two_halves())
  expect row_for(tab, 0) == ["0°", "100.0%", "3", "1", "48"]
  expect row_for(tab, 90) == ["90°", "68.8%", "2", "1", "48"]
  expect tab.count(css("#directions .bearing")) == 12 and tab.is_visible("0° is the best of these")
  tab.click("Drive at 90°")
  expect tab.texts(css(".share .figure"))[0] == "68.8%"
  tab.click("Use the best, 0°")
  expect saved_job(tab).bearing == 0
}

test "no direction is recommended from figures that are out of date" {
  tab = open_job(two_halves())
  expect row_for(tab, 90)[1] == "68.8%"
  enter(tab, "Speed", "30")
  enter(tab, "Speed", "9")
  expect tab.is_visible("Comparing…") and not tab.is_visible("0° is the best of these")
  expect row_for(tab, 90)[1] == "85.4%"
}

test "a direction that's typed in joins the list" {
  tab = open_job(two_halves())
  enter(tab, "Direction", "37")
  expect row_for(tab, 37)[1] == tab.texts(css(".share .figure"))[0]
}

test "a direction that would empty the hopper says so" {
  tab = open_job(pages.sketched_job(["9999", "9999"]))
  enter(tab, "Hopper", "50")
  expect row_for(tab, 0)[3] == "2" and row_for(tab, 90)[3] == "Runs out"
}

test "the figures are of what's spread, and follow the painting" {
  tab = open_job(pages.four_strips())
  expect row_for(tab, 0)[4] == "90" and row_for(tab, 90)[4] == "108"
  tab.click("Fill")
  click_on(tab, "painted", (0.1, 0.5))
  expect row_for(tab, 0)[4] == "78"
}

test "of two directions that miss nothing, the one with fewer passes is the best" {
  tab = open_job(job_with_spreader(Field(60, 40, 10, :crop(150)), 20, 2))
  expect row_for(tab, 0)[1..3] == ["100.0%", "30"] and row_for(tab, 90)[1..3] == ["100.0%", "20"]
  expect tab.is_visible("Use the best, 90°")
}

test "the loads are counted for the end that's chosen" {
  set_time_limit(2m)
  refill_at = each(RefillAt.all)
  tab = open_job(pages.plain_job(refill_at: refill_at))
  loads = if refill_at == :either_end { "4" } else { "5" }
  expect row_for(tab, 0)[2..] == ["27", loads, "7,200"]
  expect row_for(tab, 90)[2..] == ["20", loads, "7,200"]
  if refill_at == :far_end {
    tab.click("Drive at 90°")
    expect tab.texts(css("#refills tbody td:nth-child(n+3)")) == [
      "1–5", "1,800 kg",
      "6–9", "1,440 kg",
      "10–13", "1,440 kg",
      "14–17", "1,440 kg",
      "18–20", "1,080 kg",
    ]
  }
}

test "a direction that's typed in runs out too, if it can't get back to the truck" {
  // Passes 2 and 3 take 36 kg each at 0°, and 31.5 at 1°.
  var job = pages.sketched_job(["999999", "999999"])
  job.spreader.hopper_kg = 50
  job.bearing = 1
  expect row_for(open_job(job), 1)[3] != "Runs out"
  job.refill_at = :far_end
  tab = open_job(job)
  expect row_for(tab, 0)[3] == "Runs out" and row_for(tab, 1)[3] == "Runs out"
}

test "choosing an end counts the loads again, and changes no other figure" {
  tab = open_job(pages.sketched_job(["9999", "9999"]))
  enter(tab, "Hopper", "50")
  expect row_for(tab, 0) == ["0°", "100.0%", "2", "2", "72"]
  tab.click("Start end")
  expect row_for(tab, 0) == ["0°", "100.0%", "2", "Runs out", "72"]
  tab.click("Far end")
  expect row_for(tab, 0) == ["0°", "100.0%", "2", "2", "72"]
}

test "if every direction runs out, none can be driven, but there's still an order" {
  set_time_limit(2m)
  tab = open_job(pages.plain_job())
  enter(tab, "Hopper", "200")
  for bearing in 0..180 by 15 { expect row_for(tab, bearing)[3] == "Runs out" }
  expect tab.count(css("#directions .bearing")) == 12 and tab.is_visible("None can be driven")
  expect tab.has_text(css(".alert"), "Pass 1 needs 270 kg and the hopper holds 200 kg")
  expect tab.texts(css(".order-line > *"))[..2] == ["8,000 kg", "8 bags"]
}
