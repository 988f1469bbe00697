import test_tabs { css }
import ../pages { enter, four_strips, open_job, sketched_job }
import ../rules/field { Place }
import ../rules/job { Job }

with test_tabs

test "a pass that would empty the hopper is never planned" {
  tab = open_job(four_strips())

  // Going east, the slow meter gives 8 kg less than is painted on the way up, and 26 kg more after.
  enter(tab, "Hopper", "107")
  enter(tab, "Direction", "90")
  expect tab.has_text(css(".alert"), "Pass 1 needs 108 kg and the hopper holds 107 kg")
  expect tab.is_visible("No loads are planned.") and tab.count(css("#spread .refill")) == 0
  enter(tab, "Hopper", "108")
  expect tab.count(css(".alert")) == 0 and tab.count(css("#spread .refill")) == 1
}

test "a pass that's half a kilogram too heavy is refused, and the hopper that's asked for will do" {
  // The two passes take 10.1 and 100.5 kg.
  var job = sketched_job(["0000"])
  for column, rate in [505, 505, 5025, 5025] {
    job.field.paint(Place { column, row: 0 }, :crop(rate))
  }

  tab = open_job(job)
  enter(tab, "Hopper", "100")
  expect tab.has_text(css(".alert"), "Pass 2 needs 101 kg and the hopper holds 100 kg")
  expect tab.is_visible("No loads are planned.")
  enter(tab, "Hopper", "101")
  expect tab.count(css(".alert")) == 0 and tab.texts(css(".total b")) == ["111 kg"]
}

test "a hopper that can't go out and back gets no plan at one end, and is told what would do" {
  tab = open_job(Job { ..four_strips(), refill_at: :far_end })
  enter(tab, "Hopper", "63")
  expect tab.has_text(
    css(".alert"),
    "With Far end, passes 2 and 3 share a load. They need 64 kg and the hopper holds 63 kg",
  )
  expect tab.has_text(css(".alert"), "Either end would work")
  expect tab.is_visible("No loads are planned.") and tab.count(css("#spread .refill, .hopper")) == 0
  expect tab.texts(css(".order-line strong")) == ["1,000 kg"]
  enter(tab, "Hopper", "64")
  expect tab.count(css(".alert")) == 0 and tab.texts(css(".total b")) == ["90 kg"]

  // Going east, there's one pass, which no choice of end can help.
  enter(tab, "Direction", "90")
  expect tab.has_text(css(".alert"), "Pass 1 needs 108 kg and the hopper holds 64 kg")
  expect not tab.has_text(css(".alert"), "Either end would work")
}

test "a field that no section fits on says so, and orders nothing" {
  tab = open_job(sketched_job(["1#"]))
  enter(tab, "Sections", "1")
  expect tab.has_text(css(".alert"), "No section fits on the crop")
  expect tab.texts(css(".order-line > *")) == ["0 kg", "0 bags", "0 kg to spare", "R$ 0.00"]
}
