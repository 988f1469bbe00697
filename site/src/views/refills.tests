import test_tabs { BrowserTab, becomes_true, css, wait }
import ../pages {
  choose_in_field_menu, enter, four_strips, job_with_spreader, numbers_to, open_job, plain_job,
  refill_table, sketched_job, with_rectangle,
}
import ../rules/ends
import ../rules/example
import ../rules/farm
import ../rules/field { Field }
import ../rules/globe { Polygon }
import ../rules/job { Job }
import ../rules/loads { RefillAt }
import ../rules/run { Run }
import ../rules/spreader { Hopper }

with test_tabs

test "the loads fit the hopper, and add up to the product spread" {
  tab = open_job(four_strips())
  enter(tab, "Hopper", "50")
  expect refill_table(tab) == [
    "1", "5 m E, 1 m N", "1–2", "48 kg",
    "2", "45 m E, 1 m N", "3–4", "42 kg",
  ]
  expect tab.texts(css(".total b")) == ["90 kg"] and tab.texts(css("#product .figure")) == ["90 kg"]
  expect tab.count(css(`#spread .refill[transform^="translate(45 18.7)"]`)) == 1
  enter(tab, "Hopper", "84")
  expect refill_table(tab)[4..] == ["2", "65 m E, 19 m N", "4", "6 kg"]
}

// The numbers of the stops whose rows are wholly inside the table's box, as it's scrolled now.
fn stops_in_view(tab: BrowserTab) -> List<Text> {
  wait(1s)
  (box, numbers) = (tab.bounding_box(css("#refills .rows")), tab.texts(css("#refills .pin")))
  var whole = List<Text>()
  for at, row in tab.bounding_boxes(css("#refills tr:has(.pin)")) {
    if box.y <= row.y and row.y + row.height <= box.y + box.height + 1.0 { whole.push(numbers[at]) }
  }

  whole
}

fn says_to_scroll(tab: BrowserTab) -> Bool { tab.has_text(css("#refills"), "Scroll the table") }

// 400 ha, in 50 passes of 1,200 kg.
fn open_large(hopper_kg: Hopper, window: Int) -> BrowserTab {
  tab = open_job(job_with_spreader(Field(100, 100, 20, :crop(150)), 40, 2, hopper_kg: hopper_kg))
  tab.resize(window, 1000)
  tab
}

test "ten stops all show whole, above a total that counts them" {
  set_time_limit(2m)
  tab = open_large(6000, each(1400, 390))
  expect stops_in_view(tab) == numbers_to(10)
  expect tab.texts(css("#refills tbody td:last-child")) == ["6,000 kg"; 10]
  expect tab.texts(css(".total > *")) == ["Total loaded in 10 stops", "60,000 kg"]
}

test "in any window, up to 12 stops show whole, and a table that hides any says so" {
  set_time_limit(4m)

  // Each pass needs a load of its own. The field is 5 km long, so its positions are long too.
  count = each(1, 6, 12, 13)
  bare = job_with_spreader(Field(100, 100, 50, :excluded), 50, 1, hopper_kg: 1500)
  tab = open_job(with_rectangle(bare, (100 - count, 0), (99, 0), :back_to_crop(6000)))
  for window in [360, 390, 820, 1280, 1400, 1920] {
    tab.resize(window, 800)
    shows_all = stops_in_view(tab) == numbers_to(count)
    expect shows_all or count > 12
    expect says_to_scroll(tab) == not shows_all
    expect not tab.overflows_horizontally(css("#refills .rows"))

    // Each half of a position is on one line, which is no taller than a stop's number.
    line = tab.bounding_boxes(css("#refills .pin"))[0].height
    halves = tab.bounding_boxes(css("#refills .coordinate"))
    expect halves.size == 2 * count and halves.all(half => half.height <= line)
  }

  expect tab.has_text(css(".total"), " {count.with_noun("stop", "stops")}")
}

test "each of fifty stops can be scrolled to, and all are printed" {
  set_time_limit(2m)
  tab = open_large(1200, each(1400, 390))
  expect tab.texts(css(".total > *")) == ["Total loaded in 50 stops", "60,000 kg"]
  expect says_to_scroll(tab)
  var seen = Set<Text>()
  for _ in 0..12 {
    for number in stops_in_view(tab) { seen.add(number) }
    tab.scroll_by(css("#refills .rows"), 0.0, 250.0)
  }

  expect seen.keys() == numbers_to(50)
  tab.set_printing(true)
  expect stops_in_view(tab) == numbers_to(50) and not says_to_scroll(tab)
}

test "with a boundary, the table and the job sheet give each stop in degrees" {
  set_time_limit(2m)
  tab = open_job(pages.job_with_boundary(farm.sede()))
  for (window, is_printing) in [(360, false), (1400, false), (1400, true)] {
    tab.resize(window, 1000)
    tab.set_printing(is_printing)
    expect stops_in_view(tab) == numbers_to(3)
      and not tab.overflows_horizontally(css("#refills .rows"))
    expect refill_table(tab) == [
      "1", "-12.54999, -55.71986", "1–12", "2,970 kg",
      "2", "-12.54999, -55.71655", "13–24", "2,970 kg",
      "3", "-12.54999, -55.71324", "25–33", "2,063 kg",
    ]
  }

  expect tab.has_text(css("#refills"), "Positions are latitude and longitude.")
}

const either_end_stops: List<Text> = [
  "1", "15 m E, 1 m N", "1–7", "1,890 kg",
  "2", "225 m E, 599 m N", "8–14", "1,890 kg",
  "3", "435 m E, 1 m N", "15–21", "1,890 kg",
  "4", "645 m E, 599 m N", "22–27", "1,530 kg",
]

const start_end_stops: List<Text> = [
  "1", "15 m E, 1 m N", "1–6", "1,620 kg",
  "2", "195 m E, 1 m N", "7–12", "1,620 kg",
  "3", "375 m E, 1 m N", "13–18", "1,620 kg",
  "4", "555 m E, 1 m N", "19–24", "1,620 kg",
  "5", "735 m E, 1 m N", "25–27", "720 kg",
]

const far_end_stops: List<Text> = [
  "1", "15 m E, 1 m N", "1–7", "1,890 kg",
  "2", "225 m E, 599 m N", "8–13", "1,620 kg",
  "3", "405 m E, 599 m N", "14–19", "1,620 kg",
  "4", "585 m E, 599 m N", "20–25", "1,620 kg",
  "5", "765 m E, 599 m N", "26–27", "450 kg",
]

fn has_markers_at(tab: BrowserTab, points: [Str]) -> Bool {
  tab.count(css("#spread .refill")) == points.size
    and points.all(point => tab.count(css("#spread .refill[transform^='translate({point})']")) == 1)
}

test "the table, the markers and the gauge follow the end that's chosen, and the order doesn't" {
  set_time_limit(2m)
  refill_at = each(RefillAt.all)
  tab = open_job(plain_job(refill_at: refill_at))
  match refill_at {
    :either_end => {
      expect refill_table(tab) == either_end_stops and tab.texts(css(".hopper b")) == ["1,890 kg"]
      expect has_markers_at(tab, ["15 598.7", "225 1.2", "435 598.7", "645 1.2"])
    }
    :start_end => {
      expect refill_table(tab) == start_end_stops and tab.texts(css(".hopper b")) == ["1,620 kg"]
      expect has_markers_at(tab, ["15 598.7", "195 598.7", "375 598.7", "555 598.7", "735 598.7"])
    }
    :far_end => {
      expect refill_table(tab) == far_end_stops and tab.texts(css(".hopper b")) == ["1,890 kg"]
      expect has_markers_at(tab, ["15 598.7", "225 1.2", "405 1.2", "585 1.2", "765 1.2"])
    }
  }

  expect tab.texts(css(".total b, #product .figure")) == ["7,200 kg"; 2]
  expect tab.texts(css(".order-line > *"))
    == ["8,000 kg", "8 bags", "800 kg to spare", "R$ 20,800.00"]
}

test "a swath that isn't driven doesn't swap the ends" {
  set_time_limit(2m)

  // The second swath is all excluded, and each of the four passes takes 24 kg.
  var job = sketched_job(["66##666666", "66##666666"])
  job.spreader.hopper_kg = 50
  job.refill_at = :start_end
  expect refill_table(open_job(job))[4..] == ["2", "65 m E, 1 m N", "3–4", "48 kg"]
  job.refill_at = :far_end
  expect refill_table(open_job(job))[4..] == [
    "2", "45 m E, 19 m N", "2–3", "48 kg",
    "3", "85 m E, 19 m N", "4", "24 kg",
  ]
}

test "a field that was saved before there was a choice has the stops that it had" {
  set_time_limit(2m)
  cells = `{"crop":150},`.repeat(4799) + `{"crop":150}`
  saved = `{"name":"Plot","field":{"columns":80,"rows":60,"cell_meters":10,"cells":[`
    + cells
    + `]},"product":"Potash (KCl)","samples":[],"guide":{"bands":[{"up_to":25.0,"rate":250},`
    + `{"up_to":50.0,"rate":200},{"up_to":80.0,"rate":150},{"up_to":120.0,"rate":100}],`
    + `"rate_above":50},"spreader":{"width_meters":30.0,"sections":3,"hopper_kg":2000,`
    + `"rate_change":10,"speed_kmh":18,"look_ahead_seconds":0},"bearing":0,"tolerance":10,`
    + `"terms":{"bag_kg":1000,"reserve_percent":2,"price_per_tonne":2600.00}}`

  // It's opened from a file, over a field that has another choice.
  tab = open_job(Job { ..four_strips(), refill_at: :far_end })
  pages.choose_file(tab, ".top-bar", saved)
  expect becomes_true(5s, () => tab.is_visible("Replace"))
  tab.click("Replace")
  expect refill_table(tab) == either_end_stops and pages.saved_job(tab) == plain_job()

  // And it's what the browser kept.
  tab.store(:local, "job", saved)
  tab.reload()
  expect refill_table(tab) == either_end_stops
}

fn chosen_end(tab: BrowserTab) -> List<Text> { tab.texts(css("#refills [aria-pressed=true]")) }

test "choosing an end is one step, which Undo takes back" {
  set_time_limit(2m)
  tab = open_job(plain_job())
  expect chosen_end(tab) == ["Either end"]
  tab.click("Far end")
  expect refill_table(tab) == far_end_stops
    and pages.saved_job(tab) == plain_job(refill_at: :far_end)
  tab.click("Undo")
  expect refill_table(tab) == either_end_stops and chosen_end(tab) == ["Either end"]
  tab.click("Start end")
  expect refill_table(tab) == start_end_stops and chosen_end(tab) == ["Start end"]
  tab.press("ctrl+z")
  expect refill_table(tab) == either_end_stops and tab.is_disabled("Undo")
}

test "the end that's chosen is the same after a reload, and after Save and Open" {
  set_time_limit(2m)
  tab = open_job(plain_job())
  tab.click("Far end")
  tab.reload()
  expect refill_table(tab) == far_end_stops and chosen_end(tab) == ["Far end"]
  tab.click("Save")
  tab.click("Start end")
  pages.choose_file(tab, ".top-bar", tab.downloads()[0].text())
  expect becomes_true(5s, () => tab.is_visible("Replace"))
  tab.click("Replace")
  expect refill_table(tab) == far_end_stops and chosen_end(tab) == ["Far end"]
}

test "the end stays through New field and Import boundary, and the job sheet names it" {
  set_time_limit(2m)
  tab = open_job(Job { ..plain_job(), field: Field(3, 3, 10, :crop(100)) })
  tab.click("Far end")
  choose_in_field_menu(tab, "New field…")
  tab.click("Create field")
  expect refill_table(tab) == far_end_stops
  enter(tab, "Hopper", "2900")
  choose_in_field_menu(tab, "Import boundary…")
  pages.choose_file(tab, "dialog", farm.kml_of([farm.placemark("Sede", farm.sede())]))
  expect becomes_true(5s, () => not tab.is_disabled("Import"))
  tab.click("Import")
  for is_printing in [false, true] {
    tab.set_printing(is_printing)
    expect stops_in_view(tab) == numbers_to(3)
    expect refill_table(tab) == [
      "1", "-12.54999, -55.71986", "1–11", "2,723 kg",
      "2", "-12.54504, -55.71683", "12–21", "2,475 kg",
      "3", "-12.54504, -55.71407", "22–33", "2,805 kg",
    ]
    expect tab.is_visible("Refill at") and tab.is_visible("Far end")
    expect tab.is_visible("Either end") == not is_printing
    expect tab.is_visible("Start end") == not is_printing
  }

  expect tab.has_text(css("#refills"), "refills are at the end where pass 1 finishes")
}

// The number of each stop that gives a distance, and its words.
fn far_stops(tab: BrowserTab) -> List<Text> {
  numbers = tab.texts(css("#refills tr:has(.distance) .pin"))
  distances = tab.texts(css("#refills .distance"))
  List.filled_by(numbers.size, index => "{numbers[index]}: {distances[index]}")
}

fn says_all_are_at_the_end(tab: BrowserTab) -> Bool {
  tab.has_text(css("#refills"), "efills are at the end where pass 1")
}

test "a stop on a leaning side fence says how far it is from the truck's end, on paper too" {
  set_time_limit(2m)
  corners = [(-12.5600, -55.7195), (-12.5600, -55.7140), (-12.5455, -55.7145), (-12.5455, -55.7200)]
  tab = open_job(Job {
    ..pages.job_with_boundary(Polygon { outer: farm.line(corners) }),
    refill_at: :far_end,
  })

  for is_printing in [false, true] {
    tab.set_printing(is_printing)
    expect stops_in_view(tab) == numbers_to(6)
    expect tab.texts(css("#refills .coordinate"))[10..] == ["-12.54942,", "-55.71446"]
    expect refill_table(tab)[22..] == ["20–21", "581 kg"]
    expect far_stops(tab) == ["6: 430 m from the far end"] and not says_all_are_at_the_end(tab)
  }
}

// 800 by 600 m, without a north-east corner that's 300 m wide and so many rows deep.
fn open_notched(rows: Int) -> BrowserTab {
  var job = plain_job(refill_at: :far_end)
  job.spreader.hopper_kg = 1100
  open_job(with_rectangle(job, (50, 0), (79, rows - 1), :excluded))
}

fn far_positions(tab: BrowserTab) -> List<Text> {
  tab.texts(css("#refills tr:has(.distance) .coordinate"))
}

test "only a stop that's over 100 m from the end gives its distance" {
  set_time_limit(2m)
  deep = open_notched(45)
  expect far_stops(deep) == ["6: 450 m from the far end"] and not says_all_are_at_the_end(deep)
  expect far_positions(deep) == ["765 m E,", "149 m N"]
  shallow = open_notched(10)
  expect far_stops(shallow) == ["6: 100 m from the far end", "7: 100 m from the far end"]
  expect far_positions(shallow).count(half => half == "499 m N") == 2
  slight = open_notched(9)
  expect far_stops(slight) == [] and says_all_are_at_the_end(slight)
}

test "the note under the table says where the refills are, or else what a distance is from" {
  set_time_limit(2m)
  tab = open_notched(45)
  (first, last) =
    ("Each load lasts for whole passes.", "Positions are from the map's south-west corner.")
  distance = "A refill that's over 100 m from it, along the passes, gives its distance."
  note = css("#refills > .note")
  expect tab.texts(note) == ["{first} The far end is where pass 1 finishes. {distance} {last}"]
  tab.click("Start end")
  expect tab.texts(note) == ["{first} Refills are at the end where pass 1 starts. {last}"]
  tab.click("Either end")
  expect tab.texts(note) == ["{first} {last}"]
  expect open_notched(9).texts(note)
    == ["{first} After stop 1, refills are at the end where pass 1 finishes. {last}"]
  on_example = open_job(Job { ..example.job(), refill_at: :start_end })
  expect on_example.texts(note)
    == ["{first} The start end is where pass 1 starts. {distance} {last}"]
}

test "on the example, a stop gives its distance with Start end, and not with Either end" {
  set_time_limit(2m)
  tab = test_tabs.open_tab("/")
  tab.click("Start end")
  expect far_stops(tab) == ["4: 140 m from the start end"] and not says_all_are_at_the_end(tab)
  expect far_positions(tab) == ["694 m E,", "171 m N"]
  tab.click("Either end")
  expect refill_table(tab).has("694 m E, 171 m N") and far_stops(tab) == []
}

// The number that a text such as "765 m E," starts with.
fn meters_in(text: Str) -> F64 { text.cut(' ').0.to_float() else panic("it's a number") }

test "at a slant, the table says which stops are far from the chosen end" {
  set_time_limit(4m)
  (bearing, is_far_end) = (each(8, 60, 135), each(true, false))
  var job = Job {
    ..job_with_spreader(Field(7, 7, 50, :crop(100)), 40, 2),
    bearing,
    refill_at: if is_far_end { :far_end } else { :start_end },
  }

  // The smallest hopper that will do makes the most stops.
  leg = loads.tightest(Run(job.field, job.spreader, bearing).pass_grams(), job.refill_at)
    else panic("there are passes")
  job.spreader.hopper_kg = max(leg.room_kg, 50)
  tab = open_job(job)
  (halves, far) = (tab.texts(css("#refills .coordinate")), far_stops(tab))
  for index, position in halves.chunks(2) {
    toward = if is_far_end { bearing } else { bearing + 180 }
    reach = ends.reach_from(job.field, meters_in(position[0]), meters_in(position[1]), toward)

    // The positions that the model starts from are rounded to a meter.
    match far.filter_map(words => words.strip_prefix("{index + 1}: ")).first() {
      some(words) => expect index > 0 and reach > 99.2 and (meters_in(words) - reach).abs() < 5.8
      none => expect index == 0 or reach < 100.8
    }
  }

  expect says_all_are_at_the_end(tab) == far.is_empty()
}
