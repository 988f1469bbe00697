import test_tabs { BrowserTab, becomes_true, css }
import ../pages {
  choose_file, choose_in_field_menu, click_on, job_with_boundary, open_job, saved_job,
}
import ../rules/farm { kml_of, placemark, rectangle, sede }
import ../rules/globe { Polygon }
import ../rules/job { Job }
import ../rules/soil { Sample }

with test_tabs

fn earlier() -> Job {
  samples: List<Sample> = [Sample { number: 1, east: 5, north: 5, reading: 40 }]
  Job { ..pages.two_halves(), samples, spreader: job_with_boundary(sede()).spreader }
}

fn offer_file(tab: BrowserTab, text: Str) {
  choose_file(tab, "dialog", text)
  expect becomes_true(5s, () => tab.count(css("dialog [role=status], dialog [role=alert]")) > 0)
}

fn figures(tab: BrowserTab) -> List<Text> { tab.texts(css(".job-title, #product .figure, #pass")) }

test "a boundary becomes the field, and is the same after a reload, and after Save and Open" {
  set_time_limit(2m)
  tab = open_job(earlier())
  choose_in_field_menu(tab, "Import boundary…")
  expect tab.is_disabled("Import")
  offer_file(tab, kml_of([placemark("Sede", sede())]))
  expect tab.is_visible("Sede · 54.10 ha, in 98 by 56 cells of 10 m")
  tab.click("Import")
  expected: List<Text> = ["Sede · 53.35 ha", "8,003 kg", "Pass 1 of 33"]
  expect figures(tab) == expected and saved_job(tab) == job_with_boundary(sede())
  tab.reload()
  expect figures(tab) == expected
  tab.click("Save")
  choose_in_field_menu(tab, "Open the example")
  tab.click("Replace")
  choose_file(tab, ".top-bar", tab.downloads()[0].text())
  expect becomes_true(5s, () => figures(tab) == expected)
    and saved_job(tab) == job_with_boundary(sede())
}

test "a hole gets nothing, and a polygon with no name is a new field at the rate that's given" {
  set_time_limit(2m)
  tab = open_job(earlier())
  choose_in_field_menu(tab, "Import boundary…")
  offer_file(tab, kml_of([placemark("", farm.sede_with_hole())]))
  tab.click("Import")
  expect figures(tab)[..2] == ["New field · 51.91 ha", "7,787 kg"]
  choose_in_field_menu(tab, "Import boundary…")
  offer_file(tab, kml_of([placemark("Strip", farm.of_size(100.0, 10.0))]))
  tab.type("Starting rate", "6001")
  tab.click("Import")
  expect tab.is_visible("Enter a whole number from 0 to 6000.")
  tab.type("Starting rate", "200")
  tab.click("Import")
  expect tab.is_visible("20 kg painted")
}

test "one of several polygons is chosen by its name and area, and that can be canceled or undone" {
  set_time_limit(2m)
  others = [placemark("Talhão 2", farm.talhao()), placemark("Fundo", farm.fundo())]
  tab = open_job(earlier())
  for (choice, button, title) in [
    ("Fundo · 240.46 ha", "Cancel", "Plot · 0.24 ha"),
    ("Talhão 2 · 27.05 ha", "Import", "Talhão 2 · 26.29 ha"),
    ("Fundo · 240.46 ha", "Import", "Fundo · 237.16 ha"),
  ] {
    choose_in_field_menu(tab, "Import boundary…")
    offer_file(tab, kml_of([placemark("Sede", sede()), farm.pin, others[0], others[1]]))
    expect tab.texts(css(".polygons label"))
      == ["Sede · 54.10 ha", "Talhão 2 · 27.05 ha", "Fundo · 240.46 ha"]
    tab.click(choice)
    tab.click(button)
    expect tab.texts(css(".job-title")) == [title]
    if button == "Import" { tab.click("Undo") }
    expect saved_job(tab) == earlier() and tab.is_disabled("Undo")
  }
}

fn file_of(polygon: Polygon) -> Text { kml_of([placemark("Sede", polygon)]) }

test "a file that's refused gets its own reason, and the one before it is no longer offered" {
  set_time_limit(2m)
  tab = open_job(earlier())
  choose_in_field_menu(tab, "Import boundary…")
  corners = sede().outer
  for (text, reason) in [
    (file_of(Polygon { outer: rectangle(-12.550, -55.720, -12.545, -55.670) }), "5,434 m wide"),
    (file_of(Polygon { outer: rectangle(-12.550, -55.720, -12.545, -55.71997) }), "No whole cell"),
    (file_of(Polygon { outer: [corners[0], corners[2], corners[1], corners[3]] }), "lines cross"),
    (kml_of([farm.pin]), "no polygon"),
    (file_of(sede()).replace("-12.55", "-112.55"), "coordinates can't be read"),
    ("PK\u{3}\u{4}doc.kml", "save it as KML"),
  ] {
    offer_file(tab, kml_of([placemark("Good", farm.of_size(10.0, 10.0))]))
    expect not tab.is_disabled("Import")
    offer_file(tab, text)
    expect tab.has_text(css("dialog [role=alert]"), reason) and tab.is_disabled("Import")
    tab.press_in("Starting rate", "enter")
    expect saved_job(tab) == earlier()
  }
}

test "a polygon that's refused doesn't keep the file's others from being chosen" {
  tab = open_job(earlier())
  choose_in_field_menu(tab, "Import boundary…")
  offer_file(tab, kml_of([
    placemark("Farm", farm.of_size(6000.0, 100.0)),
    placemark("", farm.of_size(50.0, 20.0)),
  ]))
  expect tab.is_disabled("Import")
  tab.click("Polygon 2 · 0.10 ha")
  tab.click("Import")
  expect tab.texts(css(".job-title")) == ["New field · 0.10 ha"]
}

test "the widest boundary can be imported with 2,000 points, and painted" {
  set_time_limit(3m)

  // A circle that's 4,998 m across, which has 1,961.92 ha.
  circle = List.filled_by(2000, index => {
    angle = (F64(index) * 0.18).to_radians()
    (2499.0 + 2499.0 * angle.cos(), 2499.0 + 2499.0 * angle.sin())
  })

  tab = open_job(earlier())
  choose_in_field_menu(tab, "Import boundary…")
  offer_file(tab, file_of(Polygon { outer: farm.in_meters(circle, 4998.0) }))
  expect tab.is_visible("Sede · 1961.92 ha, in 100 by 100 cells of 50 m")
  tab.click("Import")
  tab.click("Fill")
  click_on(tab, "painted", (0.5, 0.5))
  expect tab.texts(css(".job-title")) == ["Sede · 1907.00 ha"]
    and tab.is_visible("381,400 kg painted")
}
