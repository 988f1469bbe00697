import test_tabs { BrowserTab, css, open_tab }
import ../pages { choose_in_field_menu, color_on, open_job, saved_job, two_halves }
import ../rules/farm
import ../rules/grid { Grid }

with test_tabs

fn open_new_field_form() -> BrowserTab {
  tab = open_job(two_halves())
  choose_in_field_menu(tab, "New field…")
  tab
}

test "a new field keeps the spreader, and can be undone" {
  tab = open_new_field_form()
  tab.type("West to east", "1210")
  tab.type("South to north", "")
  tab.click("Create field")
  expect tab.is_visible("Enter a whole number from 50 to 5000.") and saved_job(tab) == two_halves()
  tab.type("South to north", "100")
  expect tab.is_visible("60 by 5 cells of 20 m, 12.00 ha")
  tab.click("Create field")
  expect tab.texts(css(".job-title, #product .figure, #pass"))
    == ["New field · 12.00 ha", "1,800 kg", "Pass 1 of 60"]
  expect color_on(tab, "painted", (0.9, 0.5)) == "8fc572"
  tab.click("Undo")
  expect saved_job(tab) == two_halves()
}

test "New field leaves the last field's boundary behind" {
  tab = open_job(pages.job_with_boundary(farm.of_size(20.0, 20.0)))
  choose_in_field_menu(tab, "New field…")
  tab.click("Create field")
  expect saved_job(tab).field.boundary is none and tab.is_visible("New field · 48.00 ha")
}

fn warnings_for(tab: BrowserTab, width: Int, height: Int) -> List<Text> {
  tab.type("West to east", "{width}")
  tab.type("South to north", "{height}")
  tab.texts(css("dialog .warning"))
}

test "New field warns of the ground that it will leave out, and can still be created" {
  set_time_limit(2m)
  tab = open_new_field_form()
  expect warnings_for(tab, 1019, 619)
    == ["Only whole cells are kept, so this will make 1,000 by 600 m, and leave out 3.08 ha."]
  expect warnings_for(tab, 800, 600) == []
  expect warnings_for(tab, 2549, 549)
    == ["Only whole cells are kept, so this will make 2,500 by 500 m, and leave out 14.94 ha."]
  tab.click("Create field")
  expect tab.texts(css(".job-title")) == ["New field · 125.00 ha"]
}

test "with no starting rate, New field still warns of the ground, but makes nothing" {
  tab = open_new_field_form()
  tab.type("Starting rate", "")
  expect warnings_for(tab, 2549, 549)
    == ["Only whole cells are kept, so this will make 2,500 by 500 m, and leave out 14.94 ha."]
  expect tab.texts(css("dialog [role=status]")) == []
  tab.click("Create field")
  expect tab.is_visible("Enter a whole number from 0 to 6000.") and saved_job(tab) == two_halves()
  tab.type("Starting rate", "0")
  expect tab.texts(css("dialog [role=status]")) == ["50 by 10 cells of 50 m, 125.00 ha"]
}

test "whatever its sides, all of a new field's ground is either made or warned of" {
  set_time_limit(4m)
  tab = open_new_field_form()

  // These cut neither side, one or both, by as little and as much as can be, in each size of cell.
  sides = [50, 51, 504, 505, 1000, 1009, 2019, 2524, 2525, 4999, 5000]
  for width in sides {
    for height in sides {
      made = Grid(width, height).field_at(150)
      (wide, high) = (made.width_meters(), made.height_meters())
      lost = width * height - wide * high
      warnings = warnings_for(tab, width, height)
      expect warnings.size == if lost == 0 { 0 } else { 1 }
      for warning in warnings {
        expect warning.contains(" {wide.with_commas()} by {high.with_commas()} m,")
        area = warning.cut_text("leave out ").1?.cut(' ').0.to_float() else panic("it has an area")
        expect area > 0.0 and (area * 10_000.0 - F64(lost)).abs() < 50.001
      }
    }
  }
}

test "Rename keeps a name that's left blank, and drops the spaces round one that isn't" {
  set_time_limit(2m)
  tab = open_tab("/")
  choose_in_field_menu(tab, "Rename…")
  tab.type("Name", "   ")
  tab.type("Product", " MAP ")
  tab.click("Save names")
  expect tab.texts(css(".job-title"))[0].starts_with("Fazenda Boa Vista, field 7 · ")
  expect tab.texts(css("#order .note")) == ["MAP"] and saved_job(tab).product == "MAP"
}
