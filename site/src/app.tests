import test_tabs { css, open_tab }
import ./pages { color_on, job_on, open_job }

with test_tabs

test "the first visit shows an example field with its samples" {
  tab = open_tab("/")
  expect tab.has_text(css(".job-title"), "Fazenda Boa Vista")
  expect tab.count(css("#painted .sample")) == 20
}

test "the painted map shows each cell's rate, with north at the top" {
  tab = open_job(job_on(["03", "1#"]))
  expect tab.texts(css(".job-title")) == ["Plot · 0.03 ha"]
  expect color_on(tab, "painted", 0.25, 0.25) == "fbf8e3"
  expect color_on(tab, "painted", 0.75, 0.25) == "0e4d37"
  expect color_on(tab, "painted", 0.25, 0.75) == "c4df8e"
  expect color_on(tab, "painted", 0.75, 0.75) == "clear"
}
