import test_tabs { css }
import ../pages { enter, four_strips, open_job }

with test_tabs

test "the order has the reserve in it, in whole bags" {
  tab = open_job(four_strips())
  enter(tab, "Bag size", "25")
  enter(tab, "Reserve", "12")
  enter(tab, "Price", "9000,40")
  expect tab.texts(css(".order-line > *")) == ["125 kg", "5 bags", "35 kg to spare", "R$ 1,125.05"]
}
