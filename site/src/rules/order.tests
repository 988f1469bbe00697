test "an order is rounded up to whole bags, after the reserve is added" {
  terms = Terms { bag_kg: 50, reserve_percent: 5, price_per_tonne: 2500.10 }
  expect Order(1000, terms) == Order { bags: 21, kilograms: 1050, cost: 2625.11 }
  expect Order(1001, terms).bags == 22
  expect Order(0, terms) == Order { bags: 0, kilograms: 0, cost: 0 }
}
