test "either decimal mark is read, and anything doubtful is refused" {
  price = Limits { least: 100, most: 500_000, places: 2 }
  expect ["13,5", " 13.50 ", "1", "5000"].map(text => price.read(text))
    == [1350, 1350, 100, 500_000]
  expect price.read(
    each(
      "",
      ".",
      "2.500",
      "2,500",
      "1.000,5",
      "-3",
      "0.99",
      "5000.01",
      "1e3",
      "99999999999999999999",
    )
  ) is none
}

test "what's written reads back" (units: u16) {
  limits = Limits { least: 0, most: 70_000, places: each(0, 1, 2) }
  expect limits.read(limits.write(units)) == Int(units)
}
