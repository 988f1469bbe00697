// Numbers as people type them. Each is counted in its smallest unit, so 13.5 with one place is 135.

pub data Limits { least: Int, most: Int, places: Size = 0 }

// The decimal mark may be a comma, as in Brazil, or a point. So a mark between thousands is
// refused, since "2.500" means different things to different people.
pub fn Limits.read(self, text: Str) -> Int? {
  claim if result is some(units) { @least <= units <= @most }

  pointed = text.trim().replace(",", ".")
  (whole, after_mark) = pointed.cut('.')
  fraction = after_mark else ""
  if whole.is_empty() or fraction.size > @places { return none }
  number = try "{whole}{fraction}{"0".repeat(@places - fraction.size)}".parse_digits(10)
  if @least <= number <= @most { number } else { none }
}

pub fn Limits.write(self, units: Int) -> Text {
  one = 10.pow(@places)
  if units % one == 0 { "{units / one}" } else { "{units / one}.{(units % one).zero_pad(@places)}" }
}

pub fn Limits.describe(self) -> Text {
  range = "from {@write(@least)} to {@write(@most)}"
  if @places == 0 { return "a whole number {range}" }
  "a number {range}, with at most {@places.with_noun("decimal", "decimals")}"
}
