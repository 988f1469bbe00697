import ./farm

test "a degree has its WGS 84 lengths at the latitude halfway up" {
  for (middle, lengths) in [
    (-12.5475, "108677.93 110626.70"),
    (0.0, "111319.49 110574.28"),
    (60.0, "55800.00 111412.29"),
  ] {
    (across, up) =
      Polygon { outer: farm.rectangle(middle - 0.5, 10.0, middle + 0.5, 11.0) }.frame().size()
    expect "{across.to_fixed(2)} {up.to_fixed(2)}" == lengths
  }
}

test "meters count from the least longitude and latitude, and turn back into degrees" {
  frame = Polygon { outer: farm.sede().outer.reversed()[1..] }.frame()
  (east, north) = frame.to_meters(Position { latitude: -12.547, longitude: -55.715 })
  expect (east.to_fixed(2), north.to_fixed(2)) == ("543.39", "331.88")
  expect frame.describe(east, north) == "-12.54700, -55.71500"
}

test "a point just south of the equator isn't written as minus zero" {
  frame = Polygon { outer: farm.rectangle(-0.001, -51.0, 0.001, -50.999) }.frame()
  expect frame.describe(0.0, 110.5) == "0.00000, -51.00000"
}

test "an area leaves out the holes, whichever way the lines run" {
  turned = Polygon { ..farm.sede_with_hole(), outer: farm.sede().outer.reversed() }
  polygons = [farm.sede(), farm.sede_with_hole(), turned, farm.talhao(), farm.fundo()]
  expect polygons.map(it => it.hectares().to_fixed(2))
    == ["54.10", "52.90", "52.90", "27.05", "240.46"]
}

test "there's no position beyond the poles or the date line" {
  expect Position.of(-90.0, 180.0) is not none
  for (latitude, longitude) in [(-112.55, 0.0), (0.0, 180.1), (F64.nan(), 0.0), (0.0, 1e300)] {
    expect Position.of(latitude, longitude) is none
  }
}
