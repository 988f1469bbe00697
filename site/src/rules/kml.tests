import ./farm { kml_of, placemark, polygon_tag, ring_tag, sede }

test "a file is read as Google Earth saves it" {
  file = `
    <?xml version="1.0" encoding="UTF-8"?>
    <kml xmlns="http://www.opengis.net/kml/2.2" xmlns:atom="http://www.w3.org/2005/Atom">
    <Document>
      <name>Fazenda.kml</name>
      <Style id="a>b"><PolyStyle/><hotSpot x='0.5' y="0" /></Style>
      <!-- <Polygon> -->
      <Folder><name>Safra</name>
        <Placemark id="0A1">
          <name> Sede &amp; a&#231;ude </name>
          <atom:author><atom:name>Ana</atom:name></atom:author>
          <description><![CDATA[<b>Not a <Polygon></b>]]></description>
          <LookAt><longitude>-55.7</longitude><latitude>-12.5</latitude></LookAt>
          <Polygon><tessellate>1</tessellate><outerBoundaryIs><LinearRing><coordinates>
            -55.72000000000001,-12.55,0 -55.711,-12.54999999999999,381.5
            -55.72, -12.545
          </coordinates></LinearRing></outerBoundaryIs></Polygon>
        </Placemark>
      </Folder>
    </Document>
    </kml>
    `
  expect read("\u{feff}{file}") == [Named { name: "Sede & açude", polygon: farm.talhao() }]
}

test "every polygon comes back with its own name and its holes" (first: Polygon, second: Polygon) {
  file = kml_of([placemark("<![CDATA[A<1>]]>", first), farm.pin, placemark("Talhão 2", second)])
  expect read(file)
    == [Named { name: "A<1>", polygon: first }, Named { name: "Talhão 2", polygon: second }]
}

test "a placemark's name is for all its polygons, and for no others" {
  shape = polygon_tag(sede())
  file = kml_of([
    "<kml:Placemark><MultiGeometry>{shape}{shape}</MultiGeometry><name>Two</name></kml:Placemark>",
    farm.pin,
    "<Placemark>{shape}</Placemark>",
  ])
  expect read(file).map(it => it.name) == ["Two", "Two", ""]
}

test "several holes may share one innerBoundaryIs" {
  hole = ring_tag(farm.sede_with_hole().holes[0])
  file = kml_of([placemark("Sede", farm.sede_with_hole())]).replace(hole, hole + hole)
  expect read(file)[0].polygon.holes.size == 2
}

test "a file is refused if it's zipped, damaged or has no polygon" {
  good = kml_of([placemark("Sede", farm.sede_with_hole())])
  expect read("PK\u{3}\u{4}{good}") fails Unreadable.zipped
  expect read(good.replace("</innerBoundaryIs>", "")) fails Unreadable.not_xml
  for text in ["", "east,north", kml_of([farm.pin])] {
    expect read(text) fails Unreadable.no_polygon
  }

  for size in 0..good.size { expect read(good.bytes[..size]) fails _ }
}

test "a file is refused if any polygon's coordinates can't be read" {
  good = kml_of([placemark("Fundo", farm.fundo()), placemark("Sede", farm.sede_with_hole())])
  for wrong in ["-55.716,-112.55", "-55.716", "-55,716,-12,548", "west,-12.548", "NaN,0", "1,,2"] {
    expect read(
      good.replace("-55.716000000,-12.548000000,0", wrong)
    ) fails Unreadable.bad_coordinates
  }

  for (part, wrong) in [
    (ring_tag(sede().outer), ring_tag([])),
    (ring_tag(sede().outer), ""),
    ("innerBoundaryIs", "outerBoundaryIs"),
    ("innerBoundaryIs", "innerBoundary"),
  ] {
    expect read(good.replace(part, wrong)) fails Unreadable.bad_coordinates
  }
}
