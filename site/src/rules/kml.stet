// Reads the polygons of a KML file, as Google Earth saves it. Pins and paths are passed over.
import ./globe { Line, Polygon, Position }
import ./xml

// The name is empty if the polygon has none.
pub data Named { name: Text, polygon: Polygon }

pub table Unreadable | reason: Str {
  zipped             | "That's a KMZ file. In Google Earth, save it as KML instead."
  not_xml            | "That isn't a KML file, or it's damaged."
  no_polygon         | "The file has no polygon in it. A pin or a path isn't a boundary."
  bad_coordinates    | "A polygon's coordinates can't be read as longitudes and latitudes."
}

pub fn read(file: [u8]) -> List<Named> fails Unreadable {
  if file.starts_with("PK") { fail Unreadable.zipped }
  tokens = xml.tokens(file.utf8_lossy()) else fail Unreadable.not_xml
  var found = List<Named>(), path = List<Text>(), content = ""
  var outers = List<Line>(), holes = List<Line>()

  // A placemark may have several polygons, and its name may come after them.
  var name = "", first_in_placemark = 0
  for token in tokens {
    match token {
      :start(tag) => {
        path.push(tag)
        content.clear()
        if tag == "Placemark" { (name, first_in_placemark) = ("", found.size) }
      }
      :text(text) => content.add(text)
      :end(_) => {
        match path[..] {
          [.., "Placemark", "name"] => name = content.trim()
          [.., "Polygon", "outerBoundaryIs", _, "coordinates"] => outers.push(read_line(content))
          [.., "Polygon", "innerBoundaryIs", _, "coordinates"] => holes.push(read_line(content))

          // To pass over a line that's out of place might be to spread on a hole.
          [.., "coordinates"] if path.has("Polygon") => fail Unreadable.bad_coordinates
          [.., "Polygon"] => {
            [outer] = replace(edit outers, []) else fail Unreadable.bad_coordinates
            found.push(Named {
              name: "",
              polygon: Polygon { outer, holes: replace(edit holes, []) },
            })
          }
          [.., "Placemark"] => for edit each_one in found[first_in_placemark..] {
            each_one.name = name
          }
          else => {}
        }

        _ = path.pop()
      }
    }
  }

  if found.is_empty() { fail Unreadable.no_polygon }
  found
}

// Spaces come between positions, but Google Earth also allows them beside a position's commas.
fn read_line(text: Str) -> Line {
  tidy = text.split(',').list().map(part => part.trim()).join(",")
  var positions = List<Position>()
  for word in tidy.words() {
    positions.push(read_position(word) else fail Unreadable.bad_coordinates)
  }

  Line.of(positions) else fail Unreadable.bad_coordinates
}

// It has a longitude, a latitude and perhaps an altitude.
fn read_position(word: Str) -> Position? {
  var numbers = List<F64>()
  for part in word.split(',') { numbers.push(try part.to_float()) }
  if numbers.size is 2 | 3 { Position.of(numbers[1], numbers[0]) } else { none }
}
