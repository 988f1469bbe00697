// How the page writes its figures.
import ../rules/field { Field }
import ../rules/metering { grams_per_kg }
import ../rules/order { Reais }
import ../rules/points { Point }
import ../rules/soil { Reading }

pub fn kilograms(amount: Int) -> Text { "{amount.with_commas()} kg" }

// A dose to the nearest kg/ha, with no unit.
pub fn dose(grams: Int) -> Text { "{(grams + grams_per_kg / 2) / grams_per_kg}" }

pub fn hectares(area: F64) -> Text { "{area.to_fixed(2)} ha" }

pub fn percent(share: F64) -> Text { "{share.to_fixed(1)}%" }

pub fn reading(value: Reading) -> Text { "{value}".replace(".0", "") }

pub fn reais(amount: Reais) -> Text {
  "R$ {(amount.units / 100).with_commas()}.{(amount.units % 100).zero_pad(2)}"
}

// How far east and north a point is of the map's south-west corner.
pub fn in_meters(field: Field, point: Point) -> (Text, Text) {
  (east, north) = points.to_east_north(field, point)
  ("{east.to_fixed(0)} m E", "{north.to_fixed(0)} m N")
}

// Its latitude and longitude, or its meters if there's no boundary to say where the field is.
pub fn coordinates(field: Field, point: Point) -> (Text, Text) {
  frame = field.boundary?.frame else return in_meters(field, point)
  (east, north) = points.to_east_north(field, point)
  frame.coordinates(east, north)
}
