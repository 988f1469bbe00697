// How the page writes its figures.
import ../drawing/route { Point }
import ../rules/field { Field }
import ../rules/metering { grams_per_kg }
import ../rules/order { Reais }
import ../rules/soil { Reading }

pub fn kilograms(amount: Int) -> Text { "{amount.with_commas()} kg" }

// A dose to the nearest kg/ha, with no unit.
pub fn dose(grams: Int) -> Text { "{(grams + grams_per_kg / 2) / grams_per_kg}" }

pub fn hectares(area: F64) -> Text { "{area.to_fixed(2)} ha" }

pub fn percent(share: F64) -> Text { "{share.to_fixed(1)}%" }

pub fn reading(value: Reading) -> Text { "{value}".replace(".0", "") }

pub fn reais(amount: Reais) -> Text {
  "R$ {(amount.units / 100).with_commas()}.{(amount.units % 100).zero_pad(2)}"
}

// How far east and north a point is of the map's south-west corner.
pub fn coordinates(field: Field, point: Point) -> (Text, Text) {
  ("{point.x.to_fixed(0)} m E", "{(F64(field.height_meters()) - point.y).to_fixed(0)} m N")
}

pub fn position(field: Field, point: Point) -> Text {
  (east, north) = coordinates(field, point)
  "{east}, {north}"
}
