// Soil samples, and the rates that they suggest.
import fields
import json { Json }
import ./field { Field, Place, Rate }
import ./limits
import ./points
import ./spreader { Tenths }

// A soil test's result, in mg/dm³.
pub type Reading = Tenths where limits.reading.least <= it.units <= limits.reading.most

pub type Meters = Int where 0 <= it <= limits.field_side.most

// Its position is in meters from the south-west corner of the map, as a surveyor would give it.
pub data Sample { key number: Int, east: Meters, north: Meters, reading: Reading }
pub Sample is Json
pub Sample is fields.Fields

pub fn next_number(samples: [Sample]) -> Int {
  numbers = samples.map(sample => sample.number)

  // A file can have any numbers, so they go round again after the largest that there is.
  var next = (numbers.max() else 0).checked_add(1) else 1
  while numbers.has(next) { next += 1 }
  next
}

// Where a cell is sampled, in whole meters east and north. If its middle falls between them, that's
// half a meter to the west and to the north.
pub fn position_in(field: Field, place: Place) -> (Int, Int) {
  (east, north) = points.to_east_north(field, points.middle_of(field, place))
  (
    east.floor().to_int() else panic("it's on the map"),
    north.ceil().to_int() else panic("it's on the map"),
  )
}

// The nearest sample to a point, if any is within reach of it both ways.
pub fn nearest(samples: [Sample], east: Int, north: Int, reach: Int) -> Sample? {
  near = samples.filter(it => (it.east - east).abs() <= reach and (it.north - north).abs() <= reach)
  near.min_by(it => (it.east - east).pow(2) + (it.north - north).pow(2))
}

pub data Band { up_to: Reading, rate: Rate }
pub Band is Json

// The rate for each range of readings. These defaults are only an example, for potash.
pub data Guide {
  bands: List<Band> = [
    Band { up_to: 25, rate: 250 },
    Band { up_to: 50, rate: 200 },
    Band { up_to: 80, rate: 150 },
    Band { up_to: 120, rate: 100 },
  ],
  rate_above: Rate = 50,
}

pub Guide is Json

// The bands needn't be in order, since they won't be while someone is retyping them.
pub fn Guide.rate_for(self, reading: Reading) -> Rate {
  @bands.filter(band => reading <= band.up_to).min_by(band => band.up_to)?.rate else @rate_above
}

// A mean of the samples, each weighted by the inverse cube of its distance from the cell's middle.
// That gives each sample a broader zone than the usual inverse square, which is easier to follow.
pub fn estimate(field: Field, samples: [Sample], place: Place) -> Reading? {
  if samples.is_empty() { return none }
  (east, north) = points.to_east_north(field, points.middle_of(field, place))
  var total = 0.0, weights = 0.0
  for sample in samples {
    (dx, dy) = (east - F64(sample.east), north - F64(sample.north))
    distance = max((dx * dx + dy * dy).sqrt(), 0.01)
    weight = 1.0 / (distance * distance * distance)
    total += weight * F64(sample.reading.units)
    weights += weight
  }

  Reading.of(Tenths.units(try (total / weights).round().to_int()))
}

pub fn paint_from(edit field: Field, samples: [Sample], guide: Guide) {
  claim field.excludes_the_same(old field)

  for place in field.crop_places() {
    reading = estimate(field, samples, place) else return
    field.paint(place, :crop(guide.rate_for(reading)))
  }
}
