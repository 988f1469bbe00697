// A made-up soybean field for the first visit. Its soil runs in bands that follow the slope down
// to a stream, so the driving direction matters.
import ./field { Field, Place }
import ./job { Job }
import ./soil { Guide, Reading, Sample }

// Meters east, meters north, and potassium.
const survey: List<(Int, Int, Reading)> = [
  (90, 440, 128), (230, 520, 141), (90, 330, 44), (240, 410, 19), (390, 490, 22), (540, 550, 47),
  (110, 220, 133), (270, 300, 112), (420, 380, 146), (570, 450, 124), (710, 520, 96),
  (130, 100, 58), (300, 190, 31), (450, 270, 17), (600, 340, 21), (730, 410, 39),
  (310, 70, 104), (470, 160, 138), (620, 230, 91), (740, 300, 126),
]

pub fn job() -> Job {
  var samples = List<Sample>()
  for (east, north, reading) in survey {
    samples.push(Sample { number: samples.size + 1, east, north, reading })
  }

  var field = Field(80, 60, 10, :crop(0))
  field.paint_all(field.crop_places().filter(place => not is_crop(place)), :excluded)
  soil.paint_from(edit field, samples, Guide {})

  // These touch-ups are too fine for the spreader: an old corral, a sandy spot and a gully.
  field.paint_all(field.crop_places().filter(place => is_near(place, 14, 53, 2)), :crop(0))
  field.paint_all(field.crop_places().filter(place => is_near(place, 64, 11, 2)), :crop(300))
  for row in 27..35 { field.paint(Place { column: 19, row }, :crop(250)) }
  Job { name: "Fazenda Boa Vista, field 7", field, samples }
}

fn is_crop(place: Place) -> Bool {
  (column, row) = (F64(place.column), F64(place.row))
  stream_bank = 86.0 - 0.64 * column + 2.2 * (column / 4.5).sin()
  road = 15.0 - 0.55 * column
  is_fenced = 3 <= place.column < 78 and 3 <= place.row < 57
  is_fenced and road < row < stream_bank and not is_near(place, 52, 25, 3)
}

fn is_near(place: Place, column: Int, row: Int, radius: Int) -> Bool {
  (place.column - column).pow(2) + (place.row - row).pow(2) <= radius * radius + 1
}
