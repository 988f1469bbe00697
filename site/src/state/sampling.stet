// The soil sample that's being added or changed.
import ../rules/field { Place }
import ../rules/soil { Reading, Sample }
import ./desk

// A sample that isn't saved yet has no reading.
pub data Draft { number: Int, east: Int, north: Int, reading: Reading? }

pub var draft: Draft? = none

pub fn open(sample: Sample) {
  @draft = Draft {
    number: sample.number,
    east: sample.east,
    north: sample.north,
    reading: sample.reading,
  }
}

pub fn open_new(east: Int, north: Int) {
  @draft = Draft { number: soil.next_number(desk.current.samples), east, north, reading: none }
}

// Opens the sample that's on this cell or next to it, or else a new one.
pub fn open_at(place: Place) {
  if not desk.field.has(place) { return }
  (east, north) = soil.position_in(desk.field, place)
  match soil.nearest(desk.current.samples, east, north, desk.field.cell_meters * 3 / 2) {
    some(sample) => open(sample)
    none => open_new(east, north)
  }
}

pub fn close() { @draft = none }

pub fn save(east: Int, north: Int, reading: Reading) {
  opened = @draft.take() else return
  desk.change(job => {
    // Another tab may have used a new sample's number since the form was opened.
    number = if opened.reading is none { soil.next_number(job.samples) } else { opened.number }
    job.samples.retain(other => other.number != number)
    job.samples.push(Sample { number, east, north, reading })
    job.samples.sort_by(sample => sample.number)
  })
}

pub fn remove() {
  opened = @draft.take() else return
  desk.change(job => job.samples.retain(sample => sample.number != opened.number))
}
