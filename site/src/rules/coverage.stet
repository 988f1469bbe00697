// Compares what was spread with what was painted, at a fine grid of spots on the ground.
import ./field { Field, Place, Rate }
import ./limits
import ./metering { Stretch, grams_per_kg }
import ./run { Run }

// Each cell has this many spots a side.
pub const spots_per_cell = 4

// How far from its painted rate a spot can be and still be on target, as a percentage.
pub type Tolerance = Int where limits.tolerance.least <= it <= limits.tolerance.most

pub table Cause | label: Str {
  lag           | "Rate still changing"
  width         | "One section over several rates"
  shutoff       | "Shut off beside excluded ground"
}

pub type Verdict = on_target | too_much(Cause) | too_little(Cause)

pub fn Verdict.cause(self) -> Cause? {
  match self {
    :too_much(cause) | :too_little(cause) => cause
    :on_target => none
  }
}

// `given` is in g/ha.
pub data Spot { painted: Rate, given: Int, verdict: Verdict }

fn is_within(dose: Int, painted: Rate, tolerance: Tolerance) -> Bool {
  (dose - painted * grams_per_kg).abs() * 100 <= painted * grams_per_kg * tolerance
}

fn judge(painted: Rate, stretch: Stretch, tolerance: Tolerance) -> Verdict {
  if is_within(stretch.given(), painted, tolerance) { return :on_target }

  // A miss is only put down to the meter if an instant one would have been on target.
  cause: Cause = match stretch {
    :shut => :shutoff
    :open(wanted, _) => if is_within(wanted, painted, tolerance) { :lag } else { :width }
  }

  if stretch.given() > painted * grams_per_kg { :too_much(cause) } else { :too_little(cause) }
}

// How a point on the ground fared, or none if it's excluded.
pub fn spot_at(run: Run, x: Int, y: Int, tolerance: Tolerance) -> Spot? {
  painted = try run.field.cell_under(x, y).rate()
  stretch = run.stretch_over(x, y)
  Spot { painted, given: stretch.given(), verdict: judge(painted, stretch, tolerance) }
}

// How far the middle of a column or a row of spots is from the edge of the map, in millimeters.
pub fn spot_middle(field: Field, index: Int) -> Int {
  (2 * index + 1) * field.cell_mm() / (2 * spots_per_cell)
}

// Counts of spots. Each one that missed is also counted under its cause.
pub data Tally {
  on_target: Int = 0,
  too_much: Int = 0,
  too_little: Int = 0,
  causes: [Int; 3] = [0; 3],
}

pub fn Tally.total(self) -> Int { @on_target + @too_much + @too_little }

pub fn Tally.caused_by(self, cause: Cause) -> Int { @causes[Int(cause)] }

pub fn Tally.percent(self, spots: Int) -> F64 {
  if @total() == 0 { 0.0 } else { F64(spots) * 100.0 / F64(@total()) }
}

fn Tally.add(edit self, verdict: Verdict) {
  match verdict {
    :on_target => @on_target += 1
    :too_much(_) => @too_much += 1
    :too_little(_) => @too_little += 1
  }

  if verdict.cause() is some(cause) { @causes[Int(cause)] += 1 }
}

pub fn tally_places(run: Run, places: [Place], tolerance: Tolerance) -> Tally {
  var tally = Tally {}
  for place in places {
    for down in 0..spots_per_cell {
      y = spot_middle(run.field, place.row * spots_per_cell + down)
      for across in 0..spots_per_cell {
        x = spot_middle(run.field, place.column * spots_per_cell + across)
        if spot_at(run, x, y, tolerance) is some(spot) { tally.add(spot.verdict) }
      }
    }
  }

  tally
}

pub fn tally_field(run: Run, tolerance: Tolerance) -> Tally {
  tally_places(run, run.field.crop_places(), tolerance)
}

pub fn hectares(field: Field, spots: Int) -> F64 {
  field.hectares(spots) / F64(spots_per_cell * spots_per_cell)
}
