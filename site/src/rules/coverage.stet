// Compares what was spread with what was painted, at a spot or over an area.
import ./field { Field, Place, Rate }
import ./geometry { Span }
import ./limits
import ./metering { Stretch, grams_per_kg }
import ./pieces { Piece, grains_per_square_meter }
import ./run { Run }

// The maps are drawn with this many spots to the side of a cell.
pub const spots_per_cell = 4

// How far from its painted rate a spot can be and still be on target, as a percentage.
pub type Tolerance = Int where limits.tolerance.least <= it <= limits.tolerance.most

pub table Cause | label: Str {
  lag           | "Rate still changing"
  width         | "One section over several rates"
  shutoff       | "Shut off beside excluded ground"
}

pub type Verdict = on_target | too_much(Cause) | too_little(Cause)

pub fn Verdict.cause(self) -> Cause? {
  match self {
    :too_much(cause) | :too_little(cause) => cause
    :on_target => none
  }
}

// `given` is in g/ha.
pub data Spot { painted: Rate, given: Int, verdict: Verdict }

fn is_within(dose: Int, painted: Rate, tolerance: Tolerance) -> Bool {
  (dose - painted * grams_per_kg).abs() * 100 <= painted * grams_per_kg * tolerance
}

fn judge(painted: Rate, stretch: Stretch, tolerance: Tolerance) -> Verdict {
  if is_within(stretch.given(), painted, tolerance) { return :on_target }

  // A miss is only put down to the meter if an instant one would have been on target.
  cause: Cause = match stretch {
    :shut => :shutoff
    :open(wanted, _) => if is_within(wanted, painted, tolerance) { :lag } else { :width }
  }

  if stretch.given() > painted * grams_per_kg { :too_much(cause) } else { :too_little(cause) }
}

// How a point on the ground fared, or none if it's excluded.
pub fn spot_at(run: Run, x: Int, y: Int, tolerance: Tolerance) -> Spot? {
  painted = try run.field.cell_under(x, y).rate()
  stretch = run.stretch_over(x, y)
  Spot { painted, given: stretch.given(), verdict: judge(painted, stretch, tolerance) }
}

// How far the middle of a column or a row of spots is from the edge of the map, in millimeters.
pub fn spot_middle(field: Field, index: Int) -> Int {
  (2 * index + 1) * field.cell_mm() / (2 * spots_per_cell)
}

// Areas, in grains. Ground that missed is also counted under its cause.
pub data Tally {
  on_target: Int = 0,
  too_much: Int = 0,
  too_little: Int = 0,
  causes: [Int; 3] = [0; 3],
  // The part of `on_target` that's painted 0, and is under a shut section.
  shut_on_target: Int = 0,
}

pub fn Tally.total(self) -> Int { @on_target + @too_much + @too_little }

pub fn Tally.caused_by(self, cause: Cause) -> Int { @causes[Int(cause)] }

pub fn Tally.percent(self, grains: Int) -> F64 {
  if @total() == 0 { 0.0 } else { F64(grains) * 100.0 / F64(@total()) }
}

// The share on target as it's shown, which mustn't round up to 100.0 while any ground misses.
pub fn Tally.score(self) -> F64 {
  share = @percent(@on_target)
  if @on_target < @total() { min(share, 99.9) } else { share }
}

// The same ground, without what's under shut sections.
pub fn Tally.under_open_sections(self) -> Tally {
  var open = Tally { ..self, shut_on_target: 0 }
  open.on_target -= @shut_on_target
  open.too_little -= @caused_by(:shutoff)
  open.causes[Int(Cause.shutoff)] = 0
  open
}

// It has this much more ground than before. No area has shrunk, and each new miss has one cause.
spec fn Tally.has_gained(self, before: Tally, grains: Int) -> Bool {
  spec more_on = @on_target - before.on_target
  spec more_over = @too_much - before.too_much
  spec more_under = @too_little - before.too_little
  more_on + more_over + more_under == grains
    and min(more_on, min(more_over, more_under)) >= 0
    and @explained() - before.explained() == more_over + more_under
}

spec fn Tally.explained(self) -> Int { @causes[0] + @causes[1] + @causes[2] }

// How a piece of ground fared.
data Fate { verdict: Verdict, is_shut: Bool }

fn Tally.add(edit self, fate: Fate, grains: Int) {
  match fate.verdict {
    :on_target => @on_target += grains
    :too_much(_) => @too_much += grains
    :too_little(_) => @too_little += grains
  }

  if fate.verdict.cause() is some(cause) { @causes[Int(cause)] += grains }
  if fate.is_shut and fate.verdict == :on_target { @shut_on_target += grains }
}

// A cell's rate, to be compared with what each lane gave it at each step.
data Target { run: read Run, painted: Rate, tolerance: Tolerance }

fn Target.fate(self, lane: Int, step: Int) -> Fate {
  stretch = @run.stretch_at(lane, step)
  Fate { verdict: judge(@painted, stretch, @tolerance), is_shut: stretch is :shut }
}

fn Target.fares_alike(self, lanes: Span, steps: Span) -> Bool {
  first = @fate(lanes.low, steps.low)
  for lane in lanes.low..=lanes.high {
    for step in steps.low..=steps.high {
      if @fate(lane, step) != first { return false }
    }
  }

  true
}

// Adds the part of a cell that's in one lane. It's only cut where its fate changes.
fn Tally.add_strip(edit self, target: Target, lane: Int, take strip: Piece) {
  claim @has_gained(old self, old strip.grains)

  steps = strip.span(:step)
  var fate = target.fate(lane, steps.low)
  for step in steps.low + 1..=steps.high {
    invariant @has_gained(old self, old strip.grains - strip.grains)

    next = target.fate(lane, step)
    if next != fate { @add(fate, strip.cut_before(:step, step).grains) }
    fate = next
  }

  @add(fate, strip.grains)
}

fn Tally.add_cell(edit self, target: Target, take cell: Piece) {
  claim @has_gained(old self, old cell.grains)

  lanes = cell.span(:lane)

  // Cutting is the slow part, and most cells don't need it.
  if not target.fares_alike(lanes, cell.span(:step)) {
    for lane in lanes.low..lanes.high {
      invariant @has_gained(old self, old cell.grains - cell.grains)

      @add_strip(target, lane, cell.cut_before(:lane, lane + 1))
    }
  }

  @add_strip(target, lanes.high, cell)
}

pub fn tally_places(run: Run, places: [Place], tolerance: Tolerance) -> Tally {
  spec cell_grains = run.field.cell_meters * run.field.cell_meters * grains_per_square_meter
  claim result.has_gained(
    Tally {},
    places.count(place => run.field.cell(place) != :excluded) * cell_grains,
  )

  var tally = Tally {}
  for at, place in places {
    invariant tally.has_gained(
      Tally {},
      places[..at].count(it => run.field.cell(it) != :excluded) * cell_grains,
    )

    painted = run.field.cell(place).rate() else continue
    tally.add_cell(Target { run, painted, tolerance }, Piece(run.field, run.layout, place))
  }

  tally
}

pub fn tally_field(run: Run, tolerance: Tolerance) -> Tally {
  // Every piece of crop is counted exactly once, as on target, too little or too much.
  spec square_meters =
    run.field.cells.count(cell => cell != :excluded) * run.field.cell_meters * run.field.cell_meters
  claim result.on_target + result.too_little + result.too_much
    == square_meters * grains_per_square_meter
  claim result.on_target >= 0 and result.too_little >= 0 and result.too_much >= 0
  claim result.explained() == result.too_little + result.too_much

  tally_places(run, run.field.crop_places(), tolerance)
}

pub fn hectares(grains: Int) -> F64 { F64(grains) / F64(grains_per_square_meter * 10_000) }
