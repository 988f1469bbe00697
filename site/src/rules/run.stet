// Drives the spreader over the whole field, back and forth.
import ./aim
import ./field { Field }
import ./geometry { Bearing, Span }
import ./layout { Layout }
import ./loads { Plan, RefillAt }
import ./metering { Response, Stretch, grams_per_kg }
import ./shutoff
import ./spreader { Spreader }

const square_mm_per_hectare = 10_000_000_000

// A swath that's driven. `steps` runs from the first step at which a section is open to the last.
pub data Pass { swath: Int, is_return: Bool, steps: Span, grams: Size }

pub type Run {
  pub readonly field: Field,
  pub readonly spreader: Spreader,
  pub readonly bearing: Bearing,
  pub readonly layout: Layout,
  // Every lane is in the order of its steps, whichever way it's driven.
  pub readonly lanes: List<List<Stretch>>,
  pub readonly passes: List<Pass>,
}
  // The layout is this spreader's, and there's a stretch for every point of the crop.
  claim @layout.is_for(@field, @spreader, @bearing) and @layout.takes_in_crop(@field)
  claim @lanes.size == @layout.swaths * @layout.sections
  claim every lane in @lanes { lane.size == @layout.steps }
  // A section is shut off whenever any part of it is over an excluded cell.
  claim every lane in 0..@lanes.size { keeps_off(@field, @layout, lane, @lanes[lane]) }
  // It's open everywhere else, so no crop goes without for no reason.
  claim every lane in 0..@lanes.size { opens_where_it_can(@field, @layout, lane, @lanes[lane]) }
  // Wherever a section is open, it's in a pass. That's only one, since no swath is driven twice.
  claim every lane, stretches in @lanes {
    every step, stretch in stretches {
      stretch == :shut or any pass in @passes { drives(pass, @layout, lane, step) }
    }
  }
  claim go_back_and_forth(@passes)
  // Together the passes weigh all that's put down, which is only rounded once.
  claim weighs(doses_in(@lanes), @layout, @passes.sum(pass => pass.grams))
  // So do the passes so far, at the end of each one.
  claim add_up(@passes, @lanes, @layout)

spec fn drives(pass: Pass, layout: Layout, lane: Int, step: Int) -> Bool {
  pass.swath == lane / layout.sections and pass.steps.low <= step <= pass.steps.high
}

spec fn go_back_and_forth(passes: [Pass]) -> Bool {
  every index, pass in passes {
    pass.is_return == (index % 2 == 1) and (index == 0 or passes[index - 1].swath < pass.swath)
  }
}

spec fn add_up(passes: [Pass], lanes: [List<Stretch>], layout: Layout) -> Bool {
  every index, pass in passes {
    0 < (pass.swath + 1) * layout.sections <= lanes.size
      and weighs(
        doses_in(lanes[..(pass.swath + 1) * layout.sections]),
        layout,
        passes[..index + 1].sum(driven => driven.grams),
      )
  }
}

spec fn doses_in(lanes: [List<Stretch>]) -> Int {
  lanes.sum(lane => lane.sum(stretch => stretch.given()))
}

// Each stretch puts down its dose times its area. Their sum is `grams`, or under a gram less.
spec fn weighs(doses: Int, layout: Layout, grams: Int) -> Bool {
  hectare = 100_000 * 100_000
  (grams - 1) * (hectare * layout.sections)
    < doses * layout.swath_mm * layout.step_mm
    <= grams * (hectare * layout.sections)
}

spec fn keeps_off(field: Field, layout: Layout, lane: Int, stretches: [Stretch]) -> Bool {
  every step in 0..stretches.size {
    stretches[step] == :shut or is_all_crop(field, layout, lane, step)
  }
}

spec fn is_all_crop(field: Field, layout: Layout, lane: Int, step: Int) -> Bool {
  every x: Int {
    every y: Int {
      if layout.lane_of(x, y) == lane and layout.step_of(x, y) == step {
        field.cell_under(x, y) != :excluded
      }
    }
  }
}

spec fn opens_where_it_can(field: Field, layout: Layout, lane: Int, stretches: [Stretch]) -> Bool {
  every step in 0..stretches.size {
    stretches[step] != :shut or is_at_excluded(field, layout, lane, step)
  }
}

spec fn is_at_excluded(field: Field, layout: Layout, lane: Int, step: Int) -> Bool {
  any x: Int {
    any y: Int {
      layout.is_near(lane, step, x, y) and field.cell_under(x, y) == :excluded
    }
  }
}

pub fn Run.new(field: Field, spreader: Spreader, bearing: Bearing) -> Run {
  claim result.field == field and result.spreader == spreader and result.bearing == bearing

  layout = Layout(field, spreader, bearing)
  response = Response {
    change_per_step: spreader.dose_change_over(layout.step_mm),
    steps_ahead: (spreader.look_ahead_mm() + layout.step_mm / 2) / layout.step_mm,
  }

  var lanes = List<List<Stretch>>(), passes = List<Pass>()
  var doses = 0, spread = 0
  for swath in 0..layout.swaths {
    invariant lanes.size == swath * layout.sections
    invariant every pass in passes { 0 <= pass.swath < swath }
    invariant doses == doses_in(lanes) and spread == passes.sum(pass => pass.grams)
    invariant weighs(doses, layout, spread)
    invariant add_up(passes, lanes, layout)

    is_return = passes.size % 2 == 1
    first_lane = lanes.size
    spec earlier = lanes
    for section in 0..layout.sections {
      invariant lanes.size == first_lane + section and lanes[..first_lane] == earlier

      lanes.push(drive_lane(field, layout, lanes.size, is_return, response))
    }

    // A swath in which no section can open isn't worth driving.
    steps = open_steps(lanes[first_lane..]) else continue

    // It's the running total that's rounded, so that parts of a gram don't build up.
    doses += total_dose(lanes[first_lane..])
    grams = grams_spread(doses, layout) - spread
    passes.push(Pass { swath, is_return, steps, grams })
    spread += grams
  }

  Run { field, spreader, bearing, layout, lanes, passes }
}

fn drive_lane(
  field: Field,
  layout: Layout,
  lane: Int,
  is_return: Bool,
  response: Response,
) -> List<Stretch> {
  claim result.size == layout.steps
  claim keeps_off(field, layout, lane, result)
  claim opens_where_it_can(field, layout, lane, result)

  var doses = List<Int?>()
  for step in 0..layout.steps { doses.push(wanted_dose(field, layout, lane, step)) }
  if not is_return { return metering.follow(doses, response) }
  metering.follow(doses.reversed(), response).reversed()
}

// This is none if the section has to be shut.
fn wanted_dose(field: Field, layout: Layout, lane: Int, step: Int) -> Int? {
  claim result is none or is_all_crop(field, layout, lane, step)
  claim result is not none or is_at_excluded(field, layout, lane, step)

  footprint = layout.footprint(lane, step)
  if not shutoff.is_clear(field, footprint) { return none }
  aim.mean_dose(field, footprint)
}

fn open_steps(lanes: [List<Stretch>]) -> Span? {
  claim if result is none { doses_in(lanes) == 0 }
  claim every lane in lanes {
    every step, stretch in lane {
      stretch == :shut or (result is some(steps) and steps.has(step))
    }
  }

  low = try lanes.filter_map(lane => lane.find_where(stretch => stretch != :shut)).min()
  high = try lanes.filter_map(lane => lane.find_last_where(stretch => stretch != :shut)).max()
  Span { low, high }
}

pub fn total_dose(lanes: [List<Stretch>]) -> Int {
  claim result == doses_in(lanes)

  lanes.sum(lane => lane.sum(stretch => stretch.given()))
}

// What stretches with this total dose put down. It rounds up, so that enough is always loaded.
pub fn grams_spread(doses: Int, layout: Layout) -> Int {
  claim weighs(doses, layout, result)

  doses.mul_div(layout.swath_mm * layout.step_mm, square_mm_per_hectare * layout.sections, :ceiling)
    else panic("a job weighs less than an Int holds")
}

// What the section that went over a point was doing.
pub fn Run.stretch_over(self, x: Int, y: Int) -> Stretch {
  // The harm that the shutoff is there to prevent: nothing lands on excluded ground.
  claim if @field.cell_under(x, y) == :excluded { result.given() == 0 }
  claim if @field.cell_under(x, y) != :excluded {
    result == @lanes[@layout.lane_of(x, y)][@layout.step_of(x, y)]
  }

  @stretch_at(@layout.lane_under(x, y), @layout.step_under(x, y))
}

// Nothing is spread beyond the lanes and the steps that are driven.
pub fn Run.stretch_at(self, lane: Int, step: Int) -> Stretch {
  stretches = @lanes.get(lane) else return :shut
  stretches.get(step) else :shut
}

pub fn Run.pass_grams(self) -> List<Size> { @passes.map(pass => pass.grams) }

// The product spread, rounded up to a whole kilogram.
pub fn Run.kilograms(self) -> Int {
  claim result == @passes.sum(pass => pass.grams).ceil_div(1000)

  loads.total_kilograms(@pass_grams())
}

pub spec fn Run.fits_hopper(self, refill_at: RefillAt) -> Bool {
  loads.fits(@passes.map(pass => pass.grams), @spreader.hopper_kg, refill_at)
}

// The loads for these passes and this spreader, or none if its hopper has no room for a leg.
pub fn Run.plan(self, refill_at: RefillAt) -> Plan? {
  claim (result is not none) == @fits_hopper(refill_at)
  claim if result is some(plan) {
    plan.pass_grams == @passes.map(pass => pass.grams)
      and plan.hopper_kg == @spreader.hopper_kg
      and plan.refill_at == refill_at
  }

  claim if result is some(plan) {
    plan.loads.sum(load => load.kilograms) == @passes.sum(pass => pass.grams).ceil_div(1000)
  }

  // After the first stop, the spreader sets out from the truck's end: the way that it first went
  // from the start end, and the opposite way from the far end.
  claim if result is some(plan) and refill_at != :either_end {
    every stop in 1..plan.loads.size {
      (@passes[plan.loads[stop].first_pass].is_return == @passes[0].is_return)
        == (refill_at == :start_end)
    }
  }

  Plan(@pass_grams(), @spreader.hopper_kg, refill_at) catch _ { none }
}

pub fn Run.lanes_of(self, pass: Pass) -> [List<Stretch>] {
  @lanes[pass.swath * @layout.sections..(pass.swath + 1) * @layout.sections]
}

pub fn Pass.step_count(self) -> Int { @steps.high - @steps.low + 1 }

// The step that comes next once this many of the pass's steps are done.
pub fn Pass.step_after(self, steps_done: Int) -> Int {
  if @is_return { @steps.high - steps_done } else { @steps.low + steps_done }
}
