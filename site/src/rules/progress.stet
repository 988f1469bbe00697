// A moment partway through the job.
import ./loads { Plan }
import ./metering { Stretch, grams_per_kg }
import ./run { Run }

pub data Progress { pass_index: Int, steps_done: Int }

pub fn total_steps(driven: Run) -> Int { driven.passes.sum(pass => pass.step_count()) }

// Where the spreader is after this many steps of the whole job. It's none if there are no passes.
pub fn after(driven: Run, steps: Int) -> Progress? {
  var left = steps
  for pass_index, pass in driven.passes {
    if left < pass.step_count() or pass_index == driven.passes.size - 1 {
      return Progress { pass_index, steps_done: min(left, pass.step_count()) }
    }

    left -= pass.step_count()
  }

  none
}

// How many steps into the job a point is passed over, and by which section from the driver's left.
pub fn when_over(driven: Run, x: Int, y: Int) -> (Int, Int)? {
  (lane, step) = (driven.layout.lane_under(x, y), driven.layout.step_under(x, y))
  sections = driven.layout.sections
  pass_index = try driven.passes.find_where(it => it.swath == lane.floor_div(sections))
  pass = driven.passes[pass_index]
  if not pass.steps.has(step) { return none }
  earlier = driven.passes[..pass_index].sum(it => it.step_count())
  section = if pass.is_return { sections - 1 - lane % sections } else { lane % sections }
  (earlier + (step - pass.step_after(0)).abs(), section)
}

// What each section does along a pass as its driver sees it: from left to right, and start to end.
pub fn from_the_cab(driven: Run, pass_index: Int) -> List<List<Stretch>> {
  pass = driven.passes[pass_index]
  lanes = driven.lanes_of(pass)
    .map(lane => List.filled_by(pass.step_count(), done => lane[pass.step_after(done)]))
  if pass.is_return { lanes.reversed() } else { lanes }
}

pub fn Progress.grams_in_hopper(self, driven: Run, plan: Plan) -> Int {
  loaded = plan.loads.filter(load => load.first_pass <= @pass_index).sum(load => load.kilograms)
  earlier = driven.passes[..@pass_index].sum(pass => pass.grams)
  var lanes = from_the_cab(driven, @pass_index)
  for edit lane in lanes { lane.truncate(@steps_done) }

  // Rounded up by itself, a whole pass can come to a gram more than its share of the total.
  in_this_pass = run.grams_spread(run.total_dose(lanes), driven.layout)
  loaded * grams_per_kg - earlier - min(in_this_pass, driven.passes[@pass_index].grams)
}
