// A moment partway through the job.
import ./loads { Plan }
import ./metering { Stretch, grams_per_kg }
import ./run { Run }

pub data Progress { pass_index: Int, steps_done: Int }

pub fn total_steps(driven: Run) -> Int { driven.passes.sum(pass => pass.step_count()) }

// Where the spreader is after this many steps of the whole job. It's none if there are no passes.
pub fn after(driven: Run, steps: Int) -> Progress? {
  var left = steps
  for pass_index, pass in driven.passes {
    if left < pass.step_count() or pass_index == driven.passes.size - 1 {
      return Progress { pass_index, steps_done: min(left, pass.step_count()) }
    }

    left -= pass.step_count()
  }

  none
}

// What each section does along a pass as its driver sees it: from left to right, and start to end.
pub fn from_the_cab(driven: Run, pass_index: Int) -> List<List<Stretch>> {
  pass = driven.passes[pass_index]
  lanes = driven.lanes_of(pass)
    .map(lane => List.filled_by(pass.step_count(), done => lane[pass.step_after(done)]))
  if pass.is_return { lanes.reversed() } else { lanes }
}

pub fn Progress.grams_in_hopper(self, driven: Run, plan: Plan) -> Int {
  loaded = plan.loads.filter(load => load.first_pass <= @pass_index).sum(load => load.kilograms)
  earlier = driven.passes[..@pass_index].sum(pass => pass.grams)
  var lanes = from_the_cab(driven, @pass_index)
  for edit lane in lanes { lane.truncate(@steps_done) }
  loaded * grams_per_kg - earlier - run.grams_spread(lanes, driven.layout)
}
