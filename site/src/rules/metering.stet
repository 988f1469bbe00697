// How one section's rate lags behind the map. A section has a gate, which shuts and opens at once,
// and a meter, which changes slowly. A dose is a rate in g/ha, so that a slow change isn't rounded
// away.

pub const grams_per_kg = 1000

// What a section does over one step: the dose that the map asks of it, and the one that it gives.
pub type Stretch = shut | open(wanted: Int, given: Int)

pub fn Stretch.given(self) -> Int {
  match self {
    :open(_, given) => given
    :shut => 0
  }
}

// A spreader's reflexes, counted in steps.
pub data Response { change_per_step: Int, steps_ahead: Size } where change_per_step > 0

// Follows the doses that a section is asked for, in the order that it meets them. A none shuts the
// gate. The meter is set to the first dose during the turn, and stays there until the gate first
// opens. It also stays put while it has nothing to aim at.
pub fn follow(doses: [Int?], response: Response) -> List<Stretch> {
  claim result.size == doses.size
  claim every step in 0..doses.size { (result[step] == :shut) == (doses[step] is none) }

  // The gate first opens at the dose that's asked for, so that step is off by half a change at
  // most.
  claim every step, dose in doses {
    if dose is some(wanted) and every earlier in 0..step { doses[earlier] is none } {
      (result[step].given() - wanted).abs() * 2 <= response.change_per_step + 1
    }
  }

  // The meter never overshoots: it stays within any limits that all the doses are within.
  claim every low: Int {
    every high: Int {
      if are_within(doses, low, high) {
        every stretch in result { stretch == :shut or low <= stretch.given() <= high }
      }
    }
  }

  first = doses.find_where(dose => dose is not none) else return List.filled(doses.size, :shut)
  var stretches = List.filled(first, Stretch.shut)
  first_dose = doses[first] else never
  var setting = first_dose
  for step in first..doses.size {
    invariant stretches.size == step
    invariant if step == first {
      setting == first_dose
    } else {
      (stretches[first].given() - first_dose).abs() * 2 <= response.change_per_step + 1
    }

    invariant every low: Int {
      every high: Int {
        if are_within(doses, low, high) {
          low <= setting <= high
            and every stretch in stretches { stretch == :shut or low <= stretch.given() <= high }
        }
      }
    }

    in_sight = doses[step..min(step + response.steps_ahead + 1, doses.size)]
    next = approach(setting, last_dose(in_sight) else setting, response.change_per_step)
    given = mean_over_step(setting, next, response.change_per_step)
    stretches.push(if doses[step] is some(wanted) { :open(wanted, given) } else { :shut })
    setting = next
  }

  stretches
}

spec fn are_within(doses: [Int?], low: Int, high: Int) -> Bool {
  every dose in doses {
    if dose is some(wanted) { low <= wanted <= high }
  }
}

fn last_dose(doses: [Int?]) -> Int? { doses[try doses.find_last_where(dose => dose is not none)] }

fn approach(setting: Int, target: Int, limit: Int) -> Int {
  require limit > 0
  claim (result - setting).abs() == min(limit, (target - setting).abs())
  claim min(setting, target) <= result <= max(setting, target)

  target.clamp(setting - limit, setting + limit)
}

// The meter moves at full speed until it gets to `to`, and stays there for the rest of the step.
fn mean_over_step(from: Int, to: Int, limit: Int) -> Int {
  claim if (to - from).abs() <= limit { min(from, to) <= result <= max(from, to) }
  claim if 0 < limit and (to - from).abs() <= limit { (result - from).abs() * 2 <= limit + 1 }

  change = to - from
  to - change * change.abs() / (2 * limit)
}
