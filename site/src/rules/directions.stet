// Compares the directions in which a field could be driven.
import ./coverage { Tally, Tolerance }
import ./field { Field }
import ./geometry { Bearing }
import ./run { Run }
import ./spreader { Spreader }

pub const degrees_apart = 15

// `load_count` is none if a pass needs more than the hopper holds.
pub data Trial { bearing: Bearing, tally: Tally, passes: Int, kilograms: Int, load_count: Int? }

pub fn Trial.new(driven: Run, tolerance: Tolerance) -> Trial {
  claim (result.load_count is not none) == driven.fits_hopper()

  Trial {
    bearing: driven.bearing,
    tally: coverage.tally_field(driven, tolerance),
    passes: driven.passes.size,
    kilograms: driven.kilograms(),
    load_count: driven.plan().map(it => Int(it.loads.size)),
  }
}

pub fn try_all(field: Field, spreader: Spreader, tolerance: Tolerance) -> List<Trial> {
  List.filled_by(
    180 / degrees_apart,
    turn => Trial(Run(field, spreader, turn * degrees_apart), tolerance),
  )
}

// Of those that can be driven, the one with the most ground on target, and then the fewest passes.
pub fn best(trials: [Trial]) -> Trial? {
  claim if result is some(chosen) { chosen.load_count is not none and chosen.passes > 0 }
  claim if result is some(chosen) { trials.has(chosen) }
  claim every other in trials {
    if other.load_count is not none and other.passes > 0 {
      result is some(chosen)
        and (chosen.tally.on_target > other.tally.on_target
          or (chosen.tally.on_target == other.tally.on_target and chosen.passes <= other.passes))
    }
  }

  possible = trials.filter(trial => trial.load_count is not none and trial.passes > 0)
  possible.min_by(trial => (-trial.tally.on_target, trial.passes))
}
