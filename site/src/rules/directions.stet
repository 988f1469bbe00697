// Compares the directions in which a field could be driven.
import ./coverage { Tally, Tolerance }
import ./field { Field }
import ./geometry { Bearing, units_per_mm }
import ./loads { RefillAt }
import ./pieces { grains_per_square_meter }
import ./run { Run }
import ./spreader { Spreader }

pub const degrees_apart = 15

// Ten square centimeters, which is less than any real difference between 0° and 90°.
const rounding = grains_per_square_meter / 1000

pub data Trial {
  bearing: Bearing,
  tally: Tally,
  // A slanted heading is a hair too short or too long, which stretches every step on the ground.
  // This is what would be on target without that.
  unstretched: Size,
  passes: Int,
  kilograms: Int,
  // This is none if the hopper can't last from one chance to refill to the next.
  load_count: Int?,
}

pub fn Trial.new(driven: Run, tolerance: Tolerance, refill_at: RefillAt) -> Trial {
  claim (result.load_count is not none) == driven.fits_hopper(refill_at)

  tally = coverage.tally_field(driven, tolerance)
  scale = driven.layout.heading.length_squared()
  Trial {
    bearing: driven.bearing,
    tally,
    unstretched: tally.on_target.mul_div(scale, units_per_mm * units_per_mm, :floor)
      else panic("a field's area fits in an Int"),
    passes: driven.passes.size,
    kilograms: driven.kilograms(),
    load_count: driven.plan(refill_at).map(it => Int(it.loads.size)),
  }
}

// Whole cells measure the same in every direction, and whole steps do once they're unstretched.
fn Trial.ties(self, other: Trial) -> Bool {
  @tally.on_target == other.tally.on_target or (@unstretched - other.unstretched).abs() <= rounding
}

pub fn try_all(
  field: Field,
  spreader: Spreader,
  tolerance: Tolerance,
  refill_at: RefillAt,
) -> List<Trial> {
  List.filled_by(
    180 / degrees_apart,
    turn => Trial(Run(field, spreader, turn * degrees_apart), tolerance, refill_at),
  )
}

// Of those that can be driven, the one with the most ground on target, and then the fewest passes.
pub fn best(trials: [Trial]) -> Trial? {
  claim if result is some(chosen) { chosen.load_count is not none and chosen.passes > 0 }
  claim if result is some(chosen) { trials.has(chosen) }
  claim if result is none {
    every other in trials { other.load_count is none or other.passes <= 0 }
  }

  claim if result is some(chosen) {
    any top in trials {
      top.load_count is not none and top.passes > 0 and chosen.ties(top) and every other in trials {
        if other.load_count is not none and other.passes > 0 {
          other.tally.on_target <= top.tally.on_target
            and (not other.ties(top) or chosen.passes <= other.passes)
        }
      }
    }
  }

  possible = trials.filter(trial => trial.load_count is not none and trial.passes > 0)
  top = try possible.max_by(trial => trial.tally.on_target)
  possible.filter(trial => trial.ties(top)).min_by(trial => trial.passes)
}
