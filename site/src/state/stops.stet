// The stops to refill, as the table and the second map both give them.
import fields
import ../drawing/route
import ../rules/ends
import ../rules/loads { Load }
import ../rules/points { Point }
import ./desk
import ./outcome

// Stops and passes count from 1 here. Only a stop that's far from the chosen end has a distance.
pub data Stop { number: Int, point: Point, meters_from_end: Int?, passes: Text, kilograms: Int }
pub Stop is fields.Fields

live hopper_loads: List<Load> = outcome.plan?.loads else []
live distances_from_end = ends.distances(outcome.driven, desk.refill_at)

pub live all =
  List.filled_by(@hopper_loads.size, index => stop_for(index + 1, @hopper_loads[index]))

pub live is_any_far = @all.any(stop => stop.meters_from_end is not none)

fn stop_for(number: Int, load: Load) -> Stop {
  (first, last) = (load.first_pass + 1, load.last_pass + 1)
  Stop {
    number,
    point: route.first_spread(outcome.driven, outcome.driven.passes[load.first_pass]),
    meters_from_end: @distances_from_end[load.first_pass],
    passes: if first == last { "{first}" } else { "{first}–{last}" },
    kilograms: load.kilograms,
  }
}
